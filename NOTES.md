# Notes

## Rules that must always hold
The known limits are listed in README.md, with an example of each.

1. An egg acts only on its own orders and what it could see or hear, in the dark too.
2. A circle of eggs waiting on each other is reported with every member named. One known limit is an
   exception: a circle through "somebody is not on" or "somebody has left" may go unreported.
3. Each egg's testimony matches the drill exactly.
4. No egg is lost in a rehearsal.
5. An egg takes an order as I said it, or tells me why it can't, and then the plan is unchanged. The
   five wordings among the known limits are exceptions.
6. Every job can be won, and a plan that works in every rehearsal works on the real night.
7. An egg knows that somebody has left a place only from what it saw itself, and its testimony says
   no more than that.
8. Every reason that the inquiry gives is true of the drill. One known limit is an exception: an egg
   that finishes its last order on beat 40 "ran out of time".
9. Nothing that I do in one job changes another.
10. No page or story says what's untrue of the present job.

## Other rules
- An egg acts on what it saw and heard on the beat before. So it answers a signal one beat later, and
  falls if the towel is let go on the very beat that it steps off.
- An order that's skipped, or is already done, takes no time. The next one may use the same cue.
- The signal that starts an order doesn't also stop it, as in "when Meg hums, knock until Meg hums".
  If one kind of sound is named for both, whoever or whatever is to make it, `until` waits for the
  second beat.
- The cues of an `after` may each have been noticed on a different beat, and so may each egg of
  "everybody". Those of the other clauses have to be so at once. An `after` goes by the latest time
  that it was noticed, so the inquiry may call a signal mistaken though the real one came earlier.
- "Meg leaves the counter", or "has left", is so when the egg has seen her there on an earlier beat,
  and can tell now that she isn't there. The start in the carton counts, and so does vanishing after
  a mishap. "Somebody" has to be the same egg both times. "Wakes up" is leaving the basket. Each is
  read back as said, and "leaves" with no place is refused.
- "You hear a knock", "a knock" or "the knock" is any knock within earshot but the egg's own, in sight
  or not, and so for whistles and hums. It's a mistaken signal only if no other egg gave it within
  earshot and its source was out of sight. Waiting for it is waiting for somebody to knock, and is
  told so. "Somebody knocks" is only a knock that could have been another egg's.
- `unless` is looked at only as an order begins. Its cues, like any joined by "and", must all be so.
- "3 beats have passed" counts from when the order came up. In `until`, it counts from when the order
  began, or from when the egg reached what it's to hold.
- An egg that's told to hold something goes there first, and ignores its `until` on the way. One
  that's told to go back up skips the order.
- `hold` and `wait` are refused without an `until` or a `for`.
- A comma may come between the parts of an order, or in a list of names that ends with "and". One
  inside a cue or an action is refused. A colon or a question mark in an order counts as a comma.
- With a comma between a cue and "for 3 beats", the length is the action's, as in "knock when Dippy
  hums, for 3 beats".
- "When you see Meg whistle" and "wait for Meg to arrive and whistle" are refused, since either of them
  might be the one to whistle. An order's verb is the plain one, and never "whistles" or "whistling".
- A clause that could go with either of two actions is refused, as in "hum, when Meg hums, then knock"
  and "hum when Meg hums and when Dippy hums, then knock". A full stop settles it.
- "You see" takes one name. "You see Meg and Dippy on the floor" is refused, and has to be "Meg and
  Dippy are on the floor".
- An order is for the eggs named before the colon. With no colon, several names need an "and" before
  the last.
- An egg in front of a shut flap is waiting for somebody to hold it. One that holds or signals until
  a cue is waiting for it from its second beat of doing so. One that is rolling is not waiting.
- A wait for "somebody" is a wait for each egg that still has an order to do it. But if one that's
  held up by nobody goes on to do it, the wait was for that egg. For a cue about where somebody is,
  that's an egg whose route leads through such a place, taking each `until` and `unless` either way.
  For leaving a place, its route has to lead out of it. In a wait for somebody to be in a place,
  another egg that's already there unseen counts too.
- An egg that's held back by `unless` is waiting for the eggs that it names. There, "somebody" is each
  egg that it has just noticed doing it.
- Circles that share an egg are reported as one standoff. An egg that waits for itself is a circle too.
  A circle is a standoff even if something outside it could break it.
- The inquiry gives each member's wait as a standoff began. When one changes, it says from which beat,
  and gives the new order and wait. A change in the cues that are still missing counts, and so does
  one in whom "somebody" stands for.
- Of a signal that an egg was left waiting for, the inquiry tells the last time that it came, heard or
  not. One that's heard on beat 40 came "too late". Of a cue to be seen, it tells the last time that
  the egg noticed it or the dark hid it, whichever was later, or else the last time that it came.
- An egg "wasn't ready" for a cue that it noticed only if it hadn't reached that order or, for an
  `until`, wasn't yet heeding it, as on its way to a prop. Otherwise the inquiry names the other
  cues that weren't so, the `unless` that held it back, or the flap's swinging shut. It says "Pickle
  didn't knock then", or "the pipes didn't", only if that's so, and of any other cue that the egg "was
  still waiting" for it.
- Two eggs on the towel at once both come to grief, unless one is Scotch, who is unhurt.
- The cat catches an egg that shares its place or meets it head on, even in its sleep. It ignores
  signals, except in job 3.
- The tale tells a signal as it begins. It says "over and over" of just the eggs that give it on the
  next beat too.
- A mishap only benches an egg in a rehearsal, but loses it on the real night.
- An egg is still seen on the beat of its mishap, so others may follow it down. Then it's gone.
- A drill ends after beat 40, or once no egg is in play indoors, or every egg has run out of orders.
- `drill` repeats an evening until the plan works on it, and then takes the next. Changing the plan
  clears that tally. `undo` goes back one change, and a second `undo` restores it. A command that
  leaves the orders as they were isn't a change.
- `ask` takes a list of names, with or without its "and", and each egg answers once, in the order
  named. After the names, or after `inquiry`, there may be only "about beat N" or "into beat N", and
  either word before N may be left out. Anything else is refused, and shown what can be asked.
- An egg calls itself "I" or "me" throughout its testimony, even where it quotes its `unless`.
- Questions are about the last drill, whatever has been amended since. A lost egg can't be questioned.
- After a job's real night, its orders can't be changed or rehearsed until `again`. Nothing is saved.

### The kettle, the pipes and the fridge
- "The kettle whistles" is so when the egg sees the kettle whistle, or can't see the kettle and hears a
  whistle from out of sight. So an unseen egg's whistle passes for it, however far off the kettle is.
  That's a mistaken signal, unless the kettle whistled within earshot too. So for the other two.
- They may be worded as an egg's signal may, in a list of names too, or as "you hear the kettle". Any
  other cue that names one is refused with its own cue, even "wait for the kettle".
- "When you hear the kettle hum" is refused, and needs a comma if it's the egg that is to hum. "Wait
  until the pipes knock and hum" is refused too, but "and go down" is plainly for the egg.
- A wait for one of them is a wait for no egg, even one that could be mistaken for it.
- Of one that an egg was left waiting for, the inquiry tells the last time that it came, heard or not,
  or else that it never came in that drill. The dark never hides one.

### Choosing a job
- Anything after `job` but 1, 2 or 3 is refused, with the choices. `job` works even after a night.
- Each job has its own orders, undo, evenings cleared, last drill and night. It has its own luck too,
  so a night in one job doesn't change which evening comes in another.
- A job is pulled off once all six are out on a real night, and stays so. A night that's won points
  to the first job that's still to be pulled off, if there is one.
- Each job has its own ending for a night that's won. A new job's napkin fails in the first drill with
  a standoff and with that job's own trouble, and five changes or fewer can mend it.

### Job 2, Lights Out
- An egg sees its own place, and a place next to it only if that one is lit. A sound from a dark place
  next door is from out of sight. Whoever is there is out of sight too, so "the coast is clear" is so
  with the cat next door, and an egg can't tell that somebody "is not on" a dark place by looking at it.
- The cat falls asleep when it does in job 1. It wakes, and makes each later move, two beats sooner.
- The inquiry says that it was too dark just if the egg, from where it stood, would have noticed the
  cue with the lights on. That goes before "too far off", and before an earlier time that it was
  noticed. It's said of an egg that was left waiting or had a mishap while waiting, and of an `unless`
  or `until` that would have called off an order that ended in a mishap.

### Job 3, The Decoy
- The cat sits on the floor until a whistle, knock or hum carries to it, where it stands at the end of
  that beat. For the next three beats it makes for the lower-row place at or under the sound, or the
  mat for one in the garden. Then it walks back. In its basket it counts as asleep, and still hears.
- Each kind of sound draws it once in a drill, and one that doesn't carry to it isn't used up. A new
  sound replaces the last. Of several new ones on one beat it follows the one furthest left, and all
  are used up. If they are equally far left, it's put down to the first egg in `crew`, and the kitchen
  comes last.
- The cat "ignores" a sound that carries to it and whose kind was used up on an earlier beat. The tale
  remarks on the first of each kind, and tells all of the cat's moves.
- An egg that's caught is put down to the sound that the cat was following on that beat, even if it
  drew the cat no further than the floor. Otherwise the cat was on its way back, up to and including the
  beat on which it reaches the floor, or else at its post.
