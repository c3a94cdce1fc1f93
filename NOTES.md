# Notes

## Rules that must always hold
The known limits are listed in README.md, with an example of each.

1. An egg acts only on its own orders and what it could see or hear, in the dark too.
2. A circle of eggs waiting on each other is reported with every member named. One known limit is an
   exception: a circle through "somebody is not on" or "somebody has left" may go unreported.
3. Each egg's testimony matches the drill exactly.
4. No egg is lost in a rehearsal.
5. An egg takes an order as I said it, or tells me why it can't, and then the plan is unchanged. The
   five wordings among the known limits are exceptions.
6. Every job can be won, and a plan that works in every rehearsal works on the real night.
7. An egg knows that somebody has left a place only from what it saw itself, and its testimony says
   no more than that.
8. Every reason that the inquiry gives is true of the drill. One known limit is an exception: an egg
   that finishes its last order on beat 40 "ran out of time".
9. Nothing that I do in one job changes another.
10. No page or story says what's untrue of the present job.

## Other rules

### How an order is read
- An order is for the eggs named before the colon. With no colon, several names need an "and" before
  the last.
- `hold` and `wait` are refused without an `until` or a `for`.
- A comma may come between the parts of an order, or in a list of names that ends with "and". One
  inside a cue or an action is refused. A colon or a question mark in an order counts as a comma.
- With a comma between a cue and "for 3 beats", the length is the action's, as in "knock when Dippy
  hums, for 3 beats".
- A clause that could go with either of two actions is refused, as in "hum, when Meg hums, then knock"
  and "hum when Meg hums and when Dippy hums, then knock". A full stop settles it. One known limit is
  an exception: a `when` and then an `unless` between two actions go with the first.
- A verb that might be the egg's own or part of its cue is refused, as in "when you see Meg whistle",
  "wait for Meg to arrive and whistle", "when you hear the kettle hum" and "wait until the pipes knock
  and hum". A comma settles "when you hear the kettle, hum", and after a noise, "and go down" is
  plainly for the egg. An order's verb is the plain one, and never "whistles" or "whistling". One known
  limit is an exception: after "Dippy and Pickle are on the counter", "and hum" is the egg's own order.
- "You see" takes one name. "You see Meg and Dippy on the floor" is refused, and has to be "Meg and
  Dippy are on the floor".
- "Leaves", "has left" and "wakes up" are each read back as said. "Leaves" with no place is refused.
- The kettle, the pipes and the fridge may be worded as an egg's signal may, in a list of names too, or
  as "you hear the kettle". Any other cue that names one is refused with its own cue, even "wait for
  the kettle". "A knock" and "the knock" mean "you hear a knock".

### How an order is carried out
- An egg acts on what it saw and heard on the beat before. So it answers a signal one beat later, and
  falls if the towel is let go on the very beat that it steps off.
- An order that's skipped, or is already done, takes no time. The next one may use the same cue.
- The cues of an `after` may each have been noticed on a different beat, and so may each egg of
  "everybody". Those of the other clauses have to be so at once. `unless` is looked at only as an order
  begins.
- The signal that starts an order doesn't also stop it, as in "when Meg hums, knock until Meg hums".
  If one kind of sound is named for both, whoever or whatever is to make it, `until` waits for the
  second beat.
- "3 beats have passed" counts from when the order came up. In `until`, it counts from when the order
  began, or from when the egg reached what it's to hold.
- An egg that's told to hold something goes there first, and ignores its `until` on the way. One
  that's told to go back up skips the order.
- For leaving a place, the start in the carton counts as being seen there, and vanishing after a mishap
  counts as leaving. "Somebody" has to be the same egg both times. "Wakes up" is leaving the basket.
- "Somebody knocks" is only a knock that could have been another egg's. An unseen egg's whistle passes
  for an unseen kettle however far off the kettle is, and so for the pipes and the fridge.

### The kitchen
- Two eggs on the towel at once both come to grief, unless one is Scotch, who is unhurt.
- The cat catches an egg that shares its place or meets it head on, even in its sleep. It ignores
  signals, except in job 3.
- An egg is still seen on the beat of its mishap, so others may follow it down. Then it's gone.
- A drill ends after beat 40, or once no egg is in play indoors, or every egg has run out of orders.

### Waits and standoffs
- An egg in front of a shut flap is waiting for somebody to hold it. One that holds or signals until
  a cue is waiting for it from its second beat of doing so. One that is rolling is not waiting.
- Waiting to hear a knock is waiting for somebody to knock, and is told so. Waiting for the pipes is
  waiting for no egg, even one that could be mistaken for them.
- A wait for "somebody" to signal or to hold something is a wait for each egg that still has an order
  to do it. For a cue about where somebody is, an egg's moves are those of its route, taking each
  `until` and `unless` either way, and for leaving a place the route has to lead out of it. In any such
  wait, if one that's waiting for no egg goes on to do it, the wait was for that egg.
- An egg that's held back by `unless` is waiting for the eggs that it names. There, "somebody" is each
  egg that it has just noticed doing it.
- Circles that share an egg are reported as one standoff. An egg that waits for itself is a circle too.
  A circle is a standoff even if something outside it could break it.

### The tale, the inquiry and the testimony
- The tale tells a signal as it begins. It says "over and over" of just the eggs that give it on the
  next beat too.
- A signal that an egg acted on is mistaken if the one that its cue asked for wasn't made within
  earshot. For "you hear a knock", that's only if no other egg knocked within earshot and the pipes
  were out of sight. An `after` goes by the latest time that its cue was noticed, so a signal may be
  called mistaken though the real one came earlier.
- The inquiry gives each member's wait as a standoff began. When one changes, it says from which beat,
  and gives the new order and wait. A change in the cues that are still missing counts, and so does
  one in whom "somebody" stands for.
- Of a cue that an egg was left waiting for, the inquiry tells one time that it came. For a signal or a
  noise that's the last time, heard or not. One that's heard on beat 40 came "too late", and a noise
  that never came is said not to have. For a cue to be seen, it's the last time that the egg noticed it
  or the dark hid it, whichever was later, or else the last time that it came. One known limit is an
  exception: of "you see", "is here", "is away", "is gone" and "is not on", it tells only what the dark
  hid.
- An egg "wasn't ready" for a cue that it noticed only if it hadn't reached that order or, for an
  `until`, wasn't yet heeding it, as on its way to a prop. Otherwise the inquiry names the other
  cues that weren't so, the `unless` that held it back, or the flap's swinging shut. It says "Pickle
  didn't knock then", or "the pipes didn't", only if that's so, and of any other cue that the egg "was
  still waiting" for it.
- The inquiry says that it was too dark just if the egg, from where it stood, would have noticed the
  cue with the lights on. The dark never hides a noise. It's said of an egg that was left waiting or
  had a mishap while waiting, and of an `unless` or `until` that would have called off an order that
  ended in a mishap. One known limit is an exception: if the egg was waiting at the time of its mishap,
  it's said only of the cues that it was waiting for.
- An egg calls itself "I" or "me" throughout its testimony, even where it quotes its `unless`.

### Commands and jobs
- `drill` repeats an evening until the plan works on it. Changing the plan clears the tally of evenings.
- A second `undo` restores what the first took back. A command that leaves the orders as they were
  isn't a change.
- `ask` takes a list of names, with or without its "and", and each egg answers once, in the order
  named. After the names, or after `inquiry`, there may be only "about beat N" or "into beat N", and
  either word before N may be left out. Anything else is refused, and shown what can be asked.
- Questions are about the last drill, whatever has been amended since. A lost egg can't be questioned.
- After a job's real night, its orders can't be changed or rehearsed until `again`. Nothing is saved.
- Anything after `job` but 1, 2 or 3 is refused, with the choices.
- Each job has its own undo, evenings cleared and night. It has its own luck too, so a night in one job
  doesn't change which evening comes in another.
- A night that's won points to the first job that's still to be pulled off, if there is one.
- The napkins of jobs 2 and 3 each fail in the first drill, with a standoff and with that job's own
  trouble, and five changes or fewer can mend each.

### Job 2, Lights Out
- A sound from a dark place next door is from out of sight. Whoever is there is out of sight too, so
  "the coast is clear" is so with the cat next door, and an egg can't tell that somebody "is not on" a
  dark place by looking at it.
- The cat falls asleep when it does in job 1, and makes each move after it wakes two beats sooner too.

### Job 3, The Decoy
- The cat sits on the floor until a whistle, knock or hum carries to it, where it stands at the end of
  that beat. For the next three beats it makes for the lower-row place at or under the sound, or the
  mat for one in the garden. Then it walks back. In its basket it counts as asleep, and still hears.
- Each kind of sound draws it once in a drill, and one that doesn't carry to it isn't used up. A new
  sound replaces the last. Of several new ones on one beat it follows the one furthest left, and all
  are used up. If they are equally far left, it's put down to the first egg in `crew`, and the kitchen
  comes last.
- The cat "ignores" a sound that carries to it and whose kind was used up on an earlier beat. The tale
  remarks on the first of each kind, and tells all of the cat's moves.
- An egg that's caught is put down to the sound that the cat was following on that beat, even if it
  drew the cat no further than the floor. Otherwise the cat was on its way back, up to and including the
  beat on which it reaches the floor, or else at its post.
