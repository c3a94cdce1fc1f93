# Notes

## Open questions
None.

## Rules that must always hold
1. An egg acts only on its own orders and what it could see or hear.
2. A circle of eggs waiting on each other is reported with every member named.
3. Each egg's testimony matches the drill exactly.
4. No egg is lost in a rehearsal.
5. An egg takes an order as I said it, or tells me why it can't, and then the plan is unchanged.
6. The escape can be made, and a plan that works in every rehearsal works on the real night.
7. An egg knows that somebody has left a place only from what it saw itself, and its testimony says
   no more than that.
8. Every reason that the inquiry gives is true of the drill.

## Other rules
- An egg acts on what it saw and heard on the beat before. So it answers a signal one beat later, and
  falls if the towel is let go on the very beat that it steps off.
- An order that's skipped, or is already done, takes no time. The next one may use the same cue.
- The signal that starts an order doesn't also stop it, as in "when Meg hums, knock until Meg hums".
  If one kind of signal is named for both, whoever is to give it, `until` waits for the second beat.
- The cues of an `after` may each have been noticed on a different beat, and so may each egg of
  "everybody". Those of the other clauses have to be so at once. An `after` goes by the latest time
  that it was noticed, so the inquiry may call a signal mistaken though the real one came earlier.
- "Meg leaves the counter", or "has left", is so when the egg has seen her there on an earlier beat,
  and can tell now that she isn't there. The start in the carton counts, and so does vanishing after
  a mishap. "Somebody" has to be the same egg both times. "Wakes up" is leaving the basket. Each is
  read back as said, and "leaves" with no place is refused.
- "You hear a knock", "a knock" or "the knock" is any knock within earshot but the egg's own, in sight
  or not, and so for whistles and hums. It's a mistaken signal only if no other egg gave it within
  earshot and its source was out of sight. Waiting for it is waiting for somebody to knock, and is
  told so. "Somebody knocks" is only a knock that could have been another egg's.
- `unless` is looked at only as an order begins. Its cues, like any joined by "and", must all be so.
- "3 beats have passed" counts from when the order came up. In `until`, it counts from when the order
  began, or from when the egg reached what it's to hold.
- An egg that's told to hold something goes there first, and ignores its `until` on the way. One
  that's told to go back up skips the order.
- `hold` and `wait` are refused without an `until` or a `for`.
- A comma may come between the parts of an order, or in a list of names that ends with "and". One
  inside a cue or an action is refused. A colon or a question mark in an order counts as a comma.
- "When you see Meg whistle" and "wait for Meg to arrive and whistle" are refused, since either of them
  might be the one to whistle. An order's verb is the plain one, and never "whistles" or "whistling".
- A clause that could go with either of two actions is refused, as in "hum, when Meg hums, then knock"
  and "hum when Meg hums and when Dippy hums, then knock". A full stop settles it.
- "You see" takes one name. "You see Meg and Dippy on the floor" is refused, and has to be "Meg and
  Dippy are on the floor".
- An order is for the eggs named before the colon. With no colon, several names need an "and" before
  the last.
- An egg in front of a shut flap is waiting for somebody to hold it. One that holds or signals until
  a cue is waiting for it from its second beat of doing so. One that is rolling is not waiting.
- A wait for "somebody" is a wait for each egg that still has an order to do it. But if one that's
  held up by nobody goes on to do it, the wait was for that egg. For a cue about where somebody is,
  that's an egg whose route leads through such a place, taking each `until` and `unless` either way.
  For leaving a place, its route has to lead out of it.
- An egg that's held back by `unless` is waiting for the eggs that it names. There, "somebody" is each
  egg that it has just noticed doing it.
- Circles that share an egg are reported as one standoff. An egg that waits for itself is a circle too.
  A circle is a standoff even if something outside it could break it.
- Of a cue that an egg was left waiting for, the inquiry tells the last time that it came. The egg
  "wasn't ready" only if it hadn't reached that order or, for an `until`, wasn't yet heeding it, as
  on its way to a prop. Otherwise the inquiry names the other cues that weren't so, the `unless` that
  held it back, or the flap's swinging shut. It says "Pickle didn't knock then" only if he didn't,
  and of any other cue that the egg "was still waiting" for it.
- Two eggs on the towel at once both come to grief, unless one is Scotch, who is unhurt.
- The cat catches an egg that shares its place or meets it head on, even in its sleep. It ignores signals.
- A mishap only benches an egg in a rehearsal, but loses it on the real night.
- An egg is still seen on the beat of its mishap, so others may follow it down. Then it's gone.
- A drill ends after beat 40, or once no egg is in play indoors, or every egg has run out of orders.
- `drill` repeats an evening until the plan works on it, and then takes the next. Changing the plan
  clears that tally. `undo` goes back one change, and a second `undo` restores it. A command that
  leaves the orders as they were isn't a change.
- `ask` takes a list of names, with or without its "and", and each egg answers once, in the order
  named. After the names, or after `inquiry`, there may be only "about beat N" or "into beat N", and
  either word before N may be left out. Anything else is refused, and shown what can be asked.
- Questions are about the last drill, whatever has been amended since. A lost egg can't be questioned.
- After the real night, the orders can't be changed or rehearsed until `again`. Nothing is saved.
