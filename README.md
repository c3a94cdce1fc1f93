# The Eggs Hold a Drill

A terminal game. Six eggs mean to leave the kitchen. You give each its orders in sentences, they all
act at once on what they can see and hear, and then you hold an inquiry into who was waiting for whom.

    stet build && tmp/main

It reads and prints whole lines, so a plan can be kept in a file and piped in. `--seed N` fixes the
one thing left to chance, which is what kind of evening the real night turns out to be.

## Playing

      stove ---- carton ---- counter ---- sink
     (kettle)                   |
                              towel
     (pipes)    (fridge)        v
      basket ---- bowl ------ floor ----- mat --flap-- garden

Get all six from the carton to the garden. Somebody has to hold the towel, somebody has to hold the
flap, the cat has the run of the lower row, and the kettle sounds just like Florence. `map` has the
details, and `help` lists the commands. To begin, watch Benedict's plan go wrong:

    napkin
    drill
    inquiry
    ask Dippy
    ask Meg and Dippy about beat 5
    amend Meg 1: go to the counter
    drill

The first drill includes:

      2  STANDOFF: Benedict, Scotch and Meg. Benedict is waiting for Meg to be
         here. Scotch is waiting for Benedict to knock. Meg is waiting for Scotch
         to hold the towel. Each is sure of the plan.
      3  The cat pads to the floor.
      5  The kettle, which nobody has briefed, whistles.
      6  Dippy hears a whistle, and takes it for Florence's. It was the kettle.

Or write your own plan. An egg carries out its orders one after another, and `help orders` lists the
actions and cues.

    Scotch: hold the towel until Meg is on the floor, then go to the garden.
    Meg: after the cat is on the mat, when Scotch holds the towel, go down unless you see the cat.

| Clause | Meaning |
|-|-|
| `when` | Wait to begin until it's so. A cue that came earlier is missed. |
| `after` | The same, but it counts if the egg noticed it at any time in the drill. |
| `until` | Keep at it until it's so. |
| `unless` | Don't begin if it's so. The egg skips the order or, if it has a `when`, waits for the next cue. |

A cue can be one of the kitchen's own noises: `the kettle whistles`, `the pipes knock` or `the fridge
hums`. Mind that an egg that can't see the kettle takes any whistle from out of sight for it.

An egg refuses an order that it might take the wrong way, and the plan stays as it was. For example:

| Refused | Such as | Say instead |
|-|-|-|
| Both `when` and `after`, if either counts beats that have passed | `when Dippy hums, knock after 3 beats` | `when Dippy hums, wait for 3 beats, then knock` |
| An `unless` on either of two actions that "and" joins | `unless you see the cat, go down and hum` | `go down unless you see the cat, then hum unless you see the cat`. "Then", "and then" or a full stop settles it. |
| "For N beats" straight after a cue, in any clause. A cue can't have a length. | `when Dippy has hummed for 3 beats, knock` | `when Dippy hums, knock for 3 beats`, if the length is the action's |

There are three kinds of evening to rehearse, each with its own cat and noises. Say `night` when
you're ready. There is no cushion on the night.

That is the first of three jobs. `jobs` lists them, and `job 2` changes to another at any time. Each
keeps its own orders and drills, and has its own `map`, `napkin` and ending.

| Job | What's different |
|-|-|
| 1, The Breakout | The cat keeps to its rounds, and takes one nap. |
| 2, Lights Out | An egg sees next door only into the basket, the mat and the garden. The cat wakes two beats sooner. |
| 3, The Decoy | The cat sits on the floor. Each kind of sound draws it once, for three beats. |

## Known limits

Five wordings are taken the wrong way instead of being refused. You can catch each of them by checking
the order as it's read back.

| If you say | It's taken as | Say instead |
|-|-|-|
| `go to the counter, when Scotch holds the towel, unless you see the cat, then go down` | Both clauses go with the first action, so the egg goes down whatever it sees. | `go to the counter. When Scotch holds the towel, go down unless you see the cat` |
| `when you hear Florence and Scotch is holding the towel, go down` | Florence has to hold the towel too. | `when Florence whistles and Scotch is holding the towel, go down` |
| `go to the stove when Dippy and Pickle are on the counter and hum` | The egg goes without waiting for a hum, and then hums itself. | `go to the stove when Dippy and Pickle are on the counter and Dippy and Pickle hum` |
| `go to the sink until you arrive` | It means "until you are here", which is always so, and the egg never sets off. | `go to the sink` |
| `knock until 3 beats have passed after Dippy hums` | It means "after Dippy hums, knock for 3 beats", so the egg doesn't knock before the hum. | `knock until Dippy hums, then knock for 3 beats` |

The account of a drill falls short in four ways.

- **A standoff isn't reported over "somebody is not on" or "somebody has left",** if the egg that it
  needs is already elsewhere, unseen, with no move left to make. `Meg: go to the sink. when somebody
  is not on the stove, hum` and `Dippy: when Meg hums, knock` leave both waiting, with no word of a
  standoff. Name the egg instead, as in "when Dippy is not on the stove".
- **The inquiry doesn't say that a cue was noticed too soon,** if it's "you see", "is here", "is away",
  "is gone" or "is not on". After `Meg: go to the counter. wait until beat 36 is over. when you see the
  cat, hum`, it doesn't mention that she saw the cat on beat 35. It does if the cue names a place, as
  in "when the cat is on the floor". Or you can `ask Meg`.
- **The inquiry leaves out the dark if an egg came to grief while it was waiting for something else.**
  In job 2, `Scotch: after beat 14 is over, go to the garden until you see the cat` gets him caught as
  he waits at the flap, and it doesn't say that the dark hid the cat. It's the same with an `unless`.
- **An egg that finishes its last order on beat 40 is said to have run "out of time",** though it ran
  out of orders. `Dippy: when beat 39 is over, hum` shows it.

## What's proved

The proofs cover what happens once a line has been understood, and before it's put into words. **How
the game reads your lines, and all that it prints, is only tested.** So check your orders as they are
read back. The numbers are those of the rules in NOTES.md.

1. **An egg acts only on its own orders and what it could see or hear, in the dark too.**
   - It notices all that's in sight or earshot and nothing else, and remembers just what it noticed.
   - It does just what `when`, `after`, `until` and `unless` call for, as src/clauses.stet spells them
     out. It never starts an order before it has noticed the cues of its `when` and `after`.
   - While it has orders left, it stands idle only if it's told to wait or a cue is holding it up.
   - It's never wrong about another egg, except in who made a sound from out of sight.
   - "You hear a knock" is met by any knock within earshot but the egg's own, and by nothing else.
   - "The kettle whistles" is met whenever it does within earshot. All that can pass for it is another
     egg's whistle within earshot, with both that egg and the kettle out of sight. The same goes for
     the pipes and the fridge.
   - Each step is to a neighboring place. That the steps get it where it's going is only tested.
2. **Every circle of waiting eggs is found, with every member,** on every beat.
   - No standoff includes an egg that isn't in the circle, or a beat on which there was no circle.
   - An egg is waiting for just the eggs named in the cues that are holding it up, and any that
     "somebody" stands for there (src/waiting.stet). A wait for only the kettle, the pipes or the
     fridge is a wait for no egg.
   - In a wait for "somebody" to be in a place, an egg counts if it's already there unseen, or still
     has a move to make that would take it there. In a wait for somebody to leave a place or not be
     there, it counts only if it has such a move. But if one that's held up by nobody goes on to be
     seen doing it, the wait was just for such eggs. Working out the moves is only tested.
3. **The facts behind each egg's testimony match the drill exactly,** for every beat that it was there:
   what it did, why, and what it saw and heard. No decision is left out, and each reason is something
   that the egg noticed on the beat that it names.
4. **No egg is lost in a rehearsal.** `drill` rehearses the plan as it stands, and only `night` puts
   the eggs at risk.
5. **A command that's refused changes nothing.** `undo` goes back to the orders as they were before
   they last changed. Adding, amending, inserting or striking orders changes only those of the eggs
   that the game takes you to mean. That it picks the right eggs and the right order, and takes an
   order as you said it, is only tested.
6. **A plan that gets all six out on all three kinds of evening gets them out on the night.** An
   evening counts as cleared only if the present plan works on it. That each job can be won is only
   tested.
7. **An egg takes another to have left a place just if it saw it there itself,** on an earlier beat,
   and can tell that it isn't there now. It judges the cat in the same way.
8. That the inquiry's reasons are true, and that it finds the mistaken signals, is only tested.
9. **No command changes any job but the present one,** and `job` leaves all three as they were. A job
   counts as pulled off just after a real night with all six out, and stays so. That a job's replies
   don't depend on the other jobs is only tested.
10. That the pages and the tale are true of the present job is only tested.

**The kitchen keeps its rules,** too. Each beat follows from the one before by the rules of the towel,
the flap and the cat, with the job's own lighting and the evening's own noises. No egg skips a place
or climbs, and a mishap is final. The cat of job 3 stays on the floor until a sound draws it, follows
just the sounds that it should (src/decoy.stet), walks a place at a time, and is never drawn twice by
one kind of sound.

The proofs take as given the map, how far each sound carries, and the timetables of the cat and the
noises. They don't rule out a crash. Also only tested: that the cat of job 2 is two beats early, that
a drill isn't cut short while an egg in the kitchen has orders left, and that a rehearsal with mishaps
in it goes just as the night would.
