# The Eggs Hold a Drill

This is a terminal game for fans of heist stories. Six eggs mean to leave the kitchen, and you run the
job. You give each egg its orders in sentences, and then they all act at once, going only by what they
can see and hear. When it goes wrong, you hold an inquiry into who was waiting for whom, mend the
orders, and rehearse again until the plan is fit for the real night.

To build the game and start it, run this:

    stet build && tmp/main

It reads and prints whole lines, so you can keep a plan in a file and pipe it in. Only one thing is
left to chance, which is what kind of evening the real night turns out to be, and `--seed N` fixes
that. In the game, `help` lists the commands.

## The kitchen

      stove ---- carton ---- counter ---- sink
     (kettle)                   |
                              towel
     (pipes)    (fridge)        v
      basket ---- bowl ------ floor ----- mat --flap-- garden

You have to get all six eggs from the carton to the garden within 40 beats. Somebody has to hold the
towel while the others go down it, and somebody has to hold the flap. The cat has the run of the lower
row. The eggs can signal with a whistle, a knock or a hum, but the kettle, the pipes and the fridge make
the same sounds. `map` has the details.

## Playing a job through

Type the lines of these three steps into a new game, in order, and you will win the first job.

**1. Watch a plan go wrong.** `napkin` gives the eggs Benedict's plan, and `drill` rehearses it. Then
`inquiry` finds out what happened, and `ask` has an egg give its own account.

    napkin
    drill
    inquiry
    ask Dippy

The tale of the drill includes these lines:

      2  STANDOFF: Benedict, Scotch and Meg. Benedict is waiting for Meg to be
         here. Scotch is waiting for Benedict to knock. Meg is waiting for Scotch
         to hold the towel. Each is sure of the plan.
      3  The cat pads to the floor.
      5  The kettle, which nobody has briefed, whistles.
      6  Dippy hears a whistle, and takes it for Florence's. It was the kettle.
         Dippy steps smartly off the counter. Nobody has the towel. Dippy hits the
         cushion, and is benched.

**2. Mend the orders.** The first line below breaks the standoff. The second keeps Dippy in the carton,
where he can see who whistles. The last two have Meg take over the flap from the garden, so that Dippy
can get out too. The game reads each change back, and `undo` takes back the last one.

    amend Meg 1: go to the counter
    amend Dippy 1: when Florence whistles, go to the counter
    amend Dippy 2: hold the flap until Meg holds the flap
    Meg: hold the flap until everybody is in the garden

**3. Rehearse, and then do it for real.** There are three kinds of evening, each with its own cat and
noises, and `drill` moves on to the next once the plan works on one. A mishap only benches an egg in
a rehearsal, but there is no cushion on the `night`, and the egg is lost.

    drill
    drill
    drill
    night

The third of those drills says that the plan has worked on every kind of evening. Whichever kind comes,
the night ends with all six out:

    In the garden: Benedict, Florence, Scotch, Meg, Pickle and Dippy.

    Six eggs roll down the path in the moonlight, and not one looks back. In the
    morning the cook opens the carton, stands there for some time, and has toast.

That was the first of three jobs. `jobs` lists them, and `job 2` changes to another at any time. Each
keeps its own orders and drills, and has its own `map`, `napkin` and ending.

| Job | What's different |
|-|-|
| 1, The Breakout | The cat keeps to its rounds, and takes one nap. |
| 2, Lights Out | An egg sees next door only into the basket, the mat and the garden. The cat wakes two beats sooner. |
| 3, The Decoy | The cat sits on the floor. Each kind of sound draws it once, for three beats. |

## Writing your own orders

An egg carries out its orders one after another. Each has one action, and may have clauses that name
cues, which are things to see or hear. `help orders` lists the actions and the cues.

    Scotch: hold the towel until Meg is on the floor, then go to the garden.
    Meg: after the cat is on the mat, when Scotch holds the towel, go down unless you see the cat.

| Clause | Meaning |
|-|-|
| `when` | Wait to begin until it's so. A cue that came earlier is missed. |
| `after` | The same, but it counts if the egg noticed it at any time in the drill. |
| `until` | Keep at it until it's so. |
| `unless` | Don't begin if it's so. The egg skips the order or, if it has a `when`, waits for the next cue. |

A cue can be one of the kitchen's own noises: `the kettle whistles`, `the pipes knock` or `the fridge
hums`. Mind that an egg that can't see the kettle takes any whistle from out of sight for it.

An egg refuses an order that it might take the wrong way, and the plan stays as it was. For example:

| Refused | Such as | Say instead |
|-|-|-|
| Both `when` and `after`, if either counts beats that have passed | `when Dippy hums, knock after 3 beats` | `when Dippy hums, wait for 3 beats, then knock` |
| An `unless` on either of two actions that "and" joins | `unless you see the cat, go down and hum` | `go down unless you see the cat, then hum unless you see the cat`. "Then", "and then" or a full stop settles it. |
| "For N beats" straight after a cue, in any clause. A cue can't have a length. | `when Dippy has hummed for 3 beats, knock` | `when Dippy hums, knock for 3 beats`, if the length is the action's |

## Known limits

Five wordings are taken the wrong way instead of being refused. You can catch each of them by checking
the order as it's read back.

| If you say | It's taken as | Say instead |
|-|-|-|
| `go to the counter, when Scotch holds the towel, unless you see the cat, then go down` | Both clauses go with the first action, so the egg goes down whatever it sees. | `go to the counter. When Scotch holds the towel, go down unless you see the cat` |
| `when you hear Florence and Scotch is holding the towel, go down` | Florence has to hold the towel too. | `when Florence whistles and Scotch is holding the towel, go down` |
| `go to the stove when Dippy and Pickle are on the counter and hum` | The egg goes without waiting for a hum, and then hums itself. | `go to the stove when Dippy and Pickle are on the counter and Dippy and Pickle hum` |
| `go to the sink until you arrive` | It means "until you are here", which is always so, and the egg never sets off. | `go to the sink` |
| `knock until 3 beats have passed after Dippy hums` | It means "after Dippy hums, knock for 3 beats", so the egg doesn't knock before the hum. | `knock until Dippy hums, then knock for 3 beats` |

The account of a drill falls short in four ways.

- **A standoff isn't reported over "somebody is not on" or "somebody has left",** if the egg that it
  needs is already elsewhere, unseen, with no move left to make. `Meg: go to the sink. when somebody
  is not on the stove, hum` and `Dippy: when Meg hums, knock` leave both waiting, with no word of a
  standoff. Name the egg instead, as in "when Dippy is not on the stove".
- **The inquiry doesn't say that a cue was noticed too soon,** if it's "you see", "is here", "is away",
  "is gone" or "is not on". After `Meg: go to the counter. wait until beat 36 is over. when you see the
  cat, hum`, it doesn't mention that she saw the cat on beat 35. It does if the cue names a place, as
  in "when the cat is on the floor". Or you can `ask Meg`.
- **The inquiry leaves out the dark if an egg came to grief while it was waiting for something else.**
  In job 2, `Scotch: after beat 14 is over, go to the garden until you see the cat` gets him caught as
  he waits at the flap, and it doesn't say that the dark hid the cat. It's the same with an `unless`.
- **An egg that finishes its last order on beat 40 is said to have run "out of time",** though it ran
  out of orders. `Dippy: when beat 39 is over, hum` shows it.

## What's proved

The proofs cover what happens once the game has understood a line, and before it puts the result into
words. They take as given the map, how far each sound carries, and the timetables of the cat and the
noises. They don't rule out a crash.

**An egg acts only on its own orders and what it could see or hear, in the dark too.**

- It notices all that's in sight or earshot and nothing else, and remembers just what it noticed.
- It does just what `when`, `after`, `until` and `unless` call for, as src/clauses.stet spells them
  out. It never starts an order before it has noticed the cues of its `when` and `after`.
- While it has orders left, it stands idle only if it's told to wait or a cue is holding it up.
- It's never wrong about another egg, except in who made a sound from out of sight.
- It takes another egg to have left a place just if it saw it there itself, on an earlier beat, and
  can tell that it isn't there now. It judges the cat in the same way.
- "You hear a knock" is met by any knock within earshot but the egg's own, and by nothing else.
- "The kettle whistles" is met whenever it does so within earshot. All that can pass for it is another
  egg's whistle within earshot, with both that egg and the kettle out of sight. The same goes for the
  pipes and the fridge.

**Every circle of waiting eggs is found, with every member, on every beat.** No standoff includes an
egg that isn't in the circle, or a beat on which there was no circle. An egg counts as waiting for each
egg that's named in the cues that are holding it up. A wait for only the kettle, the pipes or the
fridge is a wait for no egg.

If the cue says "somebody", the proof is about the eggs that src/waiting.stet takes that word to mean.
Suppose that Meg is waiting.

- If she wants somebody to be on the stove, she is waiting for each other egg that's already there
  unseen, or that still has a move to make that would take it there.
- If she wants somebody to leave the stove, or not to be on it, she is waiting only for the eggs that
  still have a move to make that would do that. An egg that's already elsewhere doesn't count for
  that alone, which is why one kind of standoff is among the known limits.
- Some of those eggs may be waiting for no egg themselves. If she goes on to see any such egg do what
  she wants, then she was waiting for just the ones that do.

**The facts behind each egg's testimony match the drill exactly,** for every beat that it was there.
They are what it did, why it did it, and what it saw and heard. No decision is left out, and each
reason is something that the egg noticed on the beat that it names.

**No egg is lost in a rehearsal.** `drill` rehearses the plan as it stands, and only `night` puts the
eggs at risk.

**A plan that gets all six out on all three kinds of evening gets them out on the night.** An evening
counts as cleared only if the present plan works on it.

**A command that's refused changes nothing.** `undo` goes back to the orders as they were before they
last changed. Adding, amending, inserting or striking orders changes only those of the eggs that the
game takes you to mean.

**No command changes any job but the present one,** and `job` leaves all three as they were. A job
counts as pulled off just after a real night with all six out, and stays so.

**The kitchen keeps its rules.** Each beat follows from the one before by the rules of the towel, the
flap and the cat, with the job's own lighting and the evening's own noises. Each step that an egg takes
is to a neighboring place, no egg climbs, and a mishap is final. The cat of job 3 stays on the floor
until a sound draws it, follows just the sounds that src/decoy.stet says it should, walks a place at a
time, and is never drawn twice by one kind of sound.

## What's only tested

**How the game reads your lines, and all that it prints, is only tested.** So check your orders as they
are read back. Apart from the known limits, tests check these things, and no proof does:

- The game picks the right eggs and the right order, and takes an order as you said it.
- An egg's steps get it where it's going.
- The moves that an egg still has to make are worked out rightly, in a wait for "somebody".
- The inquiry's reasons are true, and it finds the mistaken signals.
- The pages and the tale are true of the present job.
- Each job can be won, and its replies don't depend on the other jobs.
- The cat of job 2 is two beats early.
- A drill isn't cut short while an egg in the kitchen has orders left.
- A rehearsal with mishaps in it goes just as the night would.
