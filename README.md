# The Eggs Hold a Drill

A terminal game. Six eggs mean to leave the kitchen. You give each its orders in sentences, they all
act at once on what they can see and hear, and then you hold an inquiry into who was waiting for whom.

    stet build && tmp/main

It reads and prints whole lines, so a plan can be kept in a file and piped in. `--seed N` fixes the
one thing left to chance, which is what kind of evening the real night turns out to be.

## Playing

      stove ---- carton ---- counter ---- sink
     (kettle)                   |
                              towel
     (pipes)    (fridge)        v
      basket ---- bowl ------ floor ----- mat --flap-- garden

Get all six from the carton to the garden. Somebody has to hold the towel, somebody has to hold the
flap, the cat has the run of the lower row, and the kettle sounds just like Florence. `map` has the
details, and `help` lists the commands. To begin, watch Benedict's plan go wrong:

    napkin
    drill
    inquiry
    ask Dippy
    ask Meg and Dippy about beat 5
    amend Meg 1: go to the counter
    drill

The first drill includes:

      2  STANDOFF: Benedict, Scotch and Meg. Benedict is waiting for Meg to be
         here. Scotch is waiting for Benedict to knock. Meg is waiting for Scotch
         to hold the towel. Each is sure of the plan.
      3  The cat pads to the floor.
      5  The kettle, which nobody has briefed, whistles.
      6  Dippy hears a whistle, and takes it for Florence's. It was the kettle.

Or write your own plan. An egg carries out its orders one after another, and `help orders` lists the
actions and cues.

    Scotch: hold the towel until Meg is on the floor, then go to the garden.
    Meg: after the cat is on the mat, when Scotch holds the towel, go down unless you see the cat.

| Clause | Meaning |
|-|-|
| `when` | Wait to begin until it's so. A cue that came earlier is missed. |
| `after` | The same, but it counts if the egg noticed it at any time in the drill. |
| `until` | Keep at it until it's so. |
| `unless` | Don't begin if it's so. The egg skips the order or, if it has a `when`, waits for the next cue. |

A cue can be one of the kitchen's own noises: `the kettle whistles`, `the pipes knock` or `the fridge
hums`. Mind that an egg that can't see the kettle takes any whistle from out of sight for it.

There are three kinds of evening to rehearse, each with its own cat and noises. Say `night` when
you're ready. There is no cushion on the night.

That is the first of three jobs. `jobs` lists them, and `job 2` changes to another at any time. Each
keeps its own orders and drills, and has its own `map`, `napkin` and ending.

| Job | What's different |
|-|-|
| 1, The Breakout | The cat keeps to its rounds, and takes one nap. |
| 2, Lights Out | An egg sees next door only into the basket, the mat and the garden. The cat wakes two beats sooner. |
| 3, The Decoy | The cat sits on the floor. Each kind of sound draws it once, for three beats. |

## What's proved

The numbers are those of the rules in NOTES.md.

1. **An egg acts only on its own orders and what it could see or hear, in the dark too.**
   - On every beat, its deed is worked out from its own orders, its memory and its view. Its view has
     all that's in sight or earshot, and nothing else, and it remembers just its earlier views.
   - It does just what the four clauses call for, as src/clauses.stet spells them out. It never acts
     on an order before it has noticed the cues of its `when` and `after`. Unless it's told to wait,
     it never stands idle over an order without a cue that's holding it up.
   - It's never wrong about another egg, except in who made a sound from out of sight.
   - "You hear a knock" is so for just the knocks within earshot that aren't its own.
   - "The kettle whistles" is so whenever it does within earshot. Otherwise it's so only for another
     egg's whistle within earshot, with both that egg and the kettle out of sight. The same goes for
     the pipes and the fridge.
   - Each step is to a neighboring place. That the steps arrive is only tested, for every route.
2. **A circle of waiting eggs is found with every member,** on every beat, and is among the drill's
   standoffs.
   - An egg that's held up has a wait, which lists just the cues that are holding it up. It counts as
     waiting for just the eggs that those name, or that "somebody" stands for (src/waiting.stet).
     One that's waiting only for the kettle, the pipes or the fridge is waiting for no egg.
   - No standoff names an egg that isn't in the circle, or a beat on which it didn't stand.
   - Tracing an egg's route, to tell whether it could be the "somebody" who is in a place or
     leaves one, is only tested. So is printing the standoffs and the waits.
3. **The facts of each egg's testimony match the drill exactly,** for every beat that it was there:
   what it did, why, and what it saw and heard.
   - Each decision is the one that its order called for, and none is left out. Its evidence covers
     the whole clause, and is what the egg noticed on the beat that it names.
   - Putting the facts into words is only tested, by reading printed testimony back, with its
     reasons, and comparing it with generated drills.
4. **No egg is lost on any beat of a rehearsal.** `drill` runs a rehearsal of the plan as it stands,
   and no command but `night` puts a real night on record. The printed roll call is only tested.
5. **A command that's refused changes nothing.** Adding, amending, inserting or striking orders
   changes those of no egg but the ones that it lists for reading back. `undo` goes back to the orders
   as they were before they last changed. That a line is understood as it was meant, and is given
   to the right eggs, is only tested.
6. **A plan that gets all six out in every rehearsal gets them out on the night,** and an evening
   counts as cleared only if the present plan works on it. That there is such a plan is only tested,
   for every job and evening.
7. **An egg takes another to have left a place just if it saw it there itself,** on an earlier beat,
   and can tell that it isn't there now. The cat is judged by the same rule, from the egg's own views.
   That the testimony says no more than that is only tested.
8. That the inquiry's reasons are true is only tested, by reading them back from generated drills.
   What it says of the dark before a mishap, and of what drew the cat, is tested on examples.
9. **No command changes any job but the present one,** and `job` leaves all three as they were. A job
   is marked as pulled off just by a real night with all six out, and stays so. That a job's replies
   don't depend on the others, and the printed list of jobs, are only tested.
10. That the pages and the tale are true of the present job is only tested, on examples.

Each scene also follows from the one before by the rules of the towel, the flap and the cat, with the
job's own lighting and the evening's own noises. No egg skips a place or climbs, and a mishap is
final. The cat of job 3 follows just the sounds that its rules call for, as src/decoy.stet spells them
out. It walks the lower row a place at a time, stays on the floor until a sound draws it, and is never
drawn twice by one kind of sound. That the cat of job 2 is two beats early is only tested.

The proofs take the map and the cat's timetables as given. They are about calls that return, so they
don't rule out a crash: indexes and sums are checked at run time. Also only tested: the tale, the
mistaken signals, the reading of questions, that a drill isn't cut short while an egg has orders
left, and that a rehearsal with mishaps in it goes just as the night would.
