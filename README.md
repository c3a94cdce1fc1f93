# The Eggs Hold a Drill

A terminal game. Six eggs mean to leave the kitchen. You give each its orders in sentences, they all
act at once on what they can see and hear, and then you hold an inquiry into who was waiting for whom.

    stet build && tmp/main

It reads and prints whole lines, so a plan can be kept in a file and piped in. `--seed N` fixes the
one thing left to chance, which is what kind of evening the real night turns out to be.

## Playing

      stove ---- carton ---- counter ---- sink
     (kettle)                   |
                              towel
     (pipes)    (fridge)        v
      basket ---- bowl ------ floor ----- mat --flap-- garden

Get all six from the carton to the garden. Somebody has to hold the towel, somebody has to hold the
flap, the cat has the run of the lower row, and the kettle sounds just like Florence. `map` has the
details, and `help` lists the commands. To begin, watch Benedict's plan go wrong:

    napkin
    drill
    inquiry
    ask Dippy
    ask Meg about beat 5
    amend Meg 1: go to the counter
    drill

The first drill includes:

      2  STANDOFF: Benedict, Scotch and Meg. Benedict is waiting for Meg to be
         here. Scotch is waiting for Benedict to knock. Meg is waiting for Scotch
         to hold the towel. Each is sure of the plan.
      3  The cat pads to the floor.
      5  The kettle, which nobody has briefed, whistles.
      6  Dippy hears a whistle, and takes it for Florence's. It was the kettle.

Or write your own plan. An egg carries out its orders one after another, and `help orders` lists the
actions and cues.

    Scotch: hold the towel until Meg is on the floor, then go to the garden.
    Meg: after the cat is on the mat, when Scotch holds the towel, go down unless you see the cat.

| Clause | Meaning |
|-|-|
| `when` | Wait to begin until it's so. A cue that came earlier is missed. |
| `after` | The same, but it counts if the egg noticed it at any time in the drill. |
| `until` | Keep at it until it's so. |
| `unless` | Don't begin if it's so. The egg skips the order or, if it has a `when`, waits for the next cue. |

There are three kinds of evening to rehearse, each with its own cat and noises. Say `night` when
you're ready. There is no cushion on the night.

## What's proved

- **An egg acts only on its own orders and what it could see or hear.** On every beat, its deed is
  worked out from its own orders, its memory and its view, and serves one of those orders. Its view
  has all that's in sight or earshot, and nothing else. That the four clauses mean what the table
  says is only tested.
- **A circle of waiting eggs is found with every member,** on every beat, and is among the drill's
  standoffs. The search names no egg that isn't in a circle. An egg whose wait names another counts
  as waiting for it. When an egg is waiting, whom "somebody" stands for, and the printing of the
  names are only tested.
- **The facts of each egg's testimony match the drill exactly,** for every beat that it was there:
  what it did, why, and what it saw and heard. Putting them into words is only tested, by reading
  printed testimony back and comparing it with generated drills. The wording of an egg's reasons is
  tested by examples alone.
- **No egg is lost on any beat of a rehearsal.** The printed roll call is only tested.
- A command that's refused changes nothing.

The proofs are about calls that return, so they don't rule out a crash. Also only tested: that orders
are understood as written, the rules of the towel, the flap and the cat, the tale and the inquiry's
explanations, that a rehearsal goes just as the night would, and that the game can be won.
