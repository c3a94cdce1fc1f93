# Notes

## Open questions
- The brief says that no egg is lost in a rehearsal, and is silent about the real night. Here a
  mishap only benches an egg in a rehearsal, and loses it on the night. Is that too harsh?
- The brief doesn't say how `when` differs from `after`, or what `unless` calls off. README.md gives
  the meanings that were chosen.

## Rules that must always hold
1. An egg acts only on its own orders and what it could see or hear.
2. A circle of eggs waiting on each other is reported with every member named.
3. Each egg's testimony matches the drill exactly.
4. No egg is lost in a rehearsal.
5. An egg takes an order as I said it, or tells me why it can't, and then the plan is unchanged.
6. The escape can be made, and a plan that works in every rehearsal works on the real night.
