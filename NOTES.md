# Notes

## Open questions
- **Should the bands have a say in who is filled first?** SPEC.md fills the most underweight holdings "and then checks the bands", so they don't. Where bands differ, an addition may go to a holding that's far under target but within a wide band, while one with a narrow band then needs a transfer. Serving the narrow band first would save that transfer, but break the stated order.
- **Is "most underweight" measured in units, or as a fraction of the holding's own target?** In units, as drift is.
- **Do locked holdings count toward the total that's shared out?** They do, so one that's far off target can make it impossible for the others to meet their bands. That isn't a failure: transfers do what they can, and the plan shows what's left.

## Rules that must always hold
1. No unit is made or lost. The adjustments add up to exactly the amount that I add or withdraw, and transfers only move units.
2. No holding goes negative, at any point in the plan.
3. A locked holding never changes.
4. My addition goes to the most underweight holdings first, and my withdrawal comes from the most overweight.
5. If that leaves everything within its band, I'm not asked to transfer anything.
6. Otherwise the transfers bring everything within its band, or as near as the locks allow, and no fewer units could do that.

## Other rules
- If every unlocked holding is at or above the top of its band, the rest of an addition goes to those that are least over their targets. One with no weight gets none of that, unless no unlocked holding has a weight.
- If every unlocked holding is at or below the bottom of its band, the rest of a withdrawal comes from those that are least under their targets.
- Of two holdings that are equally far from their targets, the earlier in the list ends with the odd unit.
- Where transfers need units from holdings that are within their bands, the most overweight give them. Where they have units to place, the most underweight take them.
- A transfer never takes a holding out of its band, or further outside it, even to help one that's worse off.
- It's the units moved that are kept to a minimum. The number of transfers is less than the number of holdings that they change, but may not be the least possible.
