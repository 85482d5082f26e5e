# Notes

## Open questions
- **Should the bands have a say in who is filled first?** SPEC.md fills the most underweight holdings "and then checks the bands", so while any unlocked holding is under its target, they only settle ties. Where bands differ, an addition may go to a holding that's far under target but within a wide band, while one with a narrow band then needs a transfer. Serving the narrow band first would save that transfer, but break the stated order. With targets of 100, adding 10 to holdings of 70 (±50), 80 (±10) and 140 (±50) fills the first, and then moves 10 from the third to the second. If the third is locked, the first gives up the 10 that it has just been given.
- **Should they have a say once every unlocked holding has reached its target?** Only a lock can leave more to add by then. They do: a holding at the top of its band is passed over while another has room, even if it's the least overweight, since the unit would only have to be transferred out again. A withdrawal is the reverse.
- **Is "most underweight" measured in units, or as a fraction of the holding's own target?** In units, as drift is. So one with 880 of its 900 is filled before one with none of its 10.
- **Do locked holdings count toward the total that's shared out?** They do, so one that's far off target can make it impossible for the others to meet their bands. That isn't a failure: transfers do what they can, and the plan shows what's left. They don't spread the shortage, so with targets of 100 (±10) and 200 locked, holdings of 90 and 10 stay as they are.

## Rules that must always hold
1. No unit is made or lost. The adjustments add up to exactly the amount that I add or withdraw, and transfers only move units.
2. No holding goes negative, at any point in the plan.
3. A locked holding never changes.
4. My addition goes to the most underweight holdings first, and my withdrawal comes from the most overweight.
5. If that leaves everything within its band, I'm not asked to transfer anything.
6. Otherwise the transfers bring everything within its band, or as near as the locks allow, and no fewer units could do that, however the ties in rule 4 were settled.
7. A holding with no weight gets no unit, by adjustment or by transfer, if that step leaves an unlocked holding with a weight below the top of its band. This comes before rule 4.
8. Sparing it never makes me move more units, or leaves more outside the bands.

## Other rules
- A band never reaches below 0 or above the total.
