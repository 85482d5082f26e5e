# Notes

## Rules that must always hold
The *full plan* is the one that I'd get with no smallest transfer.

1. No unit is made or lost. The adjustments add up to exactly the amount that I add or withdraw. They and the transfers that I'm given lead exactly to the outcomes, which the drifts and verdicts describe.
2. No holding goes negative, at any point in the plan.
3. A locked holding never changes.
4. My addition goes to the most underweight holdings first, and my withdrawal comes from the most overweight. But an addition serves those under their reserves before the rest, and a withdrawal those over their capacities.
5. If that leaves everything within its band, I'm not asked to transfer anything. Otherwise the full plan's transfers bring everything within its band, or as near as the locks and the limits allow, and no fewer units could do that, however the ties in rule 4 were settled.
6. In the full plan, a holding with no weight gets no unit beyond its reserve, by adjustment or by transfer, if that step leaves an unlocked holding with a weight below the top of its band. This comes before rule 4, and never makes the full plan move more units or leave more outside the bands.
7. No adjustment or transfer takes a holding above its capacity or below its reserve, or further outside them, and no plan could leave fewer units outside the limits.
8. A transfer only takes a holding out of its band, or further outside it, to meet another's limit.
9. Targets are exact, lie within the limits, and add up to the total whenever a rate allows it.
10. When I'm told the most that I can add or withdraw, that amount succeeds, and one unit more fails.
11. My smallest transfer only takes transfers out of the full plan, and I'm told exactly how many units they would have moved. One of fewer units is left out, unless without it its taker would end under its reserve, or its giver over its capacity. The rest keep their units and their order. Raising it never adds a trip, unless the holdings with no weight are then sent fewer units.
12. A program that uses the package can be released, with nothing added to it.

## Other rules
- A band never reaches below 0 or above the total, unless the holding's reserve is above the total. Both ends of its band are then the reserve, whatever its tolerance.
- Underweight and overweight are measured from the target even while limits are being met. Of two holdings under their reserves, the one that's further under its target is filled first, though the other may be further under its reserve.
- Transfers don't spread a shortage that a lock causes, except to meet a reserve. With targets of 100 (±10) and 200 locked, holdings of 90 and 10 stay as they are.
