# Notes

## Rules that must always hold
1. No unit is made or lost. The adjustments add up to exactly the amount that I add or withdraw, and transfers only move units.
2. No holding goes negative, at any point in the plan.
3. A locked holding never changes.
4. My addition goes to the most underweight holdings first, and my withdrawal comes from the most overweight. But an addition serves those under their reserves before the rest, and a withdrawal those over their capacities.
5. If that leaves everything within its band, I'm not asked to transfer anything.
6. Otherwise the transfers bring everything within its band, or as near as the locks and the limits allow, and no fewer units could do that, however the ties in rule 4 were settled. This describes the transfers before any is left out.
7. A holding with no weight gets no unit beyond its reserve, by adjustment or by transfer, if that step leaves an unlocked holding with a weight below the top of its band. This comes before rule 4. It describes the adjustments, and the transfers before any is left out.
8. Sparing it never makes me move more units, or leaves more outside the bands. This too describes the transfers before any is left out.
9. No adjustment or transfer takes a holding above its capacity or below its reserve, or further outside them, and no plan could leave fewer units outside the limits.
10. A transfer only takes a holding out of its band, or further outside it, to meet another's limit.
11. Targets are exact, lie within the limits, and add up to the total whenever a rate allows it.
12. When I'm told the most that I can add or withdraw, that amount succeeds, and one unit more fails.
13. A transfer of fewer units than my smallest transfer is left out, unless without it its taker would end under its reserve, or its giver over its capacity. The rest keep their units and their order, and the adjustments, targets, bands and failures don't depend on it. With 0 or 1, none is left out.
14. The adjustments and the transfers that I'm given lead exactly to the outcomes, and the drifts and verdicts describe those.
15. The units that I'm told to move, and those that I'm told were left out, add up to what I'd move with no smallest transfer.
16. A program that uses the package can be released, with nothing added to it.
17. Raising the smallest transfer never adds a trip, unless the holdings with no weight are then sent fewer units.

## Other rules
- A band never reaches below 0 or above the total, unless the holding's reserve is above the total. Both ends of its band are then the reserve, whatever its tolerance.
- Underweight and overweight are measured in units, as drift is. So a holding with 880 of its 900 is filled before one with none of its 10.
- They're measured from the target even while limits are being met. Of two holdings under their reserves, the one that's further under its target is filled first, though the other may be further under its reserve.
- The most underweight holding is filled before one that's nearer its target but has a narrower band, even where that costs a transfer. With targets of 100, adding 10 to holdings of 70 (±50), 80 (±10) and 140 (±50) fills the first, and then moves 10 from the third to the second.
- Transfers don't spread a shortage that a lock causes, except to meet a reserve. With targets of 100 (±10) and 200 locked, holdings of 90 and 10 stay as they are.
