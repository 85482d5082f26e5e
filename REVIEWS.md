# Reviews

## 2027-01-07, at b84fc32
**No bug found.**

### What I tried
Everything went through a built caller that added the package with `stet add`.
- 400,000 random requests, checked against a separate model in exact fractions that I wrote from README.md and NOTES.md. They had up to 12 holdings, with ties, locks, weights of 0, limits, all three tolerances, and numbers up to the largest Int. Each was planned with and without a smallest transfer. Every plan and failure agreed.
- Changing one thing: scaling the weights, reversing the list, a smallest transfer of 1, planning again from the outcomes, and retrying with the amount that a failure gives and with one more.
- A million holdings: all tied, with one giver, with one taker, with limits in rising and falling order, and at random. Each plan took 0.5 to 2 s.
- README.md's three examples, NOTES.md's examples of the gaps below, and a negative number in each field, which panics as README.md says.

### For the owner to decide
These are gaps that README.md or NOTES.md names. Holdings are counted from 0. They have a weight of 1 and are ±0 unless it says otherwise, the amount is 0, and the smallest transfer is 10.

1. **One transfer to a retired holding turns the smallest transfer off for every holding with a weight.** This is the second open question in NOTES.md, whose example keeps only one small transfer. Take holdings of 110, 0 (no weight, ±50) and 90 (locked), and then 1,000 pairs of 101 and 99. The plan moves 10 to the retired holding, and keeps all 1,000 transfers of one unit between the pairs, with 0 units left out. With 109 and 91 in place of 110 and 90, there are no transfers. The ticket would leave the 1,000 out, and rule 7 keeps them. Which should win?
2. **The order of the list can cost any number of trips, and refill a retired holding needlessly.** Take holdings of 102, 105, 0 (no weight, ±50, reserve 2) and 95 (locked), and then the same pairs. The full plan sends the retired holding 2 and then 5, and either would meet its reserve. The 2 is left out and the 5 stays. That takes it past its reserve, so the 1,000 stay too, for 1,001 trips. With the first two holdings swapped, the plan is one transfer, of 2. This follows the last rule in NOTES.md, and it's rare: a better choice would have saved a trip or two in 36 of some 300,000 random plans. Should the choice favor fewer trips?
3. **A limit keeps a small transfer, however little of it the limit needs.** This is the first open question in NOTES.md. A caller can't assume that every transfer is at least the smallest size, and the plan doesn't say why one stayed. In one plan for a million holdings with tight limits, 216,621 of the 750,658 transfers were under 10. Should they stay?

The other named gaps behave as described, and the owner has already accepted them: the order of an addition can cost a transfer, a lock's shortage isn't spread, and the number of transfers may not be the fewest.
