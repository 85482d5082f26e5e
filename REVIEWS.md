# Reviews

## 2027-01-07, at b84fc32
**No bug found.**

### What I tried
Everything went through a built caller that added the package with `stet add`.
- 400,000 random requests, checked against a separate model in exact fractions that I wrote from README.md and NOTES.md. They had up to 12 holdings, with ties, locks, weights of 0, limits, all three tolerances, and numbers up to the largest Int. Each was planned with and without a smallest transfer. Every plan and failure agreed.
- Changing one thing: scaling the weights, reversing the list, a smallest transfer of 1, planning again from the outcomes, and retrying with the amount that a failure gives and with one more.
- A million holdings: all tied, with one giver, with one taker, with limits in rising and falling order, and at random. Each plan took 0.5 to 2 s.
- README.md's three examples, NOTES.md's examples of the gaps below, and a negative number in each field, which panics as README.md says.

### For the owner to decide
These are gaps that README.md or NOTES.md names. Holdings are counted from 0. They have a weight of 1 and are ±0 unless it says otherwise, the amount is 0, and the smallest transfer is 10.

1. **One transfer to a retired holding turns the smallest transfer off for every holding with a weight.** This is the second open question in NOTES.md, whose example keeps only one small transfer. Take holdings of 110, 0 (no weight, ±50) and 90 (locked), and then 1,000 pairs of 101 and 99. The plan moves 10 to the retired holding, and keeps all 1,000 transfers of one unit between the pairs, with 0 units left out. With 109 and 91 in place of 110 and 90, there are no transfers. The ticket would leave the 1,000 out, and rule 7 keeps them. Which should win?
2. **The order of the list can cost any number of trips, and refill a retired holding needlessly.** Take holdings of 102, 105, 0 (no weight, ±50, reserve 2) and 95 (locked), and then the same pairs. The full plan sends the retired holding 2 and then 5, and either would meet its reserve. The 2 is left out and the 5 stays. That takes it past its reserve, so the 1,000 stay too, for 1,001 trips. With the first two holdings swapped, the plan is one transfer, of 2. This follows the last rule in NOTES.md, and it's rare: a better choice would have saved a trip or two in 36 of some 300,000 random plans. Should the choice favor fewer trips?
3. **A limit keeps a small transfer, however little of it the limit needs.** This is the first open question in NOTES.md. A caller can't assume that every transfer is at least the smallest size, and the plan doesn't say why one stayed. In one plan for a million holdings with tight limits, 216,621 of the 750,658 transfers were under 10. Should they stay?

The other named gaps behave as described, and the owner has already accepted them: the order of an addition can cost a transfer, a lock's shortage isn't spread, and the number of transfers may not be the fewest.

## 2027-01-07, at e639083
**One bug found: a program that calls `plan` can't be released.** I found no wrong plan.

### The bug
- **Input.** Make a project with `stet new app tool`, and delete its sample's src/rules.stet, src/main.tests and scripts in test/. In it, run `stet add PATH_TO_THIS_FOLDER local/steering`, put README.md's first example in src/main.stet, and run `stet release --fresh`.
- **The right answer.** It releases out/main, which prints what README.md shows. SPEC.md asks for "a package that other programs import", and a release is how a program ships. The same example does release, in 18 s, with the package as it was at ce7ba2e, before limits.
- **What it did.** After about two and a half minutes it built nothing, and said `release: FAILED: 2 claims aren't proved (deps/local.steering/rates.stet:19, deps/local.steering/trips.stet:41).` The steps that it names are rates.stet:38 and trips.stet:74. With the package at c60b7f7, before the smallest transfer, it fails on the first of those alone.
- **How far it reaches.** The example has no claim or `must` line of its own. `stet prove` in the caller fails too, and so does a release with `--thorough` or `--no-tests`, or with the package marked `trusted`. So do callers that add `must not panic`, `must only panic explicitly` or a claim of their own. `stet build` works, but isn't for shipping.
- **What doesn't show it.** In this folder, `stet prove --thorough`, `stet release` and `stet release demo/main.stet` all pass, and so does `stet prove deps` in a caller. This was all with stet 20270105-b000e3838.

### What else I tried
The last review checked single plans in a built caller, so I looked at shipping, at runs of plans, and at speed against the earlier version.
- 6,000 runs of 100 requests, each starting from the last one's outcomes, with locks, weights and limits changing between them. I made the transfers in a shuffled order. Every step kept to the locks and limits, the outcomes matched, and planning again at once never asked for another transfer.
- A million holdings with limits built from a known rate of 7/3, many of them exactly at a limit. Every target came out exact.
- A smallest transfer of 0 and 1 against c60b7f7, for 5, 1,000 and a million holdings, with and without limits. It's about as fast, and the plans that I compared were the same.
- `Units.of` and `BasisPoints.of` from a caller, and `stet publish`. That passes, but warns that programs can't assume the three public proofs in steering.stet.

I didn't try a caller in a web page or another language.

### For the owner to decide
These follow the rules as they're written. Holdings have a weight of 1 and are ±0 unless it says otherwise, and the amount is 0.

1. **Raising the smallest transfer can add trips, and smaller ones.** Take a holding of 110, ten of 101, and one of 80 with a reserve of 90. With a smallest transfer of 10, there's one transfer, of 10. With 11, that one is left out, and ten transfers of one unit stay in its place. This is the last rule in NOTES.md, as in the second question above, but it needs no retired holding. A larger smallest transfer added trips in 92 of some 570,000 random plans. Should the largest of the small transfers be the ones that stay?
2. **A smallest transfer can keep a retired holding from being emptied at all.** Take a holding of 900 with no weight, and 100 holdings of 1,000 (±1,000). The full plan sends 9 to each. With a smallest transfer of 10 nothing moves, however often I plan, though any one of them could take all 900 within its band. The ticket rules out merging, and the plan does say that 900 were left out. Is that wanted even here?
3. **So can a lock, in part.** Take holdings of 0 (locked, ±10), 190 (±10), 190 (±10) and 220 (no weight). The retired one gives up 40 and keeps 180, though its band is 0 to 0 and the others have no capacity set. That moves the fewest units, and `is_within_bands()` is false. But README.md only says that it "may keep what its band allows". Should it be emptied?
