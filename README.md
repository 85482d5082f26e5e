# steering
This Stet package keeps something that's spread over several places near the mix that you want, such as stock in warehouses or data on disks. You tell it what each place has, and how much you're adding or withdrawing. It tells you where to add or withdraw it, and what to move afterward if that wasn't enough.

## How it works
Each place is a *holding*, which has a whole number of *units* and a *weight*. Its *target* is its weight's share of the total after the addition or withdrawal. So with weights of 2, 1 and 1 and a total of 1,000, the targets are 500, 250 and 250.

A holding is *underweight* or *overweight* by the units that it's under or over its target, which is its *drift*. So one with 880 of its 900 is more underweight than one with none of its 10. Its *tolerance* says how much drift you accept, and its *band* is the range of units that this allows. A holding that's *locked* never changes.

`steering.plan` makes a plan in two parts:
1. The *adjustments* give an addition to the most underweight holdings, or take a withdrawal from the most overweight.
2. If a holding is then still outside its band, *transfers* move units between holdings. They move as few units as they can.

## Making a plan
Create a program, and add the package to it:

```sh
stet new disks tool empty
cd disks
stet add PATH_TO_THIS_FOLDER local/steering
```

Put this in src/main.stet, and run it with `stet run src/main.stet`. It adds 50 units to three disks, whose targets are then 500, 250 and 250. The comments show what it prints.

```stet
import local/steering { Holding }

fn main() {
  disks = [
    Holding { units: 700, weight: 2, tolerance: :of_total(500) },  // 50%, give or take 5%
    Holding { units: 50, weight: 1, tolerance: :of_total(500) },
    Holding { units: 200, weight: 1, tolerance: :of_total(500), is_locked: true },
  ]

  plan = steering.plan(disks, 50)  // A negative amount is a withdrawal.
  Console.print("{plan.adjustments}")  // [0, 50, 0]
  for transfer in plan.transfers {
    // move 150 from 0 to 1
    Console.print("move {transfer.units} from {transfer.from} to {transfer.to}")
  }

  Console.print("{plan.outcomes.map(outcome => outcome.drift)}")  // [50, 0, -50]
  Console.print("{plan.is_within_bands()}")  // true
}
```

The second disk is the most underweight, so it gets all 50. It's still under its band of 200 to 300, and the first is over its band of 450 to 550. Moving 150 brings both within them.

demo/main.stet is a longer example. Your first release proves some of the package's claims again, which takes up to a minute. A plan for a million holdings takes a second or two.

## What you give it
`plan` takes a list of holdings and an amount, which is negative for a withdrawal. Units and weights are whole numbers from 0 up, and only the ratios between the weights matter. A negative one panics as the `Holding` is built, so check a number from outside with `steering.Units.of(n)`.

There are three kinds of tolerance. Two are in basis points, which are hundredths of a percent from 0 to 10,000, and which you can check with `steering.BasisPoints.of(n)`.

| Tolerance | The band around a target of 200, in a total of 1,000 |
|-|-|
| `:units(7)` | 193 to 207 |
| `:of_total(500)`, or 5% of the total | 150 to 250 |
| `:of_target(500)`, or 5% of the target | 190 to 210 |

Units can't be split, so a holding that's less than one unit from its target is always within its band.

A locked holding never changes, but counts toward the total. That can put the bands out of reach. The plan then leaves as few units outside them as it can, and `is_within_bands()` is false. To have the others share their units as if a holding didn't exist, leave it out of the list.

## Limits
A holding may also have a `reserve` to keep and a `capacity` to stay under. These are its *limits*, and they're whole numbers from 0 up too. By default the reserve is 0, and there's no capacity. A holding may start outside its limits, as a new, empty warehouse does.

```stet
import local/steering { Holding }

fn main() {
  warehouses = [
    Holding { units: 380, weight: 6, tolerance: :of_target(1000), capacity: 400 },
    Holding { units: 190, weight: 3, tolerance: :of_target(1000), capacity: 500 },
    Holding { units: 60, weight: 1, tolerance: :of_target(1000), reserve: 80, capacity: 200 },
  ]

  // By weight alone, the first would end with 600. The others share what it can't take.
  plan = steering.plan(warehouses, 370)
  Console.print("{plan.adjustments}")  // [20, 260, 90]
  Console.print("{plan.is_within_limits()}")  // true

  _ = steering.plan(warehouses, 500) catch problem {
    Console.print("{problem}")  // the unlocked holdings only have room for 470 more
  }
}
```

With limits, each target is the holding's weight times one common rate, raised to its reserve or cut to its capacity. The rate makes the targets add up to the total, and locked holdings count like any other. If the reserves exceed the total, each target is the reserve. If no rate is high enough, it's the capacity, or the reserve for a holding with no weight. Each band is measured from its target, and both ends are then brought within the limits.

Limits come before bands. An addition first brings holdings up to their reserves, and a withdrawal first brings them down to their capacities. A transfer may take one holding out of its band to meet another's limit. If a lock or the total keeps a holding outside its limits, you still get a plan, and `is_within_limits()` is false. Limits add up to a second to a plan for a million holdings.

## Holdings with no weight
To retire a holding, give it a weight of 0. Its target is then its reserve, and it's the last resort for new units. An addition goes to the unlocked holdings in these stages, each only once those before it can take no more:
1. all of them, up to their reserves
2. those with a weight, up to the top of their bands
3. those with no weight, up to the top of theirs
4. those with a weight, up to their capacities
5. those with no weight, up to theirs

Transfers also take a holding with no weight past its reserve only once every unlocked holding with a weight has reached the top of its band, though the ones that get them there may be left out for being too small (see the next section). With a tolerance of `:units(0)`, it's given nothing beyond its reserve until they've all reached their capacities.

It gives up units by the same rules as any other holding, so it isn't always emptied. It may keep what its band allows, and it may keep more: a smallest transfer can leave all its units where they are, and a lock on another holding can leave it far over its band. To have it emptied, as far as the others have room, give it a capacity of 0. It has to be unlocked for that, with no reserve.

## The smallest transfer
To save trips, give `plan` a `smallest_transfer`. It's a whole number from 0 up, and 0 by default. The *full plan*, which is the one that you'd get without it, is worked out first. Transfers of fewer units are then left out, which may leave a holding outside its band. The rest keep their units and their order, and adjustments are made however small they are. The plan describes where the holdings really end, and says how many units were left out.

```stet
import local/steering { Holding }

fn main() {
  shops = [
    Holding { units: 130, weight: 1, tolerance: :units(10) },
    Holding { units: 84, weight: 1, tolerance: :units(10) },
    Holding { units: 86, weight: 1, tolerance: :units(10) },
  ]

  // In full, the first would send 11 to the second and 9 to the third.
  plan = steering.plan(shops, 0, smallest_transfer: 10)
  Console.print("{plan.transfers.map(transfer => transfer.units)}")  // [11]
  Console.print("{plan.outcomes.map(outcome => outcome.units)}")  // [119, 95, 86]
  Console.print("{plan.is_within_bands()}")  // false
  Console.print("{plan.units_left_out}")  // 9
}
```

A small transfer only stays if a limit needs it: without it, its taker would end under its reserve, or its giver over its capacity. It then stays whole.

Where a limit needs only some of the small transfers, they're taken one at a time:
- Those to a holding with no weight come before the others.
- Within each of those two groups, the smaller comes first.
- Of two of the same size, the earlier comes first.

Each is left out unless its taker would then end under its reserve, or its giver over its capacity, counting all the transfers that haven't been left out so far. This needn't give the fewest trips possible. But raising the smallest transfer never adds a trip, unless the holdings with no weight are then sent fewer units.

## What you get
| Field of the `Plan` | What it holds |
|-|-|
| `adjustments` | What to add to each holding, in the order that you gave them. Make these first. |
| `transfers` | `units` to move `from` one index `to` another, in any order. They go only as far as the bands require, and not all the way to the targets. |
| `outcomes` | Each holding's final `units`, its `band`, its `reserve` and `capacity`, and its `drift`: the whole units that it's over its target, or under if negative. |
| `units_left_out` | What the transfers that were left out would have moved. |

The plan has `is_within_bands()` and `is_within_limits()`, and each outcome has its own `is_within_band()` and `is_within_limits()`.

| `plan` fails with | When |
|-|-|
| `:reserve_above_capacity(index)` | A holding's reserve is above its capacity. It gives the first such holding. |
| `:no_weight` | There are no holdings, or every weight is 0, even if the request is to withdraw everything. |
| `:all_locked` | There's something to add, and every holding is locked. |
| `:not_enough(available)` | The withdrawal is more than the unlocked holdings have above their reserves. |
| `:no_room(room)` | The addition is more than the unlocked holdings have free below their capacities. |
| `:too_large` | The weights, or the units before or after the change, add up to more than an Int holds. |

A holding that's already past the limit counts as 0 toward `available` or `room`.

If several apply, `:reserve_above_capacity` comes first, then `:no_weight`, then `:too_large` for the holdings as they are, then `:not_enough` or `:all_locked`, then `:too_large` for the new total, and last `:no_room`.

## What's proved
These hold for every call of `plan`, with any number of holdings and any amounts. They hold with any smallest transfer too, except under "When no transfer is left out".

Each line ends with the names to search for to find its claim. Most are on `plan` in steering.stet, under the same headings, and definitions.stet says what they mean. Those that compare two calls are in comparisons.stet, and `no_rate_does_better` is in rates.stet.

**Failures**
- It returns a plan unless one of the six cases above applies, and then fails with the first that does. It never panics or runs forever. (`can_change`, `is_first_problem`)
- After `:not_enough(available)`, a withdrawal of up to that many from the same holdings succeeds, and any larger one fails. The same goes for an addition after `:no_room(room)`. (`smaller_withdrawal_succeeds`, `smaller_addition_succeeds`)

**Targets and limits**
- The targets are exactly those described above. They lie within the limits, and add up to the total whenever a rate allows it. With no limits, each is its weight's share of the total. (`is_common_rate`, `no_rate_does_better`, `is_by_weight`)
- No adjustment or transfer takes a holding above its capacity or below its reserve, or further outside them. (`keeps_to_limits`)
- No plan that leaves the locked holdings alone could leave fewer units outside the limits. (`is_nearest_to_limits`)

**Units and locks**
- The adjustments add up to exactly the amount. An addition takes from no holding, and a withdrawal adds to none. (`adjustments.sum()`, `adjusts_one_way`)
- The transfers lead exactly to the outcomes, and no holding both sends and receives. (`leads_to_outcomes`)
- No holding goes negative at any point, and a locked one is never adjusted or part of a transfer. (`overdraws_none`, `leads_to_outcomes`, `respects_locks`)

**Who is served first**
- An addition is shared as if one unit at a time went to the most underweight unlocked holding, in the first of the five stages above that can take it. (`serves_furthest_first`)
- A withdrawal is shared as if one unit at a time came from the most overweight unlocked holding that has more than its reserve. Those over their capacities are first. None is taken below its band while another unlocked holding is above the bottom of its own. (`serves_furthest_first`)
- In a tie, an addition goes to a holding that's under its band, and a withdrawal comes from one that's over. If that doesn't settle it, the earlier holding ends with the odd unit. (`serves_furthest_first`)
- An addition never passes over an unlocked holding that's under its target for one that's less underweight, except to meet a reserve. A withdrawal never passes over one that's over its target for one that's less overweight, except to meet a capacity. (`neglects_none`)
- If nothing is locked and the targets add up to the total, no adjustment takes a holding a whole unit past its target. (`stops_at_targets`)

**Transfers**
- If the adjustments leave everything within its band, there are no transfers. (`transfers_only_if_needed`)
- The transfers only take a holding out of its band, or further outside it, to meet a limit. If they take one under its band, every unit moved goes toward a reserve. If they take one over, every unit moved was over a capacity. (`strays_only_for_limits`)
- If there are any, there are fewer transfers than holdings that they change. (`has_fewer_transfers_than_changes`)
- Holdings that give are paired with those that take in the order of the list. (`are_in_order`)

**When no transfer is left out**
- If nothing is locked and the targets add up to the total, every holding ends within its band. (`is_unhindered`)
- The transfers are the best that could follow the adjustments. They leave the fewest units outside the limits, then the fewest outside the bands, and then move the fewest. (`has_best_transfers`)
- Settling a tie in the adjustments another way wouldn't allow better transfers. Nor would giving more of an addition to the holdings with no weight, and less to the others. (`settles_ties_best`, `gains_nothing_by_refilling`)
- Among equally good transfers, the plan's take from the most overweight holdings and give to the most underweight. A holding with no weight is last once it has its reserve. In a tie, the earlier holding ends with the odd unit. (`has_fairest_transfers`)

**The smallest transfer**
- It changes no failure, adjustment, target or band. With 0 or 1, nothing is left out. (`only_small_transfers_go`, `reports_truly`, `leaves_nothing_out`)
- Every transfer is one of the full plan's, in the same order, and all those of at least that size are there. (`only_small_transfers_go`, `are_in_order`)
- The units moved and `units_left_out` add up to what the full plan moves. (`only_small_transfers_go`)
- A smaller transfer only stays if, without it, its taker would end under its reserve or its giver over its capacity. (`needs_each_under`)
- Those that stay are exactly the ones that the rule above keeps, taking them one at a time. (`comes_from_full_plan`)
- Raising it never adds a trip, unless the holdings with no weight are then sent fewer units. (`raising_adds_no_trip`)

**Holdings with no weight**
- The adjustments only take one beyond its reserve if they leave every unlocked holding with a weight at or above the top of its band. The same goes for the transfers, when none is left out. (`spares_weightless`)
- If its tolerance is `:units(0)`, those holdings must also be at or above their capacities, whatever the smallest transfer is. So it gets nothing beyond its reserve if one of them has no capacity set. (`spares_weightless_with_no_tolerance`)

**The report**
- `is_within_bands()` is true exactly when every holding ends within its limits, and either within its tolerance or less than a unit from its target. (`judges_bands_truly`)
- An outcome's `is_within_limits()` is true exactly when its holding ends within its limits, and the plan's when they all do. (`Outcome.is_within_limits`, `judges_limits_truly`)
- Each outcome's band and drift are the ones that the weights, tolerances and limits give. (`reports_truly`)

## Where the proofs stop
- The transfers move the fewest units for adjustments that are made in the order above. Adjustments in another order might leave fewer to move. With targets of 100, adding 10 to holdings of 70 (±50), 80 (±10) and 140 (±50) fills the first, and then moves 10 from the third to the second. Filling the second would have needed no transfer.
- The units moved are the fewest possible, but the number of transfers may not be. If two holdings give 5 and 3, and two others need 3 and 5, the plan has three transfers where two would do.
- Each small transfer that stays is needed, given the others that stay. But keeping different ones might take fewer trips.
- A function of yours that calls `plan` can say `claim never panics`. But a program that says `must not panic` can't be released, since that line needs each of the package's helpers to be proved by itself.
- The proofs assume that memory doesn't run out, and say nothing about time.

## What's checked at run time
As your code builds each `Holding`, it checks that units, weights and limits aren't negative, and that basis points are from 0 to 10,000. As it calls `plan`, it checks that the smallest transfer isn't negative.

## What's only tested
- Tests check the wording of each failure, the demo and the examples above.
- slow/release.sh tests that a program that uses the package can be released. It tries that from scratch, with the examples above and with a program that has claims of its own. It takes a few minutes, so run it by hand after a change to the code or the proofs.
- test/million.stet makes and times plans for a million holdings, with and without limits and a smallest transfer.

As a check on the claims themselves, plans for up to 24 holdings have to match the model in tests/model.tests, which hands out and moves one unit at a time, ties included. For up to four holdings, they also have to be the best of every arrangement. Each is then compared again with several smallest transfers. Other drawn plans are compared with themselves as the smallest transfer rises.
