# steering
A Stet package that keeps stock in warehouses, data on disks or anything else near its target mix. It directs each addition to the most underweight holdings, and takes each withdrawal from the most overweight. It proposes transfers only if a holding is then still outside its tolerance band, and moves as few units as it can.

Add it with `stet add PATH_TO_THIS_FOLDER local/steering`. Your first release proves some of the package's claims again, which takes about a minute.

```stet
import local/steering { Holding }

fn main() {
  disks = [
    Holding { units: 700, weight: 2, tolerance: :of_total(500) },  // 50%, give or take 5%
    Holding { units: 50, weight: 1, tolerance: :of_total(500) },
    Holding { units: 200, weight: 1, tolerance: :of_total(500), is_locked: true },
  ]

  plan = steering.plan(disks, 50)  // A negative amount is a withdrawal.
  Console.print("{plan.adjustments}")  // [0, 50, 0]
  for transfer in plan.transfers {
    // move 150 from 0 to 1
    Console.print("move {transfer.units} from {transfer.from} to {transfer.to}")
  }

  Console.print("{plan.outcomes.map(outcome => outcome.drift)}")  // [50, 0, -50]
  if not plan.is_within_bands() { Console.print("a lock is in the way") }
}
```

A holding may also have a `reserve` to keep and a `capacity` to stay under. These are its limits.

```stet
import local/steering { Holding }

fn main() {
  warehouses = [
    Holding { units: 380, weight: 6, tolerance: :of_target(1000), capacity: 400 },
    Holding { units: 190, weight: 3, tolerance: :of_target(1000), capacity: 500 },
    Holding { units: 60, weight: 1, tolerance: :of_target(1000), reserve: 80, capacity: 200 },
  ]

  // By weight alone, the first would end with 600. The others share what it can't take.
  plan = steering.plan(warehouses, 370)
  Console.print("{plan.adjustments}")  // [20, 260, 90]
  Console.print("{plan.is_within_limits()}")  // true

  _ = steering.plan(warehouses, 500) catch problem {
    Console.print("{problem}")  // the unlocked holdings only have room for 470 more
  }
}
```

To save trips, give a `smallest_transfer`. The plan leaves out smaller ones, and says what they would have moved.

```stet
import local/steering { Holding }

fn main() {
  shops = [
    Holding { units: 130, weight: 1, tolerance: :units(10) },
    Holding { units: 84, weight: 1, tolerance: :units(10) },
    Holding { units: 86, weight: 1, tolerance: :units(10) },
  ]

  // In full, the first would send 11 to the second and 9 to the third.
  plan = steering.plan(shops, 0, smallest_transfer: 10)
  Console.print("{plan.transfers.map(transfer => transfer.units)}")  // [11]
  Console.print("{plan.outcomes.map(outcome => outcome.units)}")  // [119, 95, 86]
  Console.print("{plan.is_within_bands()}")  // false
  Console.print("{plan.units_left_out}")  // 9
}
```

demo/main.stet is a longer example. A plan for a million holdings takes a second or two, and up to a second more with limits.

## What you give it
A holding's target is its weight's share of the total after the addition or withdrawal, unless a limit is in the way. Units, weights and limits are whole numbers from 0 up. A negative one panics as the `Holding` is built, so check a number from outside with `steering.Units.of(n)`, or `steering.BasisPoints.of(n)` for a tolerance's basis points (0 to 10,000).

| Tolerance | The band around a target of 200, in a total of 1,000 |
|-|-|
| `:units(7)` | 193 to 207 |
| `:of_total(500)`, or 5% of the total | 150 to 250 |
| `:of_target(500)`, or 5% of the target | 190 to 210 |

Units can't be split, so a holding that's less than one unit from its target is always within its band.

A locked holding never changes, but counts toward the total. That can put the bands out of reach. The plan then leaves as few units outside them as it can, and `is_within_bands()` is false. To have the others share their units as if a holding didn't exist, leave it out of the list.

A weight of 0 means that the holding is being retired. An addition goes to the unlocked holdings in these stages, each only once those before it can take no more:
1. all of them, up to their reserves
2. those with a weight, up to the top of their bands
3. those with no weight, up to the top of theirs
4. those with a weight, up to their capacities
5. those with no weight, up to theirs

Transfers also take a holding with no weight past its reserve only once every unlocked holding with a weight has reached the top of its band, though the ones that get them there may be left out for being too small. With a tolerance of `:units(0)`, it's given nothing beyond its reserve until they've all reached their capacities.

It gives up units by the same rules as any other holding, so it isn't always emptied. It may keep what its band allows, and it may keep more: a smallest transfer can leave all its units where they are, and a lock on another holding can leave it far over its band. To have it emptied, as far as the others have room, give it a capacity of 0. It has to be unlocked for that, with no reserve.

## Limits
By default the reserve is 0, and there's no capacity. A holding may start outside its limits, as a new, empty warehouse does.

Each target is the holding's weight times one common rate, raised to its reserve or cut to its capacity. The rate makes the targets add up to the total, and locked holdings count like any other. If the reserves exceed the total, each target is the reserve. If no rate is high enough, it's the capacity, or the reserve for a holding with no weight. Each band is measured from its target, and both ends are then brought within the limits.

Limits come before bands. An addition first brings holdings up to their reserves, and a withdrawal first brings them down to their capacities. A transfer may take one holding out of its band to meet another's limit. If a lock or the total keeps a holding outside its limits, you still get a plan, and `is_within_limits()` is false.

## The smallest transfer
It's a whole number from 0 up, and 0 by default. The *full plan*, which is the one that you'd get without it, is worked out first. Transfers of fewer units are then left out, which may leave a holding outside its band. The rest keep their units and their order, and adjustments are made however small they are. The outcomes and the verdicts describe where the holdings really end.

A small transfer only stays if a limit needs it: without it, its taker would end under its reserve, or its giver over its capacity. It then stays whole.

Where a limit needs only some of the small transfers, they're taken one at a time:
- Those to a holding with no weight come before the others.
- Within each of those two groups, the smaller comes first.
- Of two of the same size, the earlier comes first.

Each is left out unless its taker would then end under its reserve, or its giver over its capacity, counting all the transfers that haven't been left out so far. This needn't give the fewest trips possible. But raising the smallest transfer never adds a trip, unless the holdings with no weight are then sent fewer units.

## What you get
| Field of the `Plan` | What it holds |
|-|-|
| `adjustments` | What to add to each holding, in the order that you gave them. Make these first. |
| `transfers` | `units` to move `from` one index `to` another, in any order. They go only as far as the bands require, and not all the way to the targets. |
| `outcomes` | Each holding's final `units`, its `band`, its `reserve` and `capacity`, and its `drift`: the whole units that it's over its target, or under if negative. |
| `units_left_out` | What the transfers that were left out would have moved. |

The plan has `is_within_bands()` and `is_within_limits()`, and each outcome has its own `is_within_band()` and `is_within_limits()`.

| `plan` fails with | When |
|-|-|
| `:reserve_above_capacity(index)` | A holding's reserve is above its capacity. It gives the first such holding. |
| `:no_weight` | There are no holdings, or every weight is 0, even if the request is to withdraw everything. |
| `:all_locked` | There's something to add, and every holding is locked. |
| `:not_enough(available)` | The withdrawal is more than the unlocked holdings have above their reserves. |
| `:no_room(room)` | The addition is more than the unlocked holdings have free below their capacities. |
| `:too_large` | The weights, or the units before or after the change, add up to more than an Int holds. |

A holding that's already past the limit counts as 0 toward `available` or `room`.

If several apply, `:reserve_above_capacity` comes first, then `:no_weight`, then `:too_large` for the holdings as they are, then `:not_enough` or `:all_locked`, then `:too_large` for the new total, and last `:no_room`.

## What's proved
These hold for every call of `plan`, with any number of holdings and any amounts. They hold with any smallest transfer too, except under "When no transfer is left out".

**Failures**
- It returns a plan unless one of the six cases above applies, and then fails with the first that does. It never panics or runs forever.
- After `:not_enough(available)`, a withdrawal of up to that many from the same holdings succeeds, and any larger one fails. The same goes for an addition after `:no_room(room)`.

**Targets and limits**
- The targets are exactly those described above. They lie within the limits, and add up to the total whenever a rate allows it. With no limits, each is its weight's share of the total.
- No adjustment or transfer takes a holding above its capacity or below its reserve, or further outside them.
- No plan that leaves the locked holdings alone could leave fewer units outside the limits.

**Units and locks**
- The adjustments add up to exactly the amount. An addition takes from no holding, and a withdrawal adds to none.
- The transfers lead exactly to the outcomes, and no holding both sends and receives.
- No holding goes negative at any point, and a locked one is never adjusted or part of a transfer.

**Who is served first**
- An addition is shared as if one unit at a time went to the most underweight unlocked holding, in the first of the five stages above that can take it.
- A withdrawal is shared as if one unit at a time came from the most overweight unlocked holding that has more than its reserve. Those over their capacities are first. None is taken below its band while another unlocked holding is above the bottom of its own.
- In a tie, an addition goes to a holding that's under its band, and a withdrawal comes from one that's over. If that doesn't settle it, the earlier holding ends with the odd unit.
- An addition never passes over an unlocked holding that's under its target for one that's less underweight, except to meet a reserve. A withdrawal never passes over one that's over its target for one that's less overweight, except to meet a capacity.
- If nothing is locked and the targets add up to the total, no adjustment takes a holding a whole unit past its target.

**Transfers**
- If the adjustments leave everything within its band, there are no transfers.
- The transfers only take a holding out of its band, or further outside it, to meet a limit. If they take one under its band, every unit moved goes toward a reserve. If they take one over, every unit moved was over a capacity.
- If there are any, there are fewer transfers than holdings that they change.
- Holdings that give are paired with those that take in the order of the list.

**When no transfer is left out**
- If nothing is locked and the targets add up to the total, every holding ends within its band.
- The transfers are the best that could follow the adjustments. They leave the fewest units outside the limits, then the fewest outside the bands, and then move the fewest.
- Settling a tie in the adjustments another way wouldn't allow better transfers. Nor would giving more of an addition to the holdings with no weight, and less to the others.
- Among equally good transfers, the plan's take from the most overweight holdings and give to the most underweight. A holding with no weight is last once it has its reserve. In a tie, the earlier holding ends with the odd unit.

**The smallest transfer**
- It changes no failure, adjustment, target or band. With 0 or 1, nothing is left out.
- Every transfer is one of the full plan's, in the same order, and all those of at least that size are there.
- The units moved and `units_left_out` add up to what the full plan moves.
- A smaller transfer only stays if, without it, its taker would end under its reserve or its giver over its capacity.
- Those that stay are exactly the ones that the rule above keeps, taking them one at a time.
- Raising it never adds a trip, unless the holdings with no weight are then sent fewer units.

**Holdings with no weight**
- The adjustments only take one beyond its reserve if they leave every unlocked holding with a weight at or above the top of its band. The same goes for the transfers, when none is left out.
- If its tolerance is `:units(0)`, those holdings must also be at or above their capacities, whatever the smallest transfer is. So it gets nothing beyond its reserve if one of them has no capacity set.

**The report**
- `is_within_bands()` is true exactly when every holding ends within its limits, and either within its tolerance or less than a unit from its target.
- An outcome's `is_within_limits()` is true exactly when its holding ends within its limits, and the plan's when they all do.
- Each outcome's band and drift are the ones that the weights, tolerances and limits give.

## Where the proofs stop
- The transfers move the fewest units for adjustments that are made in the order above. Adjustments in another order might leave fewer to move (see NOTES.md).
- The units moved are the fewest possible, but the number of transfers may not be. If two holdings give 5 and 3, and two others need 3 and 5, the plan has three transfers where two would do.
- Each small transfer that stays is needed, given the others that stay. But keeping different ones might take fewer trips.
- A function of yours that calls `plan` can say `claim never panics`. But a program that says `must not panic` can't be released, since that line needs each of the package's helpers to be proved by itself.
- The proofs assume that memory doesn't run out, and say nothing about time.

## What's checked at run time
That units, weights and limits aren't negative, and that basis points are from 0 to 10,000, is checked as your code builds each `Holding`. That the smallest transfer isn't negative is checked as you call `plan`.

## What's only tested
- The wording of each failure, the demo and the examples above.
- That a program that uses the package can be released, which slow/release.sh tries from scratch with the examples above and with a program that has claims of its own. It takes a few minutes, so run it by hand after a change to the code or the proofs.
- That a million holdings can be planned for, with and without limits and a smallest transfer, which test/million.stet runs and times.

As a check on the claims themselves, plans for up to 24 holdings have to match a model that hands out and moves one unit at a time, ties included. For up to four holdings, they also have to be the best of every arrangement. Each is then compared again with several smallest transfers. Other drawn plans are compared with themselves as the smallest transfer rises.
