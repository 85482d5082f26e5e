# steering
A Stet package that keeps stock in warehouses, data on disks or anything else near its target mix. It directs each addition to the most underweight holdings, and takes each withdrawal from the most overweight. It proposes transfers only if a holding is then still outside its tolerance band, and moves as few units as it can.

Add it with `stet add PATH_TO_THIS_FOLDER local/steering`.

```stet
import local/steering { Holding }

fn main() {
  disks = [
    Holding { units: 700, weight: 2, tolerance: :of_total(500) },  // 50%, give or take 5%
    Holding { units: 50, weight: 1, tolerance: :of_total(500) },
    Holding { units: 200, weight: 1, tolerance: :of_total(500), is_locked: true },
  ]

  plan = steering.plan(disks, 50)  // A negative amount is a withdrawal.
  Console.print("{plan.adjustments}")  // [0, 50, 0]
  for transfer in plan.transfers {
    // move 150 from 0 to 1
    Console.print("move {transfer.units} from {transfer.from} to {transfer.to}")
  }

  Console.print("{plan.outcomes.map(outcome => outcome.drift)}")  // [50, 0, -50]
  if not plan.is_within_bands() { Console.print("a lock is in the way") }
}
```

demo/main.stet is a longer example. A plan for a million holdings takes about a second.

## What you give it
A holding's target is its weight's share of the total after the addition or withdrawal. Units and weights are whole numbers from 0 up. A negative one panics as the `Holding` is built, so check a number from outside with `steering.Units.of(n)`, or `steering.BasisPoints.of(n)` for a tolerance's basis points (0 to 10,000).

| Tolerance | The band around a target of 200, in a total of 1,000 |
|-|-|
| `:units(7)` | 193 to 207 |
| `:of_total(500)`, or 5% of the total | 150 to 250 |
| `:of_target(500)`, or 5% of the target | 190 to 210 |

Units can't be split, so a holding that's less than one unit from its target is always within its band.

A locked holding never changes, but counts toward the total. That can put the bands out of reach. The plan then leaves as few units outside them as it can, and `is_within_bands()` is false. To have the others share their units as if a holding didn't exist, leave it out of the list.

A weight of 0 means that the holding is being retired. An addition goes to the unlocked holdings in these stages, each only once those before it can take no more:
1. those with a weight, up to the top of their bands
2. those with no weight, up to the top of theirs
3. those with a weight, past their bands
4. those with no weight, past their bands

Transfers also give to a holding with no weight only once every unlocked holding with a weight has reached the top of its band. With a tolerance of `:units(0)`, it's given nothing while any unlocked holding has a weight. It gives up units by the same rules as any other holding, so it may keep what its band allows.

## What you get
| Field of the `Plan` | What it holds |
|-|-|
| `adjustments` | What to add to each holding, in the order that you gave them. Make these first. |
| `transfers` | `units` to move `from` one index `to` another, in any order. They go only as far as the bands require, and not all the way to the targets. |
| `outcomes` | Each holding's final `units`, its `band`, and its `drift`: the whole units that it's over its target, or under if negative. |

| `plan` fails with | When |
|-|-|
| `:no_weight` | There are no holdings, or every weight is 0, even if the request is to withdraw everything. |
| `:all_locked` | There's something to add, and every holding is locked. |
| `:not_enough(available)` | The withdrawal is more than the unlocked holdings have. |
| `:too_large` | The weights, or the units before or after the change, add up to more than an Int holds. |

If several apply, `:no_weight` comes first, then `:too_large` for the holdings as they are, then `:not_enough` or `:all_locked`.

## What's proved
These hold for every call of `plan`, with any number of holdings and any amounts.

**Failures**
- It returns a plan unless one of the four cases above applies, and then fails with the first that does. It never panics or runs forever.
- After `:not_enough(available)`, a withdrawal of up to that many from the same holdings succeeds, and any larger one fails.

**Units and locks**
- The adjustments add up to exactly the amount. An addition takes from no holding, and a withdrawal adds to none.
- The transfers lead exactly to the outcomes, and no holding both sends and receives.
- No holding goes negative at any point, and a locked one is never adjusted or part of a transfer.

**Who is served first**
- An addition is shared as if one unit at a time went to the most underweight unlocked holding, in the first of the four stages above that can take it.
- A withdrawal is shared as if one unit at a time came from the most overweight unlocked holding that has any. One that's at or below the bottom of its band is passed over until they all are.
- In a tie, an addition goes to a holding that's under its band, and a withdrawal comes from one that's over. If that doesn't settle it, the earlier holding ends with the odd unit.
- Whatever the bands are, an addition never leaves an unlocked holding under its target while it gives a unit to one that's less underweight. If nothing is locked, it takes no holding a whole unit past its target. A withdrawal does the reverse.

**Transfers**
- If the adjustments leave everything within its band, there are no transfers.
- If nothing is locked, every holding ends within its band.
- Given the adjustments, no other transfers leave fewer units outside the bands, and none that do as well move fewer units. Nor would any if a tie in the adjustments were settled another way.
- Of all the transfers that are as good on both counts, the plan's take from the most overweight holdings and give to the most underweight, except that they give to those with no weight last. In a tie, the earlier holding ends with the odd unit.
- The transfers take no holding out of its band, or further outside it.
- If there are any, there are fewer transfers than holdings that they change.
- Holdings that give are paired with those that take in the order of the list.

**Holdings with no weight**
- One gets no unit from the adjustments, or from the transfers, if that step leaves an unlocked holding with a weight below the top of its band.
- With a tolerance of `:units(0)`, it gets no unit at all while any unlocked holding has a weight.
- Sparing it costs nothing. If it were given some of what an addition gives the holdings with a weight, no transfers from there would leave fewer units outside the bands, or do as well and move fewer. Nor would transfers that gave it more.

**The report**
- `is_within_bands()` is true exactly when every holding ends within its tolerance, or less than a unit from its target.
- Each outcome's band and drift are the ones that the weights and tolerances give.

## Where the proofs stop
- The transfers are the smallest for adjustments that serve the furthest from target first. Adjustments that broke that order might need fewer (see NOTES.md).
- The units moved are the fewest possible, but the number of transfers may not be. Giving 5 and 3 to holdings that need 3 and 5 takes three, where two would do.
- The proofs assume that memory doesn't run out, and say nothing about time.

## What's checked at run time
That units and weights aren't negative, and that basis points are from 0 to 10,000, is checked as your code builds each `Holding`.

## What's only tested
- The wording of each failure, the demo and the example above.
- That a million holdings can be planned for, which test/million.stet runs and times.

As a check on the claims themselves, plans for up to 24 holdings have to match a model that hands out and moves one unit at a time, ties included. For up to four holdings, they also have to be the best of every arrangement.
