// A program that uses the package, to spread stock over four warehouses.
import steering { Holding }

const names: List<Text> = ["North", "South", "East", "West"]

fn print_plan(holdings: [Holding], amount: Int) {
  Console.print(if amount < 0 { "Shipping {-amount}:" } else { "Receiving {amount}:" })
  plan = steering.plan(holdings, amount) catch problem {
    Console.print("  refused, as {problem}")
    return
  }

  for i, change in plan.adjustments {
    if change > 0 { Console.print("  add {change} to {names[i]}") }
    if change < 0 { Console.print("  take {-change} from {names[i]}") }
  }

  for transfer in plan.transfers {
    Console.print("  move {transfer.units} from {names[transfer.from]} to {names[transfer.to]}")
  }

  for i, outcome in plan.outcomes {
    warning = if outcome.is_within_band() { "" } else { ", outside its band" }
    Console.print("  {names[i]} ends with {outcome.units} (drift {outcome.drift}{warning})")
  }
}

fn main() {
  // Each may be off by 5% of all the stock. West is closed for a stock count.
  stock = [
    Holding { units: 520, weight: 40, tolerance: :of_total(500) },
    Holding { units: 180, weight: 30, tolerance: :of_total(500) },
    Holding { units: 200, weight: 20, tolerance: :of_total(500) },
    Holding { units: 100, weight: 10, tolerance: :of_total(500), is_locked: true },
  ]

  for amount in [200, -40, -950] { print_plan(stock, amount) }
}
