// Turns a change in holdings into the transfers that make it.

import ./targets { Units }

// `from` and `to` are indexes into the list of holdings.
pub data Transfer { from: Size, to: Size, units: Units }

// Pairs the holdings that shrink with those that grow, in order. No holding both sends and
// receives, so the transfers can be made in any order without overdrawing one.
pub fn between(before: [Units], after: [Units]) -> List<Transfer> {
  require before.size == after.size
  proved require before.sum() == after.sum()
  claim every transfer in result {
    transfer.units > 0 and transfer.from < before.size and transfer.to < before.size
  }

  claim every i in 0..before.size {
    sent(result, i) == max(before[i] - after[i], 0)
      and received(result, i) == max(after[i] - before[i], 0)
  }

  claim result.sum(transfer => transfer.units) == units_moved(before, after) <= before.sum()
  claim if before == after { result.is_empty() }
  claim are_in_order(result)

  var transfers = List<Transfer>(), current = copy before, from = 0, to = 0
  while from < current.size and to < current.size {
    decreases 2 * before.size - from - to
    invariant current.size == before.size and from >= 0 and to >= 0
    invariant current.sum() == after.sum()
    invariant every i in 0..current.size {
      min(before[i], after[i]) <= current[i] <= max(before[i], after[i])
    }

    invariant every i in 0..current.size {
      if i < from { current[i] <= after[i] }
    }

    invariant every i in 0..current.size {
      if i < to { current[i] >= after[i] }
    }

    invariant every transfer in transfers {
      transfer.units > 0 and transfer.from < before.size and transfer.to < before.size
    }

    invariant every i in 0..current.size {
      sent(transfers, i) == max(before[i] - current[i], 0)
        and received(transfers, i) == max(current[i] - before[i], 0)
    }

    invariant transfers.sum(transfer => transfer.units) == units_moved(before, current)
    invariant if before == after { transfers.is_empty() }

    invariant every transfer in transfers {
      transfer.from <= from and transfer.to <= to and (transfer.from < from or transfer.to < to)
    }

    invariant are_in_order(transfers)

    units = min(current[from] - after[from], after[to] - current[to])
    if units > 0 {
      transfers.push(Transfer { from, to, units })
      spec previous = current
      current[from] -= units
      current[to] += units
      proof sum_differs_at(
        range_list(0, before.size),
        from,
        i => max(before[i] - previous[i], 0),
        i => max(before[i] - current[i], 0),
      )
    }

    if current[from] <= after[from] { from += 1 } else { to += 1 }
  }

  prove current == after
  transfers
}

pub spec fn sent(transfers: [Transfer], holding: Int) -> Int {
  transfers.sum(transfer => if transfer.from == holding { transfer.units } else { 0 })
}

pub spec fn received(transfers: [Transfer], holding: Int) -> Int {
  transfers.sum(transfer => if transfer.to == holding { transfer.units } else { 0 })
}

pub spec fn are_in_order(transfers: [Transfer]) -> Bool {
  every i in 1..transfers.size { precedes(transfers[i - 1], transfers[i]) }
}

// Neither end goes back in the list of holdings, and at least one moves on.
pub spec fn precedes(earlier: Transfer, later: Transfer) -> Bool {
  earlier.from <= later.from
    and earlier.to <= later.to
    and (earlier.from < later.from or earlier.to < later.to)
}

// The units that have to leave a holding, to get from one arrangement to another.
pub spec fn units_moved(before: [Units], after: [Units]) -> Int {
  range_list(0, min(before.size, after.size)).sum(i => max(before[i] - after[i], 0))
}
