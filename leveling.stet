// Shares out a total so that holdings are as evenly off their targets as their slots allow.
//
// The answer is what you'd get by starting each holding at its least, and handing out one unit at a
// time to whichever is the most underweight. It's found by searching for the level that they all
// rise to, so the time doesn't grow with the number of units.

import ./targets { Target, Units }

// What one holding may end with in this sharing. Its least and its most are chosen by the caller
// for each step, and needn't be the holding's reserve and capacity.
pub data Slot {
  least: Units,
  most: Units,
  target: Target,
  // This only settles ties. Of two slots that are equally underweight, one that has fewer units
  // than this is served first. With 0, it always has enough.
  enough: Units = 0,
} where least <= most

// Returns the units for each slot. Of two that are equally underweight, a unit goes to one that
// doesn't yet have enough, and then to the earlier.
pub fn share_out(slots: [Slot], total: Units) -> List<Units> {
  proved require slots.sum(slot => slot.least) <= total <= slots.sum(slot => slot.most)
  claim result.size == slots.size and result.sum() == total
  claim every i in 0..slots.size { slots[i].least <= result[i] <= slots[i].most }
  claim every i in 0..slots.size {
    every j in 0..slots.size {
      if result[i] > slots[i].least and result[j] < slots[j].most {
        wins_tie = (result[i] - 1 >= slots[i].enough, i) < (result[j] >= slots[j].enough, j)
        is_ahead(result[i] - 1, slots[i].target, result[j], slots[j].target, wins_tie)
      }
    }
  }

  // Whole units settle all but the last unit of each slot.
  columns =
    slots.map(slot => Column { least: slot.least, most: slot.most, mark: u64(slot.target.whole) })
  level = find_level(columns, total)
  settled = columns.map(column => column.at(level))

  // Those last units go to the targets with the most slivers. Not having enough counts for half a
  // sliver, so it only settles a tie.
  spare = total - settled.sum()
  last_units = List.filled_by(slots.size, i => Column {
    least: 0,
    most: columns[i].at(level + 1) - settled[i],
    mark: 2 * u64(slots[i].target.slivers) + (if settled[i] < slots[i].enough { 1 } else { 0 }),
  })

  extras = fill(last_units, spare)
  List.filled_by(slots.size, i => settled[i] + extras[i])
}

// Whether `units` is further under `target` than `other_units` is under `other`, or wins the tie.
pub spec fn is_ahead(
  units: Int,
  target: Target,
  other_units: Int,
  other: Target,
  wins_tie: Bool,
) -> Bool {
  if units - target.whole != other_units - other.whole {
    units - target.whole < other_units - other.whole
  } else if target.slivers != other.slivers {
    target.slivers > other.slivers
  } else {
    wins_tie
  }
}

// At level 0 a column stands at its mark, and it follows the level between its least and its most.
data Column { least: Units, most: Units, mark: u64 } where least <= most

// Wide enough to take any column from its least to its most.
type Level = i128 where -(1 << 64) <= it <= 1 << 63

fn Column.at(self, level: Level) -> Units { Int((level + @mark).clamp(@least, @most)) }

// Returns a level at which the columns hold no more than the total, and above which they hold no
// less.
fn find_level(columns: [Column], total: Units) -> Level {
  proved require columns.sum(column => column.least) <= total <= columns.sum(column => column.most)
  claim result < 1 << 63
  claim columns.sum(column => column.at(result)) <= total
  claim columns.sum(column => column.at(result + 1)) >= total

  var low: Level = 0, high: Level = 1
  for at, column in columns {
    invariant every done in columns[..at] { low + done.mark <= done.least }
    invariant every done in columns[..at] { high + done.mark >= done.most }

    low = min(low, i128(column.least) - column.mark)
    high = max(high, i128(column.most) - column.mark)
  }

  while high - low > 1 {
    // The total always lies between what the columns hold at the two ends.
    invariant columns.sum(column => column.at(low)) <= total
    invariant columns.sum(column => column.at(high)) >= total

    middle = low + (high - low) / 2
    if columns.sum(column => i128(column.at(middle))) <= total {
      low = middle
    } else {
      high = middle
    }
  }

  low
}

// Fills the columns to one level, and gives what's left to the earliest that can rise one more.
fn fill(columns: [Column], total: Units) -> List<Units> {
  proved require columns.sum(column => column.least) <= total <= columns.sum(column => column.most)
  claim result.size == columns.size and result.sum() == total
  claim every i in 0..columns.size { columns[i].least <= result[i] <= columns[i].most }
  claim every i in 0..columns.size {
    every j in 0..columns.size {
      if result[i] > columns[i].least and result[j] < columns[j].most {
        gap = (result[j] - columns[j].mark) - (result[i] - 1 - columns[i].mark)
        gap > 0 or (gap == 0 and i < j)
      }
    }
  }

  level = find_level(columns, total)
  var spare = total - columns.sum(column => column.at(level)), heights = List<Units>()
  for at, column in columns {
    invariant heights.size == at and spare >= 0
    invariant heights.sum() + spare + columns[at..].sum(rest => rest.at(level)) == total
    invariant spare <= columns[at..].sum(rest => rest.at(level + 1) - rest.at(level))
    invariant every i in 0..at {
      columns[i].at(level) <= heights[i] <= columns[i].at(level + 1)
    }

    // Once a column has been left short, nothing is left for the later ones.
    invariant every j in 0..at {
      if heights[j] < columns[j].at(level + 1) {
        spare == 0 and every i in j + 1..at { heights[i] == columns[i].at(level) }
      }
    }

    extra = min(spare, column.at(level + 1) - column.at(level))
    heights.push(column.at(level) + extra)
    spare -= extra
  }

  heights
}
