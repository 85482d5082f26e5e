// A holding with no weight is being retired, so it's the last resort for new units.

import ./leveling { Slot, is_ahead, share_out }
import ./positions { Position }
import ./targets { Units }

// Shares out the total as share_out does, except that a holding with no weight only gains a unit
// beyond its reserve once every holding with a weight is at its slot's most.
pub fn share_out_sparing(positions: [Position], slots: [Slot], total: Units) -> List<Units> {
  require positions.size == slots.size
  proved require slots.sum(slot => slot.least) <= total <= slots.sum(slot => slot.most)
  claim result.size == slots.size and result.sum() == total
  claim every i in 0..slots.size { slots[i].least <= result[i] <= slots[i].most }
  claim every i in 0..slots.size {
    every j in 0..slots.size {
      if result[i] > slots[i].least and result[j] < slots[j].most {
        refills = is_refill(positions[i], result[i] - 1)
        wins_tie = (result[i] - 1 >= slots[i].enough, i) < (result[j] >= slots[j].enough, j)
        if refills == is_refill(positions[j], result[j]) {
          is_ahead(result[i] - 1, slots[i].target, result[j], slots[j].target, wins_tie)
        } else {
          not refills
        }
      }
    }
  }

  sparing = List.filled_by(slots.size, i => Slot {
    ..slots[i],
    most: most_without_refill(positions[i], slots[i]),
  })

  if sparing.sum(slot => i128(slot.most)) >= total { return share_out(sparing, total) }
  share_out(List.filled_by(slots.size, i => Slot { ..slots[i], least: sparing[i].most }), total)
}

fn most_without_refill(position: Position, slot: Slot) -> Units {
  if position.has_weight { return slot.most }
  max(position.units, position.limits.reserve).clamp(slot.least, slot.most)
}

// Whether one more than these units would be a gain for a holding with no weight, beyond its
// reserve.
pub spec fn is_refill(position: Position, units: Int) -> Bool {
  not position.has_weight and units >= max(position.units, position.limits.reserve)
}
