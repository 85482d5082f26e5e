fn slot(whole: Units, slivers: Units = 0, least: Units = 0, most: Units = 100) -> Slot {
  Slot { least, most, target: Target { whole, slivers } }
}

test "slots end equally far from their targets" {
  expect share_out([slot(10), slot(20), slot(30)], 45) == [5, 15, 25]
  expect share_out([slot(10), slot(20), slot(30)], 66) == [12, 22, 32]
}

test "the others make up for a slot that's at its least or its most" {
  expect share_out([slot(10, least: 20), slot(20), slot(30, most: 5)], 48) == [20, 23, 5]
}

test "an odd unit goes to the larger fraction, and then to the earlier slot" {
  expect share_out([slot(3, 1), slot(3, 2), slot(3, 2)], 10) == [3, 4, 3]
}

test "not having enough settles a tie, but doesn't outweigh one sliver" {
  slivers = each(1, Int.max_value())
  lacking = Slot { ..slot(3, slivers), enough: 4 }
  expect share_out([slot(3, slivers), lacking], 7) == [3, 4]
  expect share_out([Slot { ..slot(3, slivers - 1), enough: 4 }, slot(3, slivers)], 7) == [3, 4]
}

test "no slots share out nothing" { expect share_out([], 0).is_empty() }

test "the largest numbers don't overflow" {
  most = Int.max_value()
  slots = [slot(most, most: most), slot(0, most: most), slot(most, most: most)]
  expect share_out(slots, most) == [most / 2 + 1, 0, most / 2]
  expect share_out([slot(most, most: 0), slot(0, most: most)], most) == [0, most]
}

type Small = Int where 0 <= it <= 12
data SmallSlot { whole: Small, tenths: Int where 0 <= it <= 9, least: Small, room: Small }

test "slots are filled as if one unit at a time" (drawn: List<SmallSlot>, extra: u8) {
  slots = drawn.map(it => slot(it.whole, it.tenths, it.least, it.least + it.room))
  var expected: List<Units> = slots.map(slot => slot.least)
  for _ in 0..extra {
    open = List.filled_by(slots.size, i => i).filter(i => expected[i] < slots[i].most)
    neediest = open.min_by(i => (expected[i] - drawn[i].whole) * 10 - drawn[i].tenths) else break
    expected[neediest] += 1
  }

  expect share_out(slots, expected.sum()) == expected
}
