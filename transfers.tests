test "nothing moves if nothing changes" {
  expect between([4, 0, 9], [4, 0, 9]).is_empty()
  expect between([], []).is_empty()
}

test "holdings that shrink are paired in order with those that grow" {
  expect between([0, 9, 5, 0, 7], [6, 5, 5, 5, 0]) == [
    Transfer { from: 1, to: 0, units: 4 },
    Transfer { from: 4, to: 0, units: 2 },
    Transfer { from: 4, to: 3, units: 5 },
  ]
}

test "there are fewer transfers than holdings that change" (drawn: List<u8>) {
  before: List<Units> = drawn.map(units => Int(units))
  after = before.sorted()
  changed = List.filled_by(before.size, i => i).count(i => before[i] != after[i])
  expect between(before, after).size <= max(changed - 1, 0)
}
