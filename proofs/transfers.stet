part of transfers

// Among the first `count` holdings, a transfer's two ends were both unsettled, and it settles one.
proof fn one_is_settled(
  previous: [Units],
  current: [Units],
  after: [Units],
  from: Int,
  to: Int,
  count: Int,
) {
  require previous.size == current.size == after.size, 0 <= count <= after.size
  require 0 <= from < after.size, 0 <= to < after.size
  require previous[from] > after[from], previous[to] < after[to]
  require current[from] == after[from] or current[to] == after[to]
  require every i in 0..after.size { i == from or i == to or current[i] == previous[i] }
  decreases count

  spec unsettled = range_list(0, count).count(i => previous[i] != after[i])
  spec left = range_list(0, count).count(i => current[i] != after[i])
  spec settled = if current[from] == after[from] { from } else { to }

  claim unsettled >= (if from < count { 1 } else { 0 }) + (if to < count { 1 } else { 0 })
  claim left <= unsettled - (if settled < count { 1 } else { 0 })

  if count > 0 {
    one_is_settled(previous, current, after, from, to, count - 1)
  }
}
