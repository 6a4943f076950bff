// What the solver's table holds, and why no selection beats it.
part of knapsack

// The fewest bytes that reach `target` by taking this item after the groups that `row` is for.
spec fn bytes_with<T: Item>(row: [Int], item: T, target: Int) -> Int? {
  needed = max(target - item.score(), 0)
  if needed < row.size { row[needed] + item.bytes() } else { none }
}

spec fn is_least<T: Item>(row: [Int], group: [T], target: Int, bytes: Int) -> Bool {
  (any item in group { bytes_with(row, item, target) == bytes }) and every item in group {
    if bytes_with(row, item, target) is some(other) { bytes <= other }
  }
}

spec fn follows<T: Item>(row: [Int], group: [T], next: [Int]) -> Bool {
  (every target, bytes in next { is_least(row, group, target, bytes) })
    and every item in group { bytes_with(row, item, next.size) is none }
}

spec fn is_table<T: Item>(groups: [List<T>], rows: [List<Int>]) -> Bool {
  rows.size == groups.size + 1
    and rows[0] == [0]
    and every n in 0..groups.size { follows(rows[n], groups[n], rows[n + 1]) }
}

// The row reaches this score, and needs no more than these bytes for it or for any lower one.
spec fn is_floor(row: [Int], score: Int, bytes: Int) -> Bool {
  0 <= score < row.size and every target in 0..=score { row[target] <= bytes }
}

proof fn one_more_item<T: Item + Equal>(
  row: [Int],
  group: [T],
  next: [Int],
  item: T,
  score: Int,
  bytes: Int,
) {
  require follows(row, group, next), group.has(item), is_floor(row, score, bytes)
  claim is_floor(next, score + item.score(), bytes + item.bytes())
}

proof fn none_is_lighter<T: Item + Equal>(
  groups: [List<T>],
  rows: [List<Int>],
  other: [T],
  n: Int,
) {
  require is_table(groups, rows), is_selection(groups, other), 0 <= n <= groups.size
  claim is_floor(rows[n], score_of(other[..n]), bytes_of(other[..n]))

  if n > 0 {
    none_is_lighter(groups, rows, other, n - 1)
    earlier = other[..n - 1]
    one_more_item(
      rows[n - 1],
      groups[n - 1],
      rows[n],
      other[n - 1],
      score_of(earlier),
      bytes_of(earlier),
    )
  }
}
