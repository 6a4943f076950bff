// An exact solver for the multiple-choice knapsack problem: take one item from each group, so that
// the total score is as high as it can be and the total bytes fit.
//
// It works by score and not by size, so sizes are never rounded, and a large limit costs no more
// than a small one. It takes about (all the items) x (the highest total score) / 2 steps.

part proofs/knapsack

pub trait Item {
  score(self) -> Size
  bytes(self) -> Int
}

pub spec fn is_selection<T: Item + Equal>(groups: [List<T>], chosen: [T]) -> Bool {
  chosen.size == groups.size and every i in 0..groups.size { groups[i].has(chosen[i]) }
}

pub spec fn score_of<T: Item>(chosen: [T]) -> Int { chosen.sum(item => item.score()) }
pub spec fn bytes_of<T: Item>(chosen: [T]) -> Int { chosen.sum(item => item.bytes()) }

// Returns none if no selection fits. Of those with the highest score, it returns a smallest.
pub fn best<T: Item + Copy + Equal + Owned>(groups: [List<T>], room: Int) -> List<T>? {
  claim if result is some(chosen) { is_selection(groups, chosen) and bytes_of(chosen) <= room }
  claim every other: List<T> {
    if is_selection(groups, other) and bytes_of(other) <= room {
      result is some(chosen)
        and score_of(other) <= score_of(chosen)
        and (score_of(other) < score_of(chosen) or bytes_of(chosen) <= bytes_of(other))
    }
  }

  // rows[n][score] is the fewest bytes with which the first n groups reach at least that score.
  var rows: List<List<Int>> = [[0]]
  for n, group in groups {
    invariant is_table(groups[..n], rows)

    rows.push(next_row(rows[n], group))
  }

  prove every other: List<T> {
    if is_selection(groups, other) {
      is_floor(rows[groups.size], score_of(other), bytes_of(other))
    }
  } by {
    none_is_lighter(groups, rows, other, groups.size)
  }

  top_score = try rows[groups.size].find_last_where(bytes => bytes <= room)

  // No higher score in the row fits, so no selection that fits can reach one.
  prove every score in top_score + 1..rows[groups.size].size { rows[groups.size][score] > room }
  prove every other: List<T> {
    if is_selection(groups, other) and bytes_of(other) <= room { score_of(other) <= top_score }
  } by {
    prove rows[groups.size][score_of(other)] <= room
  }

  trace_back(groups, rows, top_score)
}

// The row ends at the highest score that can be reached.
fn next_row<T: Item>(row: [Int], group: [T]) -> List<Int> {
  claim follows(row, group, result)

  var next = List<Int>()
  while lightest(row, group, next.size) is some(step) {
    // Each place that's filled has the fewest bytes for its score.
    invariant every target, bytes in next { is_least(row, group, target, bytes) }

    next.push(step.bytes)
  }

  next
}

// Which item of a group to take, and the total bytes once it's taken.
data Step { at: Size, bytes: Int }

// Finds the way to reach the score `target` in the fewest bytes, if there's any.
fn lightest<T: Item>(row: [Int], group: [T], target: Size) -> Step? {
  claim if result is some(step) {
    step.at < group.size
      and bytes_with(row, group[step.at], target) == step.bytes
      and is_least(row, group, target, step.bytes)
  } else {
    every item in group { bytes_with(row, item, target) is none }
  }

  var found: Step? = none
  for at, item in group {
    earlier_bytes = row.get(still_needed(target, item)) else continue
    bytes = earlier_bytes + item.bytes()
    if found is some(step) and step.bytes <= bytes { continue }
    found = Step { at, bytes }
  }

  found
}

fn still_needed<T: Item>(target: Size, item: T) -> Size { max(target - item.score(), 0) }

fn trace_back<T: Item + Copy + Equal + Owned>(
  groups: [List<T>],
  rows: [List<Int>],
  top_score: Size,
) -> List<T> {
  proved require is_table(groups, rows) and top_score < rows[groups.size].size
  claim is_selection(groups, result)
  claim score_of(result) >= top_score and bytes_of(result) == rows[groups.size][top_score]

  var chosen = List<T>(), target: Size = top_score
  for n, group in reverse groups {
    invariant target < rows[n].size and score_of(chosen) + target >= top_score
    invariant bytes_of(chosen) + rows[n][target] == rows[groups.size][top_score]

    step = lightest(rows[n], group, target) else panic("each score in a row can be reached")
    item = group[step.at]
    prove rows[n + 1][target] == step.bytes

    chosen.insert(0, item)
    target = still_needed(target, item)
  }

  chosen
}
