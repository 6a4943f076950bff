data Thing { points: u8, weight: u8 }

Thing is Item {
  fn score(self) -> Size { @points }
  fn bytes(self) -> Int { @weight }
}

fn things(pairs: [(u8, u8)]) -> List<Thing> {
  pairs.map(((points, weight)) => Thing { points, weight })
}

test "it passes over the best score per byte when two others fill the room better" {
  groups = [things([(0, 0), (70, 60)]), things([(0, 0), (50, 50)]), things([(0, 0), (50, 50)])]
  expect best(groups, 100) == things([(0, 0), (50, 50), (50, 50)])
  expect best(groups, 99) == things([(70, 60), (0, 0), (0, 0)])
}

test "there's no answer if a group is empty or the smallest items are too large" {
  expect best([things([(1, 1)]), things([])], 100) is none
  expect best([things([(1, 5), (2, 9)])], 4) is none
  expect best(List<List<Thing>>(), 0) == things([]) and best(List<List<Thing>>(), -1) is none
}

// Returns the total score and bytes of every selection.
fn all_totals(groups: [List<Thing>]) -> List<(Int, Int)> {
  var totals: List<(Int, Int)> = [(0, 0)]
  for group in groups {
    totals =
      totals.flat_map(((score, bytes)) => group.map(it => (score + it.points, bytes + it.weight)))
  }

  totals
}

type Group = List<Thing> where 1 <= it.size <= 4
type Groups = List<Group> where it.size <= 5
type Room = Int where 0 <= it <= 1000

test "it agrees with trying every selection" (drawn: Groups, room: Room) {
  groups = drawn.map(group => group[..].map(it => it))
  fitting = all_totals(groups).filter(((_, bytes)) => bytes <= room)
  totals = best(groups, room)
    .map(chosen => (chosen.sum(it => Int(it.points)), chosen.sum(it => Int(it.weight))))
  expect totals == fitting.max_by(((score, bytes)) => (score, -bytes)).map(it => it)
}
