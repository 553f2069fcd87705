import random
import ./bounds { Range }

test "an empty forest finds nothing odd" {
  expect Forest(2, 3, 4).displacement([5.0, 5.0]) == [0.0, 0.0]
}

test "a point that's always cut off first displaces the whole sample" {
  var forest = Forest(2, 2, 4)
  for _ in 0..each(1, 3, 9) { forest.learn([1.0, 1.0], [0.2, 0.7]) }
  expect forest.displacement([4.0, 2.0]) == [0.75, 0.25]
}

test "a point is forgotten once it leaves the sample" {
  var forest = Forest(1, 2, 3)
  forest.learn([9.0], [0.2, 0.7])
  for _ in 0..2 { forest.learn([0.0], [0.2, 0.7]) }
  expect forest.displacement([9.0]) == [1.0 / 3.0]
  forest.learn([0.0], [0.2, 0.7])
  expect forest.displacement([9.0]) == [1.0]
}

type Level = u8 where it < 4

test "every tree spans just the latest points" (size: Level, arrivals: List<(Level, [Draw; 2])>) {
  capacity = Int(size) + 1
  var forest = Forest(1, 2, capacity), seen = List<F64>()
  for (level, draws) in arrivals {
    forest.learn([F64(level)], draws)
    seen.push(F64(level))

    latest = seen.last_items(capacity)
    expect forest.sample.map(point => F64(point[0])) == latest and forest.trees.size == 2
    for root in forest.trees {
      expect root.count == latest.size
      expect latest.min() == root.box[0].low and latest.max() == root.box[0].high
    }
  }
}

test "a forest scores as the mean of separate trees, each with its own draws" {
  // The larger sample grows past the size at which edits stop recursing.
  capacity = each(1, 7, 320)
  var rng = random.new(1), forest = Forest(2, 3, capacity)
  has_duplicates = each(false, true)
  points: List<Point> = List.filled_by(2 * capacity + 5, _ => {
    [
      if has_duplicates { F64(rng.below(1 + capacity / 4)) } else { rng.normal() },
      F64(rng.below(4)),
    ]
  })

  var roots = List.filled(3, tree.leaf(points[0]))
  forest.learn(points[0], [0.0; 3])
  for at in 1..points.size {
    var totals = [0.0; 2], whole = 0.0
    for root in roots { whole += root.add_displacement(points[at], edit totals) }
    most = F64(3 * min(at, capacity))
    var means = totals.map(total => total / most)
    round_parts(edit means, whole / most)
    expect forest.displacement(points[at]) == means and means.sum() == whole / most

    draws: List<Draw> = List.filled_by(3, _ => rng.float())
    forest.learn(points[at], draws)
    for i in 0..3 {
      roots[i].insert(points[at], draws[i])
      if at >= capacity { roots[i].remove(points[at - capacity]) }
    }
  }
}
