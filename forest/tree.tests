import random
import ./bounds { Point }

// With so few values, generated points are often duplicates, or share a coordinate.
type Spot = u8 where it < 9

fn point_at(spot: Spot) -> Point { [F64(spot / 3), F64(spot % 3)] }

fn grow(points: [Point], edit rng: random.Rng) -> Node {
  var tree = leaf(points[0])
  for point in points[1..] { tree.insert(point, rng.float()) }
  tree
}

// Returns the points beneath a node, and checks every count, box and cut against them on the way.
fn audit(node: Node) -> List<Point> {
  var points = List<Point>()
  if node.branch is some(branch) {
    (left, right) = (audit(branch.left), audit(branch.right))
    expect left.all(point => point[branch.cut.axis] <= branch.cut.position)
    expect right.all(point => point[branch.cut.axis] > branch.cut.position)
    points = left + right
  } else {
    points = List.filled(node.count, node.box.map(range => range.low))
  }

  expect node.count == points.size and node.count > 0
  for axis, range in node.box {
    column = points.map(point => point[axis])
    expect column.min() == range.low and column.max() == range.high
  }

  points
}

test "duplicates share a leaf" {
  var tree = leaf([1.0, 0.0])
  tree.insert([1.0, 0.0], 0.5)
  tree.insert([1.0, -0.0], 0.5)
  expect tree.count == 3 and tree.branch is none
}

test "a point is cut off only by a draw that's below its chance" {
  var tree = leaf([0.0])
  tree.insert([2.0], 0.5)
  draw = each(0.5.nextafter(0.0), 0.5)
  tree.insert([4.0], draw)
  expect tree.branch?.right.count == if draw < 0.5 { 1 } else { 2 }
}

test "a box only shrinks when the last copy of a point on its edge is removed" {
  var rng = random.new(1), tree = grow([[0.0], [1.0], [9.0], [9.0]], edit rng)
  tree.remove([9.0])
  expect tree.count == 3 and tree.box == [Range { low: 0.0, high: 9.0 }]
  tree.remove([9.0])
  expect tree.count == 2 and tree.box == [Range { low: 0.0, high: 1.0 }]
}

// A removal's number picks one of the points that the tree holds.
type Step = insert(Spot, Draw) | remove(u8)

// A tree, and the points that it should hold.
data Stage { tree: Node, held: List<Point> }

// Takes the steps, and returns the stage at the start and after each one.
fn replay(
  first: Spot,
  steps: [Step],
  limit: RecursionLimit = max_recursion,
  takes_shortcuts: Bool = false,
) -> List<Stage> {
  var tree = leaf(point_at(first)), held = List.filled(1, point_at(first))
  var stages: List<Stage> = [Stage { tree, held }]
  for step in steps {
    match step {
      :insert(spot, draw) => {
        point = point_at(spot)
        if takes_shortcuts and held.has(point) {
          tree.recount(point, 1, limit)
        } else {
          tree.insert(point, draw, limit)
        }

        held.push(point)
      }
      :remove(pick) => if held.size > 1 {
        point = held.remove(Int(pick) % held.size)
        if takes_shortcuts and held.has(point) {
          tree.recount(point, -1, limit)
        } else {
          tree.remove(point, limit)
        }
      }
    }

    stages.push(Stage { tree, held })
  }

  stages
}

test "a tree holds just what was inserted and not removed" (first: Spot, steps: List<Step>) {
  for stage in replay(first, steps) { expect audit(stage.tree).sorted() == stage.held.sorted() }
}

test "a trail makes the same edits as recursion" (first: Spot, steps: List<Step>) {
  expect replay(first, steps, limit: each(1, 2, 5)) == replay(first, steps)
}

test "recounting a duplicate makes the same edit as inserting or removing it" (
  first: Spot,
  steps: List<Step>,
) {
  expect replay(first, steps, limit: each(1, 3, 300), takes_shortcuts: true) == replay(first, steps)
}

test "a duplicate is found, and its shortcut gives the same displacement" (
  first: Spot,
  steps: List<Step>,
) {
  for stage in replay(first, steps) {
    Stage { tree, held } = stage
    for spot in 0..9 {
      point = point_at(Spot(spot))
      expect tree.count_copies(point) == held.count(other => other == point)
      if not held.has(point) { continue }

      var parts = [0.0; 2], shortcut_parts = [0.0; 2]
      whole = tree.add_displacement(point, edit parts)
      expect tree.add_duplicate_displacement(point, edit shortcut_parts) == whole
      expect shortcut_parts == parts
    }
  }
}

test "boxes are exact for any floats" (
  first: [Coordinate; 2],
  more: List<([Coordinate; 2], Draw)>,
) {
  var tree = leaf(first)
  for (point, draw) in more {
    tree.insert(point, draw)
    expect audit(tree).has(copy point[..])
  }

  for (point, _) in more {
    tree.remove(point)
    _ = audit(tree)
  }

  expect tree == leaf(first)
}

// Counts how often the root's cut falls in each unit of the sides of the box from (0, 0) to (6, 2).
// A tree that's built at once would cut each of the eight as often as the others.
fn expect_even_root_cuts(make: fn() -> Node) {
  var hits = [0; 8]
  for _ in 0..8000 {
    tree = make()
    cut = tree.branch?.cut else panic("the tree has distinct points")
    hits[6 * cut.axis + (cut.position.to_int() else panic("the cut is in the box"))] += 1
  }

  expect hits.all(count => 880 < count < 1120)  // That's four standard deviations.
}

const corners: List<Point> = [[0.0, 0.0], [1.0, 2.0], [2.0, 1.0], [6.0, 1.0]]

test "the order of insertion doesn't bias the cuts" {
  var rng = random.new(1)
  points = each(corners, corners.reversed())
  expect_even_root_cuts(() => grow(points, edit rng))
}

test "a point that has been removed doesn't bias the cuts" {
  var rng = random.new(2)
  expect_even_root_cuts(() => {
    var tree = grow([[3.0, 20.0]] + corners, edit rng)
    tree.remove([3.0, 20.0])
    tree
  })
}

// Returns the parts of a displacement, and checks the whole against them.
fn displacement(tree: Node, point: [Coordinate]) -> List<F64> {
  var by_axis = List.filled(point.size, 0.0)
  whole = tree.add_displacement(point, edit by_axis)
  expect (whole - by_axis.sum()).abs() <= 1e-13 * whole
  by_axis
}

test "a point displaces everything that it's cut off from" {
  var rng = random.new(1)
  tree = grow(List.filled(5, [0.0, 0.0]), edit rng)
  expect displacement(tree, [0.0, 0.0]) == [0.0, 0.0]
  expect displacement(tree, [1.0, -3.0]) == [1.25, 3.75]
}

test "a twin in the tree only halves an odd point's displacement" {
  var rng = random.new(1), tree = grow(List.filled(10, [0.0, 0.0]), edit rng)
  expect displacement(tree, [0.0, 7.0]) == [0.0, 10.0]
  tree.insert([0.0, 7.0], 0.5)
  expect displacement(tree, [0.0, 7.0]) == [0.0, 5.0]
}

// Lists the axis and the ratio of each cut above a point that's in the tree, deepest first.
fn cuts_above(node: Node, point: Point) -> List<(Int, F64)> {
  branch = node.branch else return []
  (near, far) = if point[branch.cut.axis] <= branch.cut.position {
    (branch.left, branch.right)
  } else {
    (branch.right, branch.left)
  }

  cuts_above(near, point) + [(Int(branch.cut.axis), F64(far.count) / F64(near.count))]
}

// This follows the paper's definition: really insert the point, and measure the tree.
fn displacement_by_inserting(tree: Node, point: Point, trials: Int) -> List<F64> {
  var means = List.filled(point.size, 0.0)
  for trial in 0..trials {
    var grown = copy tree
    grown.insert(point, (F64(trial) + 0.5) / F64(trials))
    (axis, ratio) = cuts_above(grown, point).max_by(cut => cut.1) else continue
    means[axis] += ratio / F64(trials)
  }

  means
}

test "the displacement is the mean of what real insertions displace" {
  var rng = random.new(each(0..12))

  // Most points are in one corner, so that the best cut is often well above the leaf.
  points: List<Point> = List.filled_by(14, i => {
    [F64(rng.below(if i < 11 { 3 } else { 12 })), F64(rng.below(3))]
  })

  tree = grow(points, edit rng)
  point: Point = each(points[0], points[13], [10.5, 1.0], [-2.0, 6.0], [0.5, 1.5])
  measured = displacement_by_inserting(tree, point, 1000)
  for axis, expected in displacement(tree, point) {
    expect (measured[axis] - expected).abs() < 0.03
  }
}

// Goes through every place where the point could land. Each gives its chance times its best ratio
// to that ratio's axis. `above` has the axis and ratio of each cut so far, deepest first.
fn displacement_by_cases(node: Node, point: Point, above: List<(Int, F64)> = []) -> List<F64> {
  sides = List.filled_by(point.size, axis => node.box[axis].high - node.box[axis].low)
  stretched = List.filled_by(point.size, axis => {
    max(node.box[axis].high, point[axis]) - min(node.box[axis].low, point[axis])
  })

  var means = List.filled(point.size, 0.0)
  if node.branch is some(branch) {
    (near, far) = if point[branch.cut.axis] <= branch.cut.position {
      (branch.left, branch.right)
    } else {
      (branch.right, branch.left)
    }

    cut = (Int(branch.cut.axis), F64(far.count) / F64(near.count + 1))
    below = displacement_by_cases(near, point, [cut] + above)
    means = below.map(mean => mean * sides.sum() / stretched.sum())
  } else if stretched.sum() == 0.0 {
    if above.max_by(cut => cut.1) is some((axis, ratio)) { means[axis] = ratio }
    return means
  }

  for axis in 0..point.size {
    cuts: List<(Int, F64)> = [(axis, F64(node.count))] + above
    (credited, ratio) = cuts.max_by(cut => cut.1) else panic("there's a new cut")
    means[credited] += ratio * (stretched[axis] - sides[axis]) / stretched.sum()
  }

  means
}

test "the displacement is exact, in large trees and for points just outside a box" (seed: u32) {
  var rng = random.new(seed)

  // The first axis has a long tail, the second has noise or none, and the last has few values.
  noise = F64(rng.below(2))
  points: List<Point> = List.filled_by(1 + rng.below(400), _ => {
    [(2.0 * rng.normal()).exp().floor(), noise * rng.normal(), F64(rng.below(3))]
  })

  tree = grow(points, edit rng)
  for offset in [0.0, 1e-6, 0.01, 1.0, 100.0] {
    point: Point = points[rng.below(points.size)].map(x => Coordinate(x + offset * rng.normal()))
    exact = displacement_by_cases(tree, point)
    for axis, amount in displacement(tree, point) { expect (amount - exact[axis]).abs() < 1e-10 }
  }
}
