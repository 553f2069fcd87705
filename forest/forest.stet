// Several random cut trees over one rolling sample of points.

import ../arithmetic { Positive, round_parts }
import ./bounds { Coordinate, Draw, Point }
import ./tree { Node }

pub type Forest {
  pub readonly axis_count: Positive,
  pub readonly tree_count: Positive,
  pub readonly capacity: Positive,
  pub readonly sample: Deque<Point>,  // The oldest point is first.
  trees: List<Node>,                  // There are none until the first point arrives.
}
  claim @sample.size <= @capacity and every point in @sample.items() { point.size == @axis_count }
  claim @trees.size == if @sample.size == 0 { 0 } else { @tree_count }
  // Every tree holds the sample and nothing else, with each point as often as the sample has it.
  claim every root in @trees {
    root.box.size == @axis_count and holds_just(root, @sample.items())
  }

pub fn Forest.new(axis_count: Positive, tree_count: Positive, capacity: Positive) -> Forest {
  Forest { axis_count, tree_count, capacity, sample: Deque(), trees: [] }
}

pub fn Forest.is_full(self) -> Bool { @sample.size == @capacity }

// Returns the share of the sample that the point would displace, split by axis.
pub fn Forest.displacement(self, point: [Coordinate]) -> List<F64> {
  require point.size == @axis_count

  claim result.size == @axis_count and every amount in result { 0.0 <= amount <= 1.0 }

  var by_axis = List.filled(@axis_count, 0.0)
  if @sample.is_empty() { return by_axis }

  // The whole is added up on its own. The parts round differently for each way of splitting it, and
  // their sum would break the ties that ranks depend on.
  var whole = 0.0
  is_duplicate = @trees[0].count_copies(point) > 0
  for root in @trees {
    invariant whole >= 0.0

    whole += if is_duplicate {
      root.add_duplicate_displacement(point, edit by_axis)
    } else {
      root.add_displacement(point, edit by_axis)
    }
  }

  most = F64(@tree_count) * F64(@sample.size)
  for edit amount in by_axis { amount /= most }
  round_parts(edit by_axis, min(whole / most, 1.0))  // Only rounding can take it past 1.
  by_axis
}

// A point that's joining the trees or leaving them. It's a duplicate if they hold another copy of
// it at that moment. They all hold the same points, so one tree can answer that for the rest.
data Mover { point: read Point, is_duplicate: Bool }

// Adds a point, and forgets the oldest one if the sample was full. Each tree uses one draw.
pub fn Forest.learn(edit self, take point: Point, draws: [Draw]) {
  require draws.size == @tree_count
  proved require point.size == @axis_count

  spec before = old @sample.items()
  claim identical(
    @sample.items(),
    before[if before.size == @capacity { 1 } else { 0 }..] + [old point],
  )

  oldest = if @is_full() { @sample.pop_front() } else { none }
  prove identical(
    before,
    if oldest is some(first) { [first] + @sample.items() } else { @sample.items() },
  )
  if @trees.is_empty() {
    @trees = List.filled(@tree_count, tree.leaf(point))
  } else {
    joining = Mover { point, is_duplicate: @trees[0].count_copies(point) > 0 }

    // The new point joins before the oldest leaves, so it counts as another copy if they're equal.
    leaving = if oldest is some(first) {
      Mover { point: first, is_duplicate: first == point or @trees[0].count_copies(first) > 1 }
    } else {
      none
    }

    for i in 0..@trees.size {
      invariant every j in 0..i { holds_just(@trees[j], @sample.items() + [point]) }
      invariant every j in i..@trees.size { holds_just(@trees[j], before) }

      turn_over(edit @trees[i], joining, draws[i], leaving, proof_only(@sample.items()))
    }
  }

  @sample.push_back(point)
}

// Adds a point to one tree, and removes any that's leaving. This has its own claim to keep the
// proof of `learn` short, since a program that imports the package has to repeat it for a release.
fn turn_over(
  edit root: Node,
  joining: Mover,
  draw: Draw,
  leaving: Mover?,
  staying: ProofOnly<List<Point>>,
) {
  proved require joining.point.size == root.box.size and root.count < Size.largest()
  proved require holds_just(
    root,
    if leaving is some(oldest) { [oldest.point] + staying } else { staying },
  )
  proved require if joining.is_duplicate { root.copies(joining.point) > 0 }
  proved require if leaving is some(oldest) and oldest.is_duplicate {
    root.copies(oldest.point) + tree.one_if_same(oldest.point, joining.point) > 1
  }

  claim holds_just(root, staying + [joining.point]) and root.box.size == joining.point.size

  // Inserting comes first, so that a tree is never empty.
  if joining.is_duplicate {
    root.recount(joining.point, 1)
  } else {
    root.insert(joining.point, draw)
  }

  oldest = leaving else return
  if oldest.is_duplicate { root.recount(oldest.point, -1) } else { root.remove(oldest.point) }
}

spec fn holds_just(root: Node, points: [Point]) -> Bool {
  root.count == points.size and every point: Point {
    root.copies(point) == points.count(other => tree.is_same(other, point))
  }
}
