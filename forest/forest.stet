// Several random cut trees over one rolling sample of points.

import ./bounds { Coordinate, Draw, Point }
import ./tree { Node }

pub type Positive = Int where it >= 1

pub type Forest {
  pub readonly dimensions: Positive,
  pub readonly tree_count: Positive,
  pub readonly capacity: Positive,
  pub readonly sample: Deque<Point>,  // The oldest point is first.
  trees: List<Node>,                  // There are none until the first point arrives.
}
  claim @sample.size <= @capacity and every point in @sample.items() { point.size == @dimensions }
  claim @trees.size == if @sample.size == 0 { 0 } else { @tree_count }
  // Every tree holds the sample and nothing else, with each point as often as the sample has it.
  claim every root in @trees {
    root.box.size == @dimensions and holds_just(root, @sample.items())
  }

pub fn Forest.new(dimensions: Positive, tree_count: Positive, capacity: Positive) -> Forest {
  Forest { dimensions, tree_count, capacity, sample: Deque(), trees: [] }
}

pub fn Forest.is_full(self) -> Bool { @sample.size == @capacity }

// Returns the share of the sample that the point would displace, split by dimension.
pub fn Forest.displacement(self, point: [Coordinate]) -> List<F64> {
  require point.size == @dimensions

  claim result.size == @dimensions and every amount in result { 0.0 <= amount <= 1.0 }

  var by_dimension = List.filled(@dimensions, 0.0)
  if @sample.is_empty() { return by_dimension }

  // The whole is added up on its own. The parts round differently for each way of splitting it, and
  // their sum would break the ties that ranks depend on.
  var whole = 0.0
  is_duplicate = @trees[0].count_copies(point) > 0
  for root in @trees {
    whole += root.add_displacement(point, edit by_dimension, is_duplicate)
  }

  most = F64(@tree_count) * F64(@sample.size)
  for edit amount in by_dimension { amount /= most }
  round_parts(edit by_dimension, min(whole / most, 1.0))  // Only rounding can take it past 1.
  by_dimension
}

// Takes parts that add up to the whole apart from rounding, and makes their sum from the left
// exact. A part of 0 stays 0.
pub fn round_parts(edit parts: [F64], whole: F64) {
  proved require whole >= 0.0 and whole.is_finite() and every part in parts { part >= 0.0 }

  claim every part in parts { 0.0 <= part <= whole }

  first = parts.find_where(part => part > 0.0) else return
  var remaining = whole
  for d in reverse first + 1..parts.size {
    invariant 0.0 <= remaining <= whole
    invariant every i, part in parts { 0.0 <= part and (part <= whole or first <= i < d) }

    // One of these two subtractions is exact, so `before + parts[d]` gives back `remaining`.
    before = max(remaining - parts[d], 0.0)
    parts[d] = remaining - before
    remaining = before
  }

  parts[first] = remaining
}

// Adds a point, and forgets the oldest one if the sample was full. Each tree uses one draw.
pub fn Forest.learn(edit self, take point: Point, draws: [Draw]) {
  require draws.size == @tree_count
  proved require point.size == @dimensions

  spec before = old @sample.items()
  claim identical(
    @sample.items(),
    before[if before.size == @capacity { 1 } else { 0 }..] + [old point],
  )

  oldest = if @is_full() { @sample.pop_front() } else { none }
  prove identical(
    before,
    if oldest is some(leaving) { [leaving] + @sample.items() } else { @sample.items() },
  )
  if @trees.is_empty() {
    @trees = List.filled(@tree_count, tree.leaf(point))
  } else {
    // The trees all hold the same points, so one can answer for the rest.
    is_duplicate = @trees[0].count_copies(point) > 0
    leaves_a_twin =
      oldest is some(leaving) and (leaving == point or @trees[0].count_copies(leaving) > 1)
    for i in 0..@trees.size {
      invariant every j in 0..i { holds_just(@trees[j], @sample.items() + [point]) }
      invariant every j in i..@trees.size { holds_just(@trees[j], before) }

      turn_over(
        edit @trees[i],
        point,
        draws[i],
        is_duplicate,
        oldest,
        leaves_a_twin,
        proof_only(@sample.items()),
      )
    }
  }

  @sample.push_back(point)
}

// Adds a point to one tree, and removes any that's leaving. This has its own claim to keep the
// proof of `learn` short, since a program that imports the package has to repeat it for a release.
fn turn_over(
  edit root: Node,
  point: Point,
  draw: Draw,
  is_duplicate: Bool,
  oldest: Point?,
  leaves_a_twin: Bool,
  staying: ProofOnly<List<Point>>,
) {
  proved require point.size == root.box.size and root.count < Size.largest()
  proved require holds_just(
    root,
    if oldest is some(leaving) { [leaving] + staying } else { staying },
  )
  proved require if is_duplicate { root.copies(point) > 0 }
  proved require if leaves_a_twin and oldest is some(leaving) {
    root.copies(leaving) + tree.one_if_same(leaving, point) > 1
  }

  claim holds_just(root, staying + [point]) and root.box.size == point.size

  // Inserting comes first, so that a tree is never empty.
  root.insert(point, draw, is_duplicate: is_duplicate)
  if oldest is some(leaving) { root.remove(leaving, is_duplicate: leaves_a_twin) }
}

spec fn holds_just(root: Node, points: [Point]) -> Bool {
  root.count == points.size and every point: Point {
    root.copies(point) == points.count(other => tree.is_same(other, point))
  }
}
