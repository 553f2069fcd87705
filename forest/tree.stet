// A random cut tree, after Guha, Mishra, Roy and Schrijvers, "Robust Random Cut Forest Based
// Anomaly Detection on Streams" (2016). A tree is its root node, and always holds a point.

part trail, duplicates

import ./bounds { Coordinate, Cut, Draw, Point, Range }

// A node with no branch is a leaf, which holds `count` copies of the one point in its box.
pub type Node { pub readonly count: Size, pub readonly box: List<Range>, branch: Box<Branch>? }
  // Each node agrees with its children. `matches_its_points` shows what that means for the points
  // beneath it.
  claim @count >= 1 and every range in @box { range.low <= range.high }
  claim if @branch is none {
    every range in @box { range.low == range.high }
  }
  claim if @branch is some(branch) {
    @count == branch.left.count + branch.right.count
      and bounds.is_fitted(@box, branch.left.box, branch.right.box)
      and bounds.divides(branch.cut, branch.left.box, branch.right.box)
  }

type Branch { cut: Cut, left: Node, right: Node }

// A tree can be as deep as it has points, so a recursion over a large one could overflow the stack.
// Edits go down by a Trail until a node holds at most this many, and recurse from there, which is
// faster. The limit leaves room for the default sample, and only tests pass a lower one.
const max_recursion = 300

pub type RecursionLimit = Int where 1 <= it <= max_recursion

pub fn leaf(point: [Coordinate]) -> Node {
  claim result.count == 1 and bounds.is_around(result.box, point)
  claim every other: Point { result.copies(other) == one_if_same(other, point) }

  Node { count: 1, box: bounds.around(point), branch: none }
}

fn join(cut: Cut, take left: Node, take right: Node) -> Node {
  proved require left.box.size == right.box.size and bounds.divides(cut, left.box, right.box)
  proved require left.count + right.count <= Size.largest()

  var box = copy left.box
  bounds.fit(edit box, left.box, right.box)
  Node { count: left.count + right.count, box, branch: Box.of(Branch { cut, left, right }) }
}

// Adds a point, so that the tree is distributed as one that was built from all its points at once.
pub fn Node.insert(
  edit self,
  point: [Coordinate],
  draw: Draw,
  limit: RecursionLimit = max_recursion,
) {
  require point.size == @box.size
  proved require @count < Size.largest()

  claim @count == old @count + 1 and @box.size == point.size
  claim every other: Point {
    @copies(other) == (old self).copies(other) + one_if_same(other, point)
  }

  var trail = Trail {}, fraction: F64 = draw
  loop {
    invariant @box.size == point.size and trail.leads_to(@box) and trail.follows(point)
    invariant @count + trail.count() == old @count
    invariant every other: Point {
      @copies(other) + trail.copies(other) == (old self).copies(other)
    }

    decreases @count

    if @count <= limit {
      @insert_recursively(point, fraction, limit)
      break
    }

    fraction = @insert_here(point, fraction, bounds.encloses(@box, point)) else break
    trail.descend(edit self, point)
  }

  trail.climb(edit self, should_refit: true)
}

fn Node.insert_recursively(edit self, point: [Coordinate], fraction: F64, limit: RecursionLimit) {
  require point.size == @box.size
  proved require @count <= limit
  decreases limit

  claim @count == old @count + 1 and bounds.is_stretched(@box, old @box, point)
  claim every other: Point {
    @copies(other) == (old self).copies(other) + one_if_same(other, point)
  }

  is_inside = bounds.encloses(@box, point)
  rest = @insert_here(point, fraction, is_inside) else return
  if edit @branch is some(branch) {
    if branch.cut.sends_left(point) {
      branch.left.insert_recursively(point, rest, limit - 1)
    } else {
      branch.right.insert_recursively(point, rest, limit - 1)
    }

    prove if is_inside { bounds.is_fitted(@box, branch.left.box, branch.right.box) }
    if not is_inside { bounds.fit(edit @box, branch.left.box, branch.right.box) }
    @count += 1
  }
}

// Adds the point if it's cut off at this node, or is a duplicate of this leaf. Otherwise it belongs
// in a child, and this returns the fraction to use there.
//
// The paper draws a new number at each level. One is enough, since a uniform draw is still uniform
// within whichever side of a chance it fell on, and can be stretched out for the next choice. The
// fraction starts as the draw, but it isn't a Draw, since stretching can round it up to 1.
inline fn Node.insert_here(edit self, point: [Coordinate], fraction: F64, is_inside: Bool) -> F64? {
  proved require point.size == @box.size and @count < Size.largest()
  proved require is_inside == bounds.encloses(@box, point)

  if is_inside {
    if @branch is not none { return fraction }
    @count += 1
    return none
  }

  chance = bounds.stretch(@box, point).chance()
  if @branch is none or fraction < chance {
    @split_off(point, bounds.separating_cut(@box, point, fraction / chance))
    return none
  }

  (fraction - chance) / (1.0 - chance)
}

// Makes the point a sibling of all that this node holds.
fn Node.split_off(edit self, point: [Coordinate], cut: Cut) {
  proved require point.size == @box.size and bounds.separates(cut, @box, point)
  proved require @count < Size.largest()

  claim @count == old @count + 1 and bounds.is_stretched(@box, old @box, point)
  claim every other: Point {
    @copies(other) == (old self).copies(other) + one_if_same(other, point)
  }

  others = replace(edit self, leaf(point))
  self = if cut.sends_left(point) { join(cut, self, others) } else { join(cut, others, self) }
}

// Removes one copy of a point that the tree holds, and that isn't its last point.
pub fn Node.remove(edit self, point: [Coordinate], limit: RecursionLimit = max_recursion) {
  require point.size == @box.size, @count > 1
  proved require @copies(point) > 0

  claim @count == old @count - 1 and @box.size == point.size
  claim every other: Point {
    @copies(other) == (old self).copies(other) - one_if_same(other, point)
  }

  var trail = Trail {}
  loop {
    invariant @box.size == point.size and trail.leads_to(@box)
    invariant @count > 1 and @copies(point) > 0
    invariant @count + trail.count() == old @count
    invariant every other: Point {
      @copies(other) + trail.copies(other) == (old self).copies(other)
    }

    decreases @count

    if @count <= limit {
      @remove_recursively(point, limit)
      break
    }

    if @remove_here(point) { break }
    trail.descend(edit self, point)
  }

  trail.climb(edit self, should_refit: true)
}

fn Node.remove_recursively(edit self, point: [Coordinate], limit: RecursionLimit) {
  require point.size == @box.size
  proved require 1 < @count <= limit and @copies(point) > 0
  decreases limit

  claim @count == old @count - 1 and bounds.is_within(@box, old @box)
  claim every other: Point {
    @copies(other) == (old self).copies(other) - one_if_same(other, point)
  }

  if @remove_here(point) { return }
  if edit @branch is some(branch) {
    edit child = if branch.cut.sends_left(point) { branch.left } else { branch.right }
    child.remove_recursively(point, limit - 1)
    bounds.fit(edit @box, branch.left.box, branch.right.box)
    @count -= 1
  }
}

// Removes the point if this is its leaf, or if it's all that a child holds. Otherwise it's further
// down, and this returns false.
inline fn Node.remove_here(edit self, point: [Coordinate]) -> Bool {
  proved require point.size == @box.size and @count > 1 and @copies(point) > 0

  claim if result {
    every other: Point {
      @copies(other) == (old self).copies(other) - one_if_same(other, point)
    }
  }

  branch = @branch else {
    @count -= 1
    return true
  }

  is_left = branch.cut.sends_left(point)
  child = if is_left { branch.left } else { branch.right }
  if child.count > 1 { return false }
  @collapse(keep_left: not is_left)
  true
}

// Replaces this node with one of its children.
fn Node.collapse(edit self, keep_left: Bool) {
  proved require @branch is not none

  branch = @branch.take() else panic("only a node with a branch is collapsed")
  Branch { left, right, .. } = take branch.value
  self = if keep_left { left } else { right }
}

// Returns how much the point would displace if it were inserted, averaged over every draw, and adds
// each axis's part of that to `by_axis`.
//
// This is the paper's collusive displacement. Each cut above the point's leaf has a ratio, which is
// the points on its far side for each one on the point's side, and the best ratio counts. So an odd
// point can't hide among a few others like it. The ratio is credited to that cut's axis.
pub fn Node.add_displacement(self, point: [Coordinate], edit by_axis: [F64]) -> F64 {
  require point.size == @box.size, by_axis.size == @box.size, point.size > 0
  proved require every amount in by_axis { is_amount(amount) }

  claim is_amount(result) and every amount in by_axis { is_amount(amount) }

  var node: read Node = self
  var reach = 1.0  // The chance that the point isn't cut off above this node.
  var whole = 0.0, best = BestCut {}
  loop {
    invariant 0.0 <= reach <= 1.0 and best.is_in_range(point.size)
    invariant node.box.size == point.size and by_axis.size == point.size
    invariant is_amount(whole) and every amount in by_axis { is_amount(amount) }
    decreases node.count

    // A new cut here would leave the point alone, with all of this node on the far side.
    stretch = bounds.stretch(node.box, point)
    chance = stretch.chance()
    whole += reach * chance * max(F64(node.count), best.ratio)
    if F64(node.count) < best.ratio {
      by_axis[best.axis] += reach * chance * best.ratio
    } else if chance > 0.0 {
      for axis, range in node.box {
        invariant every amount in by_axis { is_amount(amount) }

        chance_here = range.gap(point[axis], stretch.zoom) / stretch.sides
        prove 0.0 <= chance_here <= 1.0
        by_axis[axis] += reach * chance_here * F64(node.count)
      }
    }

    reach *= 1.0 - chance

    branch = node.branch else break
    near = if branch.cut.sends_left(point) { branch.left } else { branch.right }
    best.consider(branch.cut, node.count, near.count)
    node = near
  }

  // A duplicate is never cut off, and joins the leaf.
  by_axis[best.axis] += reach * best.ratio
  whole + reach * best.ratio
}

// The cut with the best ratio so far, on the way down to a point's leaf.
data BestCut { ratio: F64 = 0.0, axis: Int = 0 }

// Takes a cut through `count` points, `near_count` of which are on the point's side.
inline fn BestCut.consider(edit self, cut: Cut, count: Size, near_count: Size) {
  ratio = F64(count - near_count) / F64(near_count + 1)
  if ratio >= @ratio { self = BestCut { ratio, axis: cut.axis } }
}

// A ratio is no more than a count, and a count is at most 2^56, which is under 1e17.
spec fn BestCut.is_in_range(self, axis_count: Int) -> Bool {
  0.0 <= @ratio <= 1e17 and 0 <= @axis < axis_count
}

// Whether a displacement is finite and not negative. The limit only serves the proof: a float this
// large is so coarse that adding any count to it leaves it as it is.
pub spec fn is_amount(amount: F64) -> Bool { 0.0 <= amount <= 1e36 }

// How many copies of a point are in the leaves beneath this node.
pub spec fn Node.copies(self, point: [Coordinate]) -> Int {
  claim 0 <= result <= @count
  claim if result > 0 {
    point.size == @box.size and every axis, range in @box { range.low <= point[axis] <= range.high }
  }

  if @branch is some(branch) {
    branch.left.copies(point) + branch.right.copies(point)
  } else if bounds.is_around(@box, point) {
    @count
  } else {
    0
  }
}

pub spec fn one_if_same(a: [Coordinate], b: [Coordinate]) -> Int {
  if is_same(a, b) { 1 } else { 0 }
}

pub spec fn is_same(a: [Coordinate], b: [Coordinate]) -> Bool {
  a.size == b.size and every axis, x in a { x == b[axis] }
}

// Lists the points in the leaves beneath this node, with each as often as it's held.
pub spec fn Node.points(self) -> [Point] {
  claim every held in result { held.size == @box.size }

  if @branch is some(branch) {
    branch.left.points() + branch.right.points()
  } else {
    range_list(0, @count).map(_ => @box.map(range => range.low))
  }
}

// Every node's count and box match the points beneath it exactly, including duplicates.
pub proof fn matches_its_points(node: Node, point: Point, axis: Int) {
  require 0 <= axis < node.box.size

  claim node.count == node.points().size
  claim node.copies(point) == node.points().count(held => is_same(held, point))

  // No point is outside the box, and some point is on each of its faces.
  claim every held in node.points() { node.box[axis].low <= held[axis] <= node.box[axis].high }

  claim any held in node.points() { held[axis] == node.box[axis].low }
  claim any held in node.points() { held[axis] == node.box[axis].high }

  if node.branch is some(branch) {
    matches_its_points(branch.left, point, axis)
    matches_its_points(branch.right, point, axis)
  }
}
