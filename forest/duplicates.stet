// Shortcuts for a point whose leaf holds another copy of it. Such a point is inside every box above
// that leaf, so it's never cut off, and adding or removing it changes only the counts.
//
// These calls give just what the general ones would, without looking at those boxes. That would
// take time for each axis at each level, and rare blips make a tree as deep as it has axes.

part of tree

// Returns how many copies of a point the tree holds.
pub fn Node.count_copies(self, point: [Coordinate]) -> Int {
  require point.size == @box.size

  claim result == @copies(point)

  var node: read Node = self
  while node.branch is some(branch) {
    invariant node.box.size == point.size and node.copies(point) == @copies(point)
    decreases node.count

    node = if branch.cut.sends_left(point) { branch.left } else { branch.right }
  }

  if bounds.encloses(node.box, point) { node.count } else { 0 }
}

// Adds a copy of a point if the change is 1, as `insert` would, or removes one if it's -1, as
// `remove` would. The tree has to hold the point both before and after.
pub fn Node.recount(
  edit self,
  point: [Coordinate],
  change: Int,
  limit: RecursionLimit = max_recursion,
) {
  require point.size == @box.size
  proved require @can_recount(point, change)

  claim @count == old @count + change and @box.size == point.size
  claim every other: Point {
    @copies(other) == (old self).copies(other) + if is_same(other, point) { change } else { 0 }
  }

  var trail = Trail {}
  while @count > limit and @branch is not none {
    // The trail and this node still make up the whole tree, and every box on the trail fits.
    invariant @box.size == point.size and trail.leads_to(@box) and trail.is_fitted_to(@box)
    invariant @copies(point) == (old self).copies(point)
    invariant @count + trail.count() == old @count
    invariant every other: Point {
      @copies(other) + trail.copies(other) == (old self).copies(other)
    }

    decreases @count

    trail.descend(edit self, point)
  }

  @recount_recursively(point, change, limit)
  trail.climb(edit self, should_refit: false)
}

fn Node.recount_recursively(edit self, point: [Coordinate], change: Int, limit: RecursionLimit) {
  require point.size == @box.size
  proved require @can_recount(point, change) and (@count <= limit or @branch is none)
  decreases limit

  claim @count == old @count + change and identical(@box, old @box)
  claim every other: Point {
    @copies(other) == (old self).copies(other) + if is_same(other, point) { change } else { 0 }
  }

  if edit @branch is some(branch) {
    edit near = if branch.cut.sends_left(point) { branch.left } else { branch.right }
    near.recount_recursively(point, change, limit - 1)
  }

  @count += change
}

// Does what `add_displacement` would, for a point that the tree holds.
pub fn Node.add_duplicate_displacement(self, point: [Coordinate], edit by_axis: [F64]) -> F64 {
  require point.size == @box.size, by_axis.size == @box.size, point.size > 0
  proved require @copies(point) > 0 and every amount in by_axis { is_amount(amount) }

  claim is_amount(result) and every amount in by_axis { is_amount(amount) }

  var node: read Node = self
  var best = BestCut {}
  while node.branch is some(branch) {
    invariant node.box.size == point.size and best.is_in_range(point.size)
    decreases node.count

    near = if branch.cut.sends_left(point) { branch.left } else { branch.right }
    best.consider(branch.cut, node.count, near.count)
    node = near
  }

  by_axis[best.axis] += best.ratio
  best.ratio
}

spec fn Node.can_recount(self, point: [Coordinate], change: Int) -> Bool {
  (change == 1 and @copies(point) > 0 and @count < Size.largest())
    or (change == -1 and @copies(point) > 1)
}
