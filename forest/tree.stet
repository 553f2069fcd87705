// A random cut tree, after Guha, Mishra, Roy and Schrijvers, "Robust Random Cut Forest Based
// Anomaly Detection on Streams" (2016). A tree is its root node, and always holds a point.

import ./bounds { Coordinate, Cut, Draw, Range }

// A node with no branch is a leaf, which holds `count` copies of the one point in its box.
pub type Node { pub readonly count: Size, pub readonly box: List<Range>, branch: Box<Branch>? }

type Branch { cut: Cut, left: Node, right: Node }

pub fn leaf(point: [Coordinate]) -> Node {
  Node { count: 1, box: bounds.around(point), branch: none }
}

fn join(cut: Cut, take left: Node, take right: Node) -> Node {
  var box = copy left.box
  bounds.fit(edit box, left.box, right.box)
  Node { count: left.count + right.count, box, branch: Box.of(Branch { cut, left, right }) }
}

// Adds a point, so that the tree is distributed as one that was built from all its points at once.
//
// The paper draws a new number at each level. One is enough, since a uniform draw is still uniform
// within whichever side of a chance it fell on, and can be stretched out for the next choice.
pub fn Node.insert(edit self, point: [Coordinate], draw: F64) {
  require point.size == @box.size

  var rest = draw
  if not bounds.encloses(@box, point) {
    chance = bounds.stretch(@box, point).chance()
    if @branch is none or draw < chance {
      @split_off(point, bounds.separating_cut(@box, point, draw / chance))
      return
    }

    rest = (draw - chance) / (1.0 - chance)
  }

  if edit @branch is some(branch) {
    if branch.cut.sends_left(point) {
      branch.left.insert(point, rest)
    } else {
      branch.right.insert(point, rest)
    }

    bounds.fit(edit @box, branch.left.box, branch.right.box)
  }

  @count += 1
}

// Makes the point a sibling of all that this node holds.
fn Node.split_off(edit self, point: [Coordinate], cut: Cut) {
  others = replace(edit self, leaf(point))
  self = if cut.sends_left(point) { join(cut, self, others) } else { join(cut, others, self) }
}

// Removes one copy of a point that the tree holds, and that isn't its last point.
pub fn Node.remove(edit self, point: [Coordinate]) {
  require point.size == @box.size, @count > 1

  if edit @branch is some(branch) {
    is_left = branch.cut.sends_left(point)
    edit child = if is_left { branch.left } else { branch.right }
    if child.count == 1 {
      @collapse(keep_left: not is_left)
      return
    }

    child.remove(point)
    bounds.fit(edit @box, branch.left.box, branch.right.box)
  }

  @count -= 1
}

// Replaces this node with one of its children.
fn Node.collapse(edit self, keep_left: Bool) {
  branch = @branch.take() else panic("only a node with a branch is collapsed")
  Branch { left, right, .. } = take branch.value
  self = if keep_left { left } else { right }
}

// Adds up how much the point would displace if it were inserted, averaged over every draw.
//
// This is the paper's collusive displacement. Each cut above the point's leaf has a ratio, which is
// the points on its far side for each one on the point's side, and the best ratio counts. So an odd
// point can't hide among a few others like it. The ratio is credited to that cut's dimension.
pub fn Node.add_displacement(self, point: [Coordinate], edit by_dimension: [F64]) {
  require point.size == @box.size, by_dimension.size == @box.size

  var node: read Node = self
  var reach = 1.0  // The chance that the point isn't cut off above this node.
  var best_ratio = 0.0, best_dimension = 0
  loop {
    // A new cut here would leave the point alone, with all of this node on the far side.
    stretch = bounds.stretch(node.box, point)
    chance = stretch.chance()
    if F64(node.count) < best_ratio {
      by_dimension[best_dimension] += reach * chance * best_ratio
    } else if chance > 0.0 {
      for d, range in node.box {
        chance_here = range.gap(point[d], stretch.zoom) / stretch.sides
        by_dimension[d] += reach * chance_here * F64(node.count)
      }
    }

    reach *= 1.0 - chance
    branch = node.branch else break
    near = if branch.cut.sends_left(point) { branch.left } else { branch.right }
    ratio = F64(node.count - near.count) / F64(near.count + 1)
    if ratio >= best_ratio { (best_ratio, best_dimension) = (ratio, branch.cut.dimension) }
    node = near
  }

  // A duplicate is never cut off, and joins the leaf.
  by_dimension[best_dimension] += reach * best_ratio
}
