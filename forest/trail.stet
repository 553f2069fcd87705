// Goes down a tree and back up without recursing, by taking it apart on the way down.

part of tree

// The nodes that have been passed, with the root first.
type Trail { forks: List<Fork> = [] }

// A node whose near child has been taken out. Its box is stale until that child is put back.
type Fork { box: List<Range>, branch: Box<Branch>, is_left_near: Bool }

// Replaces a node with its child on the point's side, and keeps the rest of it.
inline fn Trail.descend(edit self, edit node: Node, point: [Coordinate]) {
  proved require node.branch is not none and node.box.size == point.size and @leads_to(node.box)

  claim node.box.size == point.size and @leads_to(node.box) and node.count < old node.count
  claim @follows(point) == (old self).follows(point)
  claim if (old self).is_fitted_to(old node.box) { @is_fitted_to(node.box) }
  claim node.copies(point) == (old node).copies(point)
  claim node.count + @count() == old node.count + (old self).count()
  claim every other: Point {
    node.copies(other) + @copies(other) == (old node).copies(other) + (old self).copies(other)
  }

  // The node that's left in the child's place is only a stand-in, and allocates nothing.
  Node { box, branch, .. } = replace(edit node, Node { count: 1, box: [], branch: none })
  var opened = branch else panic("a leaf has no child to descend to")
  is_left_near = opened.cut.sends_left(point)
  edit near = if is_left_near { opened.left } else { opened.right }
  swap(edit node, edit near)
  @forks.push(Fork { box, branch: opened, is_left_near })
}

// Puts the tree back together above a node, with new counts, and leaves the root there. The boxes
// have to be refitted unless the node's is as it was.
inline fn Trail.climb(edit self, edit node: Node, should_refit: Bool) {
  proved require @leads_to(node.box) and node.count + @count() <= Size.largest()
  proved require should_refit or @is_fitted_to(node.box)

  claim node.box.size == old node.box.size and node.count == old node.count + (old self).count()
  claim every other: Point {
    node.copies(other) == (old node).copies(other) + (old self).copies(other)
  }

  while @forks.pop() is some(fork) {
    invariant node.box.size == old node.box.size and @leads_to(node.box)
    invariant should_refit or @is_fitted_to(node.box)
    invariant node.count + @count() == old node.count + (old self).count()
    invariant every other: Point {
      node.copies(other) + @copies(other) == (old node).copies(other) + (old self).copies(other)
    }

    fork.close(edit node, should_refit)
  }
}

// Puts a node in as the near child, and replaces it with the parent.
inline fn Fork.close(take self, edit node: Node, should_refit: Bool) {
  proved require @admits(node.box) and node.count + @far().count <= Size.largest()
  proved require should_refit or bounds.is_fitted(@box, node.box, @far().box)

  spec far = (old self).far()
  claim node.count == old node.count + far.count
  claim bounds.is_fitted(node.box, old node.box, far.box)
  claim should_refit or identical(node.box, old @box)
  claim every other: Point {
    node.copies(other) == (old node).copies(other) + far.copies(other)
  }

  Fork { box: stale, branch: opened, is_left_near } = take self
  var box = stale, branch = opened
  edit near = if is_left_near { branch.left } else { branch.right }
  swap(edit node, edit near)
  if should_refit { bounds.fit(edit box, branch.left.box, branch.right.box) }
  node = Node { count: branch.left.count + branch.right.count, box, branch }
}

// The claims are written in terms of these definitions, which are never compiled.

spec fn Fork.far(self) -> Node {
  if @is_left_near { @branch.right } else { @branch.left }
}

// Whether a node with this box could be the near child.
spec fn Fork.admits(self, box: [Range]) -> Bool {
  box.size == @box.size
    and @far().box.size == @box.size
    and if @is_left_near {
      bounds.divides(@branch.cut, box, @far().box)
    } else {
      bounds.divides(@branch.cut, @far().box, box)
    }
}

// Whether the tree can be put back together above a node with this box.
spec fn Trail.leads_to(self, box: [Range]) -> Bool {
  every j, fork in @forks {
    fork.admits(box) and every i in 0..j { @forks[i].admits(fork.far().box) }
  }
}

// Whether no box on the trail would change if it were put back together above this one.
spec fn Trail.is_fitted_to(self, box: [Range]) -> Bool {
  every j, fork in @forks {
    bounds.is_fitted(
      fork.box,
      if j + 1 < @forks.size { @forks[j + 1].box } else { box },
      fork.far().box,
    )
  }
}

// Whether every cut sends the point the way that the trail went.
spec fn Trail.follows(self, point: [Coordinate]) -> Bool {
  every fork in @forks {
    cut = fork.branch.cut
    cut.axis < point.size and fork.is_left_near == (point[cut.axis] <= cut.position)
  }
}

// How many points have been left behind, and how many copies of one.
spec fn Trail.count(self) -> Int { @forks.sum(fork => fork.far().count) }

spec fn Trail.copies(self, point: [Coordinate]) -> Int {
  @forks.sum(fork => fork.far().copies(point))
}
