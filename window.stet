// The latest records, which are laid end to end with a new one to make its shingle.

import ./arithmetic { Positive }
import ./forest/bounds { Coordinate, Point }

pub type Window {
  pub readonly dimensions: Positive,
  pub readonly shingle_size: Positive,
  pub readonly earlier: Deque<Point>,  // What the next shingle starts with. The oldest is first.
}
  claim @earlier.size < @shingle_size
  claim every point in @earlier.items() { point.size == @dimensions }

pub fn Window.new(dimensions: Positive, shingle_size: Positive) -> Window {
  Window { dimensions, shingle_size, earlier: Deque() }
}

// Returns how many points have to be added before the next one has a shingle.
pub fn Window.missing(self) -> Int { @shingle_size - 1 - @earlier.size }

// Returns the shingle that ends with this point, or none if too few have come before it.
pub fn Window.shingle(self, point: [Coordinate]) -> Point? {
  proved require point.size == @dimensions

  claim (result is none) == (@earlier.size < @shingle_size - 1)
  claim if result is some(shingle) {
    identical(shingle, @joined(point)) and shingle.size == @shingle_size * @dimensions
  }

  if @missing() > 0 { return none }
  var shingle = List<Coordinate>()
  for at, before in @earlier {
    invariant identical(shingle, @earlier.items()[..at].flat_map(held => held))
    invariant shingle.size == at * @dimensions

    shingle.extend(before)
  }

  shingle.extend(point)
  shingle
}

// Adds a point, and forgets the oldest one if no more shingles will hold it.
pub fn Window.add(edit self, take point: Point) {
  proved require point.size == @dimensions

  @earlier.push_back(point)
  if @earlier.size == @shingle_size { @earlier.pop_front() }
}

pub fn Window.clear(edit self) { @earlier.clear() }

// Takes an amount for each value of a shingle, and returns the total for each dimension.
pub fn Window.by_dimension(self, amounts: [F64]) -> List<F64> {
  proved require amounts.size == @shingle_size * @dimensions
  proved require every amount in amounts { amount >= 0.0 }

  claim result.size == @dimensions and every total in result { total >= 0.0 }

  var totals = List.filled(@dimensions, 0.0)
  for at, amount in amounts { totals[at % @dimensions] += amount }
  totals
}

// Takes the same, and returns the total for each of the shingle's points, newest first.
pub fn Window.by_age(self, amounts: [F64]) -> List<F64> {
  proved require amounts.size == @shingle_size * @dimensions
  proved require every amount in amounts { amount >= 0.0 }

  claim result.size == @shingle_size and every total in result { total >= 0.0 }

  var totals = List.filled(@shingle_size, 0.0)
  for at, amount in amounts { totals[@shingle_size - 1 - at / @dimensions] += amount }
  totals
}

// The earlier points and then this one, laid end to end.
pub spec fn Window.joined(self, point: [Coordinate]) -> [Coordinate] {
  @earlier.items().flat_map(held => held) + point
}
