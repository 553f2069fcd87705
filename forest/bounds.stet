// Bounding boxes, and the random cuts that separate a point from one.

pub type Coordinate = F64 where it.is_finite()
pub type Point = List<Coordinate>

// A random number, drawn uniformly.
pub type Draw = F64 where 0.0 <= it < 1.0

// One dimension of a bounding box. Both ends are included.
pub data Range { low: Coordinate, high: Coordinate }

// A point goes to the left of a cut if it's at or below the cut's position.
pub data Cut { dimension: Size, position: F64 }

// What a random cut would do to a box that has been stretched to reach a point. It's chosen
// uniformly along all the box's sides laid end to end, and separates the point if it falls in a
// gap.
pub data Stretch {
  gaps: F64,   // How far the point is outside the box, summed over the dimensions.
  sides: F64,  // The sum of the stretched box's sides, which includes the gaps.
  zoom: F64,   // What the coordinates were multiplied by, to keep those sums finite.
}

pub fn Cut.sends_left(self, point: [Coordinate]) -> Bool {
  require @dimension < point.size

  point[@dimension] <= @position
}

pub fn Range.has(self, x: Coordinate) -> Bool { @low <= x <= @high }

// Returns how far x is outside the range, or 0 if it's inside.
pub fn Range.gap(self, x: Coordinate, zoom: F64) -> F64 {
  if x < @low {
    distance(x, @low, zoom)
  } else if x > @high {
    distance(@high, x, zoom)
  } else {
    0.0
  }
}

// This is only infinite at a zoom of 1, and is never negative or NaN.
fn distance(low: Coordinate, high: Coordinate, zoom: F64) -> F64 {
  claim if low <= high and 0.0 < zoom <= 1.0 { result >= 0.0 }
  claim if zoom == zoomed_out { result <= 2e38 }

  proof zooming_out_bounds(low)
  proof zooming_out_bounds(high)
  high * zoom - low * zoom
}

// Returns the box that holds just one point.
pub fn around(point: [Coordinate]) -> List<Range> {
  claim is_around(result, point)

  point.map(x => Range { low: x, high: x })
}

pub fn encloses(box: [Range], point: [Coordinate]) -> Bool {
  require point.size == box.size

  every d in 0..box.size { box[d].has(point[d]) }
}

// Makes `box` the smallest one that holds both of the others.
pub fn fit(edit box: [Range], a: [Range], b: [Range]) {
  require a.size == box.size, b.size == box.size

  claim is_fitted(box, a, b)

  for d in 0..box.size {
    box[d] = Range {
      low: if a[d].low < b[d].low { a[d].low } else { b[d].low },
      high: if a[d].high > b[d].high { a[d].high } else { b[d].high },
    }
  }
}

// At this zoom every coordinate is under 1e38, which is small enough for the prover to see that no
// sum overflows. It's only used on sides that add up to 1e308, beside which what it rounds away has
// no chance of being cut.
const zoomed_out = 2.0.powi(-900)

pub fn stretch(box: [Range], point: [Coordinate]) -> Stretch {
  require point.size == box.size
  proved require every range in box { range.low <= range.high }

  claim 0.0 <= result.gaps <= result.sides and result.sides.is_finite()
  claim every d, range in box { 0.0 <= range.gap(point[d], result.zoom) <= result.gaps }

  actual = stretch_at(box, point, 1.0)
  if actual.sides.is_finite() { actual } else { stretch_at(box, point, zoomed_out) }
}

fn stretch_at(box: [Range], point: [Coordinate], zoom: F64) -> Stretch {
  require point.size == box.size
  proved require zoom == 1.0 or zoom == zoomed_out
  proved require every range in box { range.low <= range.high }

  claim 0.0 <= result.gaps <= result.sides and identical(result.zoom, zoom)
  claim every d, range in box { 0.0 <= range.gap(point[d], zoom) <= result.gaps }
  claim if zoom == zoomed_out { result.sides <= 1e57 }

  var gaps = 0.0, sides = 0.0
  for d, range in box {
    invariant 0.0 <= gaps <= sides
    invariant every before in 0..d { 0.0 <= box[before].gap(point[before], zoom) <= gaps }

    // A float this large is so coarse that adding another side leaves it as it is.
    invariant if zoom == zoomed_out { sides <= 1e57 }

    gap = range.gap(point[d], zoom)
    side = gap + distance(range.low, range.high, zoom)
    prove 0.0 <= gap <= side
    prove gaps + gap <= sides + gap <= sides + side
    gaps += gap
    sides += side
  }

  Stretch { gaps, sides, zoom }
}

// Returns the chance that the cut separates the point from the box.
pub fn Stretch.chance(self) -> F64 {
  claim if 0.0 <= @gaps <= @sides and @sides.is_finite() { 0.0 <= result <= 1.0 }

  if @gaps == 0.0 { 0.0 } else { @gaps / @sides }
}

// Returns the cut that's a fraction of the way along the gaps between a box and a point outside it.
pub fn separating_cut(box: [Range], point: [Coordinate], fraction: F64) -> Cut {
  require point.size == box.size, not encloses(box, point)
  proved require every range in box { range.low <= range.high }

  claim separates(result, box, point)

  Stretch { gaps, zoom, .. } = stretch(box, point)

  // If rounding takes the fraction past the end of the last gap, that gap is the one that's cut.
  var dimension = 0, depth = 0.0, ahead = fraction * gaps
  for d, range in box {
    invariant dimension < box.size
    invariant not box[dimension].has(point[dimension])
      or every before in 0..d { box[before].has(point[before]) }

    if range.has(point[d]) { continue }
    gap = range.gap(point[d], zoom)
    (dimension, depth) = (d, ahead / gap)
    if ahead < gap { break }
    ahead -= gap
  }

  range = box[dimension]
  x = point[dimension]
  position = if x < range.low {
    between(x, range.low, depth)
  } else {
    between(range.high, x, depth)
  }

  Cut { dimension, position }
}

// Returns the position that's a fraction of the way from low to high. It's always below high, even
// after rounding, since a cut at high would send both ends to the left.
fn between(low: Coordinate, high: Coordinate, fraction: F64) -> F64 {
  require low < high

  claim low <= result < high

  position = low * (1.0 - fraction) + high * fraction  // `high - low` could overflow.
  if low <= position < high { position } else { low }
}

// The claims are written in terms of these definitions, which are never compiled.

pub spec fn is_around(box: [Range], point: [Coordinate]) -> Bool {
  box.size == point.size
    and every d, range in box { range.low == point[d] and range.high == point[d] }
}

// Whether `box` is the smallest one that holds both of the others.
pub spec fn is_fitted(box: [Range], a: [Range], b: [Range]) -> Bool {
  a.size == box.size and b.size == box.size and every d, range in box {
    range.low <= a[d].low
      and range.low <= b[d].low
      and (range.low == a[d].low or range.low == b[d].low)
      and range.high >= a[d].high
      and range.high >= b[d].high
      and (range.high == a[d].high or range.high == b[d].high)
  }
}

// Whether the cut has the point on one side, and the whole box on the other.
pub spec fn separates(cut: Cut, box: [Range], point: [Coordinate]) -> Bool {
  d = cut.dimension
  d < box.size
    and d < point.size
    and (point[d] <= cut.position < box[d].low or box[d].high <= cut.position < point[d])
}

// Whether the cut has all of one box on its left, and all of the other on its right.
pub spec fn divides(cut: Cut, left: [Range], right: [Range]) -> Bool {
  d = cut.dimension
  d < left.size and d < right.size and left[d].high <= cut.position < right[d].low
}

// Whether `box` is the smallest one that holds both `before` and the point.
pub spec fn is_stretched(box: [Range], before: [Range], point: [Coordinate]) -> Bool {
  before.size == box.size and point.size == box.size and every d, range in box {
    range.low == (if point[d] < before[d].low { point[d] } else { before[d].low })
      and range.high == (if point[d] > before[d].high { point[d] } else { before[d].high })
  }
}

pub spec fn is_within(inner: [Range], outer: [Range]) -> Bool {
  inner.size == outer.size
    and every d, range in inner { outer[d].low <= range.low and range.high <= outer[d].high }
}

proof fn zooming_out_bounds(x: Coordinate) {
  claim -1e38 <= x * zoomed_out <= 1e38

  prove -F64.max_value() * zoomed_out <= x * zoomed_out <= F64.max_value() * zoomed_out
}
