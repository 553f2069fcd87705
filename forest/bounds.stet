// Bounding boxes, and the random cuts that separate a point from one.
//
// The forest's points are shingles, so it has an axis for each value of a shingle. It knows nothing
// of the user's dimensions.

pub type Coordinate = F64 where it.is_finite()
pub type Point = List<Coordinate>

// A random number, drawn uniformly.
pub type Draw = F64 where 0.0 <= it < 1.0

// One axis of a bounding box. Both ends are included.
pub data Range { low: Coordinate, high: Coordinate }

// A point goes to the left of a cut if it's at or below the cut's position.
pub data Cut { axis: Size, position: F64 }

// What a random cut would do to a box that has been stretched to reach a point. It's chosen
// uniformly along all the box's sides laid end to end, and separates the point if it falls in a
// gap.
pub data Stretch {
  gaps: F64,   // How far the point is outside the box, summed over the axes.
  sides: F64,  // The sum of the stretched box's sides, which includes the gaps.
  zoom: F64,   // What the coordinates were multiplied by, to keep those sums finite.
}

pub fn Cut.sends_left(self, point: [Coordinate]) -> Bool {
  require @axis < point.size

  point[@axis] <= @position
}

pub fn Range.has(self, x: Coordinate) -> Bool { @low <= x <= @high }

// Returns how far x is outside the range, or 0 if it's inside.
pub fn Range.gap(self, x: Coordinate, zoom: F64) -> F64 {
  if x < @low {
    distance(x, @low, zoom)
  } else if x > @high {
    distance(@high, x, zoom)
  } else {
    0.0
  }
}

// This is only infinite at a zoom of 1, and is never negative or NaN.
fn distance(low: Coordinate, high: Coordinate, zoom: F64) -> F64 {
  claim if low <= high and 0.0 < zoom <= 1.0 { result >= 0.0 }
  claim if zoom == zoomed_out { result <= 2e38 }

  proof zooming_out_bounds(low)
  proof zooming_out_bounds(high)
  high * zoom - low * zoom
}

// Returns the box that holds just one point.
pub fn around(point: [Coordinate]) -> List<Range> {
  claim is_around(result, point)

  point.map(x => Range { low: x, high: x })
}

pub fn encloses(box: [Range], point: [Coordinate]) -> Bool {
  require point.size == box.size

  every axis in 0..box.size { box[axis].has(point[axis]) }
}

// Makes `box` the smallest one that holds both of the others.
pub fn fit(edit box: [Range], a: [Range], b: [Range]) {
  require a.size == box.size, b.size == box.size

  claim is_fitted(box, a, b)

  for axis in 0..box.size {
    box[axis] = Range {
      low: if a[axis].low < b[axis].low { a[axis].low } else { b[axis].low },
      high: if a[axis].high > b[axis].high { a[axis].high } else { b[axis].high },
    }
  }
}

// At this zoom every coordinate is under 1e38, which is small enough for the prover to see that no
// sum overflows. It's only used on sides that add up to 1e308, beside which what it rounds away has
// no chance of being cut.
const zoomed_out = 2.0.powi(-900)

pub fn stretch(box: [Range], point: [Coordinate]) -> Stretch {
  require point.size == box.size
  proved require every range in box { range.low <= range.high }

  claim 0.0 <= result.gaps <= result.sides and result.sides.is_finite()
  claim every axis, range in box { 0.0 <= range.gap(point[axis], result.zoom) <= result.gaps }

  actual = stretch_at(box, point, 1.0)
  if actual.sides.is_finite() { actual } else { stretch_at(box, point, zoomed_out) }
}

fn stretch_at(box: [Range], point: [Coordinate], zoom: F64) -> Stretch {
  require point.size == box.size
  proved require zoom == 1.0 or zoom == zoomed_out
  proved require every range in box { range.low <= range.high }

  claim 0.0 <= result.gaps <= result.sides and identical(result.zoom, zoom)
  claim every axis, range in box { 0.0 <= range.gap(point[axis], zoom) <= result.gaps }
  claim if zoom == zoomed_out { result.sides <= 1e57 }

  var gaps = 0.0, sides = 0.0
  for axis, range in box {
    invariant 0.0 <= gaps <= sides
    invariant every before in 0..axis { 0.0 <= box[before].gap(point[before], zoom) <= gaps }

    // A float this large is so coarse that adding another side leaves it as it is.
    invariant if zoom == zoomed_out { sides <= 1e57 }

    gap = range.gap(point[axis], zoom)
    side = gap + distance(range.low, range.high, zoom)
    prove 0.0 <= gap <= side
    prove gaps + gap <= sides + gap <= sides + side
    gaps += gap
    sides += side
  }

  Stretch { gaps, sides, zoom }
}

// Returns the chance that the cut separates the point from the box.
pub fn Stretch.chance(self) -> F64 {
  claim if 0.0 <= @gaps <= @sides and @sides.is_finite() { 0.0 <= result <= 1.0 }

  if @gaps == 0.0 { 0.0 } else { @gaps / @sides }
}

// Returns the cut that's a fraction of the way along the gaps between a box and a point outside it.
pub fn separating_cut(box: [Range], point: [Coordinate], fraction: F64) -> Cut {
  require point.size == box.size, not encloses(box, point)
  proved require every range in box { range.low <= range.high }

  claim separates(result, box, point)

  Stretch { gaps, zoom, .. } = stretch(box, point)

  // If rounding takes the fraction past the end of the last gap, that gap is the one that's cut.
  var chosen = 0, depth = 0.0, ahead = fraction * gaps
  for axis, range in box {
    invariant chosen < box.size
    invariant not box[chosen].has(point[chosen])
      or every before in 0..axis { box[before].has(point[before]) }

    if range.has(point[axis]) { continue }
    gap = range.gap(point[axis], zoom)
    (chosen, depth) = (axis, ahead / gap)
    if ahead < gap { break }
    ahead -= gap
  }

  range = box[chosen]
  x = point[chosen]
  position = if x < range.low {
    between(x, range.low, depth)
  } else {
    between(range.high, x, depth)
  }

  Cut { axis: chosen, position }
}

// Returns the position that's a fraction of the way from low to high. It's always below high, even
// after rounding, since a cut at high would send both ends to the left.
fn between(low: Coordinate, high: Coordinate, fraction: F64) -> F64 {
  require low < high

  claim low <= result < high

  position = low * (1.0 - fraction) + high * fraction  // `high - low` could overflow.
  if low <= position < high { position } else { low }
}

// The claims are written in terms of these definitions, which are never compiled.

pub spec fn is_around(box: [Range], point: [Coordinate]) -> Bool {
  box.size == point.size
    and every axis, range in box { range.low == point[axis] and range.high == point[axis] }
}

// Whether `box` is the smallest one that holds both of the others.
pub spec fn is_fitted(box: [Range], a: [Range], b: [Range]) -> Bool {
  a.size == box.size and b.size == box.size and every axis, range in box {
    range.low <= a[axis].low
      and range.low <= b[axis].low
      and (range.low == a[axis].low or range.low == b[axis].low)
      and range.high >= a[axis].high
      and range.high >= b[axis].high
      and (range.high == a[axis].high or range.high == b[axis].high)
  }
}

// Whether the cut has the point on one side, and the whole box on the other.
pub spec fn separates(cut: Cut, box: [Range], point: [Coordinate]) -> Bool {
  axis = cut.axis
  axis < box.size
    and axis < point.size
    and (point[axis] <= cut.position < box[axis].low
      or box[axis].high <= cut.position < point[axis])
}

// Whether the cut has all of one box on its left, and all of the other on its right.
pub spec fn divides(cut: Cut, left: [Range], right: [Range]) -> Bool {
  axis = cut.axis
  axis < left.size and axis < right.size and left[axis].high <= cut.position < right[axis].low
}

// Whether `box` is the smallest one that holds both `before` and the point.
pub spec fn is_stretched(box: [Range], before: [Range], point: [Coordinate]) -> Bool {
  before.size == box.size and point.size == box.size and every axis, range in box {
    range.low == (if point[axis] < before[axis].low { point[axis] } else { before[axis].low })
      and range.high
        == (if point[axis] > before[axis].high { point[axis] } else { before[axis].high })
  }
}

pub spec fn is_within(inner: [Range], outer: [Range]) -> Bool {
  inner.size == outer.size and every axis, range in inner {
    outer[axis].low <= range.low and range.high <= outer[axis].high
  }
}

proof fn zooming_out_bounds(x: Coordinate) {
  claim -1e38 <= x * zoomed_out <= 1e38

  prove -F64.max_value() * zoomed_out <= x * zoomed_out <= F64.max_value() * zoomed_out
}
