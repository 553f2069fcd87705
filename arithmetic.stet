// Numbers and sums that know nothing of forests or detectors.

pub type Positive = Int where it >= 1

// Takes parts that add up to the whole apart from rounding, and makes their sum from the left
// exact. A part of 0 stays 0.
pub fn round_parts(edit parts: [F64], whole: F64) {
  proved require whole >= 0.0 and whole.is_finite() and every part in parts { part >= 0.0 }

  claim every part in parts { 0.0 <= part <= whole }

  first = parts.find_where(part => part > 0.0) else return
  var remaining = whole
  for i in reverse first + 1..parts.size {
    invariant 0.0 <= remaining <= whole
    invariant every j, part in parts { 0.0 <= part and (part <= whole or first <= j < i) }

    // One of these two subtractions is exact, so `before + parts[i]` gives back `remaining`.
    before = max(remaining - parts[i], 0.0)
    parts[i] = remaining - before
    remaining = before
  }

  parts[first] = remaining
}
