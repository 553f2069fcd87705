import random

test "rounded parts add up exactly, and hardly move" (seed: u32) {
  // Some parts are 0, and some are too small to show in the sum.
  var rng = random.new(seed)
  parts = List.filled_by(1 + rng.below(12), _ => {
    rng.float() / 16.0 * [0.0, 1e-30, 1e-15, 0.3, 1.0][rng.below(5)]
  })

  whole = parts.sum() * (1.0 + each(-4.0, -1.0, 0.0, 1.0, 4.0) * F64.epsilon())
  var rounded = copy parts
  round_parts(edit rounded, whole)
  expect rounded.sum() == whole
  for i, part in parts {
    expect (rounded[i] - part).abs() <= if part == 0.0 { 0.0 } else { 1e-14 * whole }
  }
}
