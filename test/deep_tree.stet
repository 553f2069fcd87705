// Checks that a tree can be as deep as a large sample, which would overflow the stack if anything
// recursed over it.

import oddness { Detector, Dimension, Settings }

// A million levels overflowed the stack under `stet run`. A script is optimized, and needs more.
const sample_size = 2_000_000

fn main() {
  // Each record is below all the others, and a draw of 0 cuts it off at the root. That leaves the
  // first record at the bottom of a chain.
  var detector = Detector([Dimension { name: "x" }], Settings { trees: 1, sample_size })
  for i in 0..sample_size { _ = detector.observe([F64(-i)], () => 0.0) }
  var twin = copy detector

  // This is scored and inserted at the bottom, and then the first record is removed from there.
  verdict = detector.observe([0.0], () => 0.0)
  if not 0.0 < verdict.score < 1e-5 { panic("a duplicate isn't odd") }

  // Here the removal takes a whole leaf away, so every box above it shrinks.
  _ = twin.observe([-0.5], () => 0.0)
  if not twin.assess([1e6]).score > detector.assess([1e6]).score { panic("0 wasn't forgotten") }
}
