// Checks which dimensions a verdict names as its culprits.

import oddness { Contribution, Detector, Dimension, Verdict }
import ./helpers { at_origin }

test "the culprits are the dimensions with a large part of the score, largest first" {
  detector = at_origin(4)
  expect detector.assess([0.0, 0.0]).culprits() == []
  expect detector.assess([1.0, 1.0]).culprits() == ["x", "y"]
  expect detector.assess([1.0, 3.0]).culprits() == ["y", "x"]
  expect detector.assess([1.0, 4.0]).culprits() == ["y"]
}

test "dimensions that share a name keep their own parts, and can both be culprits" {
  var detector = Detector([Dimension { name: "x" }, Dimension { name: "x" }])
  for _ in 0..4 { _ = detector.observe([0.0, 0.0], () => 0.5) }
  verdict = detector.assess([1.0, 3.0])
  expect verdict.score == 1.0 and verdict.breakdown.map(part => part.amount) == [0.25, 0.75]
  expect verdict.culprits() == ["x", "x"]
}

// Returns the culprits of a breakdown whose dimensions are named "0", "1" and so on.
fn culprits_of(amounts: [F64]) -> List<Text> {
  breakdown = List.filled_by(amounts.size, d => Contribution { name: "{d}", amount: amounts[d] })
  Verdict { score: amounts.sum(), breakdown, rank: none, is_flagged: false }.culprits()
}

test "a culprit needs a third of the largest part, and the next float down is too little" {
  expect culprits_of([0.125, 0.375]) == ["1", "0"]
  expect culprits_of([0.125.nextafter(0.0), 0.375]) == ["1"]
}

test "culprits are measured against the largest part, and not against the score or each other" {
  expect culprits_of([0.125, 0.125, 0.375, 0.125]) == ["2", "0", "1", "3"]
  expect culprits_of([0.1, 0.2, 0.4, 0.0, 0.3]) == ["2", "4", "1"]
  expect culprits_of([0.0, 5e-324]) == ["1"]
}
