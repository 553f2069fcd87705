// Checks a score, and how it's split by dimension and by age.

import oddness { Contribution, Detector, Dimension, Settings }
import random
import ../forest/bounds { Coordinate }
import ./helpers { at_origin, observe_all, of_size, plane, small, zeros }

test "the first record has nothing to stand out from" {
  expect at_origin(0).assess([5.0, 5.0]).score == 0.0
}

test "the breakdown names each dimension, and measures it by its scale" {
  detector = at_origin(4, [Dimension { name: "bytes", scale: 1000.0 }, Dimension { name: "load" }])
  expect detector.assess([1000.0, -3.0]).breakdown
    == [Contribution { name: "bytes", amount: 0.25 }, Contribution { name: "load", amount: 0.75 }]
}

test "a score is split by dimension across the shingle, and by age across the dimensions" {
  dimensions = [Dimension { name: "a" }, Dimension { name: "b", scale: 10.0 }]
  var detector = Detector(dimensions, Settings { shingle_size: 2 }), rng = random.new(1)
  for _ in 0..1000 { _ = detector.observe([0.0, 0.0], () => rng.float()) }
  detector.mark_gap()

  first = detector.observe([5.0, 20.0], () => rng.float())
  expect first.score == 0.0 and first.culprits() == [] and not first.is_flagged

  second = detector.observe([1.0, 20.0], () => rng.float())
  expect second.is_alarm
  expect second.score.to_fixed(9) == "1.000000000" and second.culprits() == ["a", "b"]
  expect second.breakdown.map(part => part.amount.to_fixed(3)) == ["0.600", "0.400"]
  expect second.by_age.map(amount => amount.to_fixed(3)) == ["0.300", "0.700"]
}

test "the smallest change from a flat stream is an alarm, and -0 is no change" {
  var detector = of_size(1)
  verdicts = observe_all(edit detector, zeros(1000) + [-0.0, 5e-324])
  (same, changed) = (verdicts[1000], verdicts[1001])
  expect same.score == 0.0 and same.rank == 501 and same.culprits() == []
  expect changed.score == 1.0 and changed.rank == 1 and changed.is_alarm
}

test "any finite record scores from 0 to 1, which its parts add up to" (
  records: List<[Coordinate; 2]>,
  seed: u32,
) {
  var detector = at_origin(0), rng = random.new(seed)
  for [x, y] in records {
    verdict = detector.observe([x, y], () => rng.float())
    expect 0.0 <= verdict.score <= 1.0
    expect verdict.breakdown.all(part => part.amount >= 0.0)
    expect verdict.breakdown[0].amount + verdict.breakdown[1].amount == verdict.score
  }
}

test "both splits of a shingle's score add up to it, for any finite records" (
  records: List<[Coordinate; 2]>,
  seed: u32,
) {
  var detector = Detector(plane, Settings { ..small, shingle_size: each(1, 3) })
  var rng = random.new(seed)
  for [x, y] in records {
    verdict = detector.observe([x, y], () => rng.float())
    expect 0.0 <= verdict.score <= 1.0
    for amounts in [verdict.by_age, verdict.breakdown.map(part => part.amount)] {
      expect amounts.all(amount => amount >= 0.0) and amounts.sum() == verdict.score
    }
  }
}

test "a record that's cut off from the whole sample scores exactly 1" {
  var detector = Detector(plane)
  _ = detector.observe([0.0, 0.0], () => 0.5)
  expect detector.assess([1.0, each(2.0, 4.0)]).score == 1.0
}

// Returns the scores of a stream that switches between two random records.
fn two_state_scores(
  states: [Bool],
  dimensions: Int,
  settings: Settings,
  edit rng: random.Rng,
) -> List<F64> {
  var detector = Detector(List.filled_by(dimensions, d => Dimension { name: "{d}" }), settings)
  (on, off) =
    (List.filled_by(dimensions, _ => rng.normal()), List.filled_by(dimensions, _ => rng.normal()))

  states.map(is_on => detector.observe(if is_on { on } else { off }, () => rng.float()).score)
}

// With two kinds of record, every tree has to cut between them, so only their counts matter. Ranks
// depend on ties, so the scores have to agree to the last bit.
test "a score doesn't depend on how it's split among the dimensions" (
  states: List<Bool>,
  seed: u32,
) {
  var rng = random.new(seed)
  settings = Settings { trees: 1 + rng.below(60), sample_size: 1 + rng.below(12) }
  unsplit = two_state_scores(states, 1, settings, edit rng)
  expect two_state_scores(states, 2 + rng.below(9), settings, edit rng) == unsplit
}

test "no spike scores above 1, however far out it is" (seed: u32) {
  var rng = random.new(seed)
  dimensions = List.filled_by(1 + rng.below(9), d => Dimension { name: "{d}" })
  var detector = Detector(dimensions, Settings { trees: 1 + rng.below(60) })
  for _ in 0..1 + rng.below(12) {
    _ = detector.observe(dimensions.map(_ => rng.normal()), () => rng.float())
  }

  for power in 12..20 {
    expect detector.assess(dimensions.map(_ => 10.0.powi(power) * rng.normal())).score <= 1.0
  }
}

test "the largest and smallest floats are scored like any others" {
  size = each(F64.max_value(), 5e-324)
  var detector = at_origin(0)
  for _ in 0..4 { _ = detector.observe([-size, -size], () => 0.5) }
  expect detector.observe([size, size], () => 0.5).breakdown.map(part => part.amount) == [0.5, 0.5]
  expect detector.assess([-size, size]).score.is_finite()
}
