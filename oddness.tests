import random
import ./tests/helpers { Numbers, at_origin, observe_all, of_size, plane, small, zeros }

test "the defaults are those in the README" {
  expect Settings {}
    == Settings { trees: 50, sample_size: 256, history_size: 500, flag_top: 5, always_flag: 0.9 }
  expect Settings {}.shingle_size == 1
  expect Dimension { name: "x" }.scale == 1.0
}

test "with no settings, a record takes 50 random numbers, and warm-up takes 756 records" {
  var detector = Detector(plane), records = 0, numbers = Numbers()
  while detector.is_warming_up() {
    records += 1
    _ = detector.observe([0.0, 0.0], () => numbers.next())
    expect numbers.taken == 50 * records
  }

  expect records == 756
}

test "a detector can't be set up with numbers that make no sense" {
  expect Positive.of(0) is none and Positive.of(1) == 1
  expect Scale.of(each(0.0, -1.0, F64.infinity(), F64.nan())) is none
  expect Threshold.of(each(0.0, -0.5, 1.0.nextafter(2.0), F64.nan())) is none
  expect Threshold.of(5e-324) is not none and Threshold.of(1.0) is not none
}

test "the first record has nothing to stand out from" {
  expect at_origin(0).assess([5.0, 5.0]).score == 0.0
}

test "a record is scored before it's learned" {
  var detector = at_origin(4)
  expect detector.observe([3.0, 1.0], () => 0.5).score == 1.0

  // Now it has a twin, and the two are cut off from three others.
  expect detector.observe([3.0, 1.0], () => 0.5).score == 3.0 / 2.0 / 4.0
}

test "assessing a record changes nothing, and says what observing it will" {
  var detector = at_origin(each(0, 2, 6, 12))
  before = copy detector
  verdict = detector.assess([3.0, 1.0])
  expect detector == before
  expect detector.observe([3.0, 1.0], () => 0.5) == verdict
}

test "marking a gap twice is the same as once, and does nothing with a size of 1" {
  shingle_size = each(1, 2, 5)
  var detector = Detector(plane, Settings { ..small, shingle_size })
  for _ in 0..each(0, 3, 20) { _ = detector.observe([0.0, 0.0], () => 0.5) }
  _ = detector.observe([3.0, 1.0], () => 0.5)

  before = copy detector
  detector.mark_gap()
  expect (detector == before) == (shingle_size == 1)
  once = copy detector
  detector.mark_gap()
  expect detector == once
}

test "the breakdown names each dimension, and measures it by its scale" {
  detector = at_origin(4, [Dimension { name: "bytes", scale: 1000.0 }, Dimension { name: "load" }])
  expect detector.assess([1000.0, -3.0]).breakdown
    == [Contribution { name: "bytes", amount: 0.25 }, Contribution { name: "load", amount: 0.75 }]
}

test "the forest gets the scaled record, and the random numbers in order" (seed: u32) {
  var detector = at_origin(0, [Dimension { name: "x", scale: 4.0 }, Dimension { name: "y" }])
  var alone = Forest(2, 3, 4), rng = random.new(seed), twin_rng = random.new(seed)
  for [x, y] in [[0.0, 0.0], [8.0, 1.0], [4.0, 5.0], [-4.0, 2.0], [20.0, -1.0], [1.0, 1.0]] {
    verdict = detector.observe([x, y], () => rng.float())
    expect verdict.breakdown.map(part => part.amount) == alone.displacement([x / 4.0, y])
    alone.learn([x / 4.0, y], [twin_rng.float(), twin_rng.float(), twin_rng.float()])
    expect detector.forest == alone
  }
}

test "any finite record scores from 0 to 1, which its parts add up to" (
  records: List<[Coordinate; 2]>,
  seed: u32,
) {
  var detector = at_origin(0), rng = random.new(seed)
  for [x, y] in records {
    verdict = detector.observe([x, y], () => rng.float())
    expect 0.0 <= verdict.score <= 1.0
    expect verdict.breakdown.all(part => part.amount >= 0.0)
    expect verdict.breakdown[0].amount + verdict.breakdown[1].amount == verdict.score
  }
}

test "both splits of a shingle's score add up to it, for any finite records" (
  records: List<[Coordinate; 2]>,
  seed: u32,
) {
  var detector = Detector(plane, Settings { ..small, shingle_size: each(1, 3) })
  var rng = random.new(seed)
  for [x, y] in records {
    verdict = detector.observe([x, y], () => rng.float())
    expect 0.0 <= verdict.score <= 1.0
    for amounts in [verdict.by_age, verdict.breakdown.map(part => part.amount)] {
      expect amounts.all(amount => amount >= 0.0) and amounts.sum() == verdict.score
    }
  }
}

test "a record that's cut off from the whole sample scores exactly 1" {
  var detector = Detector(plane)
  _ = detector.observe([0.0, 0.0], () => 0.5)
  expect detector.assess([1.0, each(2.0, 4.0)]).score == 1.0
}

// Returns the scores of a stream that switches between two random records.
fn two_state_scores(
  states: [Bool],
  dimensions: Int,
  settings: Settings,
  edit rng: random.Rng,
) -> List<F64> {
  var detector = Detector(List.filled_by(dimensions, d => Dimension { name: "{d}" }), settings)
  (on, off) =
    (List.filled_by(dimensions, _ => rng.normal()), List.filled_by(dimensions, _ => rng.normal()))

  states.map(is_on => detector.observe(if is_on { on } else { off }, () => rng.float()).score)
}

// With two kinds of record, every tree has to cut between them, so only their counts matter. Ranks
// depend on ties, so the scores have to agree to the last bit.
test "a score doesn't depend on how it's split among the dimensions" (
  states: List<Bool>,
  seed: u32,
) {
  var rng = random.new(seed)
  settings = Settings { trees: 1 + rng.below(60), sample_size: 1 + rng.below(12) }
  unsplit = two_state_scores(states, 1, settings, edit rng)
  expect two_state_scores(states, 2 + rng.below(9), settings, edit rng) == unsplit
}

test "no spike scores above 1, however far out it is" (seed: u32) {
  var rng = random.new(seed)
  dimensions = List.filled_by(1 + rng.below(9), d => Dimension { name: "{d}" })
  var detector = Detector(dimensions, Settings { trees: 1 + rng.below(60) })
  for _ in 0..1 + rng.below(12) {
    _ = detector.observe(dimensions.map(_ => rng.normal()), () => rng.float())
  }

  for power in 12..20 {
    expect detector.assess(dimensions.map(_ => 10.0.powi(power) * rng.normal())).score <= 1.0
  }
}

test "the largest and smallest floats are scored like any others" {
  size = each(F64.max_value(), 5e-324)
  var detector = at_origin(0)
  for _ in 0..4 { _ = detector.observe([-size, -size], () => 0.5) }
  expect detector.observe([size, size], () => 0.5).breakdown.map(part => part.amount) == [0.5, 0.5]
  expect detector.assess([-size, size]).score.is_finite()
}

test "the culprits are the dimensions with a large part of the score, largest first" {
  detector = at_origin(4)
  expect detector.assess([0.0, 0.0]).culprits() == []
  expect detector.assess([1.0, 1.0]).culprits() == ["x", "y"]
  expect detector.assess([1.0, 3.0]).culprits() == ["y", "x"]
  expect detector.assess([1.0, 4.0]).culprits() == ["y"]
}

// Returns the culprits of a breakdown whose dimensions are named "0", "1" and so on.
fn culprits_of(amounts: [F64]) -> List<Text> {
  breakdown = List.filled_by(amounts.size, d => Contribution { name: "{d}", amount: amounts[d] })
  Verdict { score: amounts.sum(), breakdown, rank: none, is_flagged: false }.culprits()
}

test "a culprit needs a third of the largest part, and the next float down is too little" {
  expect culprits_of([0.125, 0.375]) == ["1", "0"]
  expect culprits_of([0.125.nextafter(0.0), 0.375]) == ["1"]
}

test "culprits are measured against the largest part, and not against the score or each other" {
  expect culprits_of([0.125, 0.125, 0.375, 0.125]) == ["2", "0", "1", "3"]
  expect culprits_of([0.1, 0.2, 0.4, 0.0, 0.3]) == ["2", "4", "1"]
  expect culprits_of([0.0, 5e-324]) == ["1"]
}

test "dimensions that share a name keep their own parts, and can both be culprits" {
  var detector = Detector([Dimension { name: "x" }, Dimension { name: "x" }])
  for _ in 0..4 { _ = detector.observe([0.0, 0.0], () => 0.5) }
  verdict = detector.assess([1.0, 3.0])
  expect verdict.score == 1.0 and verdict.breakdown.map(part => part.amount) == [0.25, 0.75]
  expect verdict.culprits() == ["x", "x"]
}

test "the smallest change from a flat stream is an alarm, and -0 is no change" {
  var detector = of_size(1)
  verdicts = observe_all(edit detector, zeros(1000) + [-0.0, 5e-324])
  (same, changed) = (verdicts[1000], verdicts[1001])
  expect same.score == 0.0 and same.rank == 501 and same.culprits() == []
  expect changed.score == 1.0 and changed.rank == 1 and changed.is_alarm
}
