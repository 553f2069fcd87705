import random

const plane = [Dimension { name: "x" }, Dimension { name: "y" }]

// Returns a small detector that has seen the origin this many times.
fn at_origin(count: Int, dimensions: [Dimension] = plane) -> Detector {
  var detector = Detector(dimensions, Settings { trees: 3, sample_size: 4 })
  for _ in 0..count { _ = detector.observe([0.0, 0.0], () => 0.5) }
  detector
}

test "the first record has nothing to stand out from" {
  expect at_origin(0).assess([5.0, 5.0]).score == 0.0
}

test "a record is scored before it's learned" {
  var detector = at_origin(4)
  expect detector.observe([3.0, 1.0], () => 0.5).score == 1.0

  // Now it has a twin, and the two are cut off from three others.
  expect detector.observe([3.0, 1.0], () => 0.5).score == 3.0 / 2.0 / 4.0
}

test "assessing a record changes nothing, and says what observing it will" {
  var detector = at_origin(each(0, 2, 9))
  before = copy detector
  verdict = detector.assess([3.0, 1.0])
  expect detector == before
  expect detector.observe([3.0, 1.0], () => 0.5) == verdict
}

test "the breakdown names each dimension, and measures it by its scale" {
  detector = at_origin(4, [Dimension { name: "bytes", scale: 1000.0 }, Dimension { name: "load" }])
  expect detector.assess([1000.0, -3.0]).breakdown
    == [Contribution { name: "bytes", amount: 0.25 }, Contribution { name: "load", amount: 0.75 }]
}

test "a bad record is refused, and changes nothing" {
  var detector = at_origin(5, [Dimension { name: "x" }, Dimension { name: "y", scale: 0.5 }])
  before = copy detector
  expect detector.observe([1.0], () => 0.5) fails :wrong_size(1, 2)
  expect detector.observe([1.0, 2.0, 3.0], () => 0.5) fails :wrong_size(3, 2)

  bad = each(F64.nan(), F64.infinity(), -F64.infinity(), F64.max_value())
  expect detector.observe([1.0, bad], () => 0.5) fails :not_finite("y")
  expect detector.assess([1.0, bad]) fails :not_finite("y")
  expect detector == before
}

test "a bad random number is refused, even for the last tree, and changes nothing" {
  var detector = at_origin(5), numbers: List<F64> = [each(1.0, -0.1, F64.nan()), 0.5, 0.5]
  before = copy detector
  expect detector.observe(
    [1.0, 1.0],
    () => numbers.pop() else panic("one for each tree"),
  ) fails :bad_random(_)
  expect detector == before
}

expect "{Problem.wrong_size(1, 2)}" == "the record has 1 value, but needs 2"

test "any finite record scores from 0 to 1, which its parts add up to" (
  records: List<[Coordinate; 2]>,
  seed: u32,
) {
  var detector = at_origin(0), rng = random.new(seed)
  for [x, y] in records {
    verdict = detector.observe([x, y], () => rng.float())
    expect 0.0 <= verdict.score <= 1.0 + 1e-12  // The sum is rounded.
    expect verdict.breakdown.all(part => part.amount >= 0.0)
    expect verdict.breakdown[0].amount + verdict.breakdown[1].amount == verdict.score
  }
}

test "the largest and smallest floats are scored like any others" {
  size = each(F64.max_value(), 5e-324)
  var detector = at_origin(0)
  for _ in 0..4 { _ = detector.observe([-size, -size], () => 0.5) }
  expect detector.observe([size, size], () => 0.5).breakdown.map(part => part.amount) == [0.5, 0.5]
  expect detector.assess([-size, size]).score.is_finite()
}
