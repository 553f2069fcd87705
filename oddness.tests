// Checks the settings, and what observing a record learns. Each other rule has a file in tests/.

import random
import ./tests/helpers { Numbers, at_origin, plane }

test "the defaults are those in the README" {
  expect Settings {}
    == Settings { trees: 50, sample_size: 256, history_size: 500, flag_top: 5, always_flag: 0.9 }
  expect Settings {}.shingle_size == 1
  expect Dimension { name: "x" }.scale == 1.0
}

test "with no settings, a record takes 50 random numbers, and warm-up takes 756 records" {
  var detector = Detector(plane), records = 0, numbers = Numbers()
  while detector.is_warming_up() {
    records += 1
    _ = detector.observe([0.0, 0.0], () => numbers.next())
    expect numbers.taken == 50 * records
  }

  expect records == 756
}

test "a detector can't be set up with numbers that make no sense" {
  expect Positive.of(0) is none and Positive.of(1) == 1
  expect Scale.of(each(0.0, -1.0, F64.infinity(), F64.nan())) is none
  expect Threshold.of(each(0.0, -0.5, 1.0.nextafter(2.0), F64.nan())) is none
  expect Threshold.of(5e-324) is not none and Threshold.of(1.0) is not none
}

test "a record is scored before it's learned" {
  var detector = at_origin(4)
  expect detector.observe([3.0, 1.0], () => 0.5).score == 1.0

  // Now it has a twin, and the two are cut off from three others.
  expect detector.observe([3.0, 1.0], () => 0.5).score == 3.0 / 2.0 / 4.0
}

test "assessing a record changes nothing, and says what observing it will" {
  var detector = at_origin(each(0, 2, 6, 12))
  before = copy detector
  verdict = detector.assess([3.0, 1.0])
  expect detector == before
  expect detector.observe([3.0, 1.0], () => 0.5) == verdict
}

test "the forest gets the scaled record, and the random numbers in order" (seed: u32) {
  var detector = at_origin(0, [Dimension { name: "x", scale: 4.0 }, Dimension { name: "y" }])
  var alone = Forest(2, 3, 4), rng = random.new(seed), twin_rng = random.new(seed)
  for [x, y] in [[0.0, 0.0], [8.0, 1.0], [4.0, 5.0], [-4.0, 2.0], [20.0, -1.0], [1.0, 1.0]] {
    verdict = detector.observe([x, y], () => rng.float())
    expect verdict.breakdown.map(part => part.amount) == alone.displacement([x / 4.0, y])
    alone.learn([x / 4.0, y], [twin_rng.float(), twin_rng.float(), twin_rng.float()])
    expect detector.forest == alone
  }
}
