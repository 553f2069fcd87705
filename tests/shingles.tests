// Checks streams whose records are scored in shingles.

import math { tau }
import oddness { Detector, Dimension, Settings }
import random
import ./helpers {
  Numbers, alarms, cycling, flagged, level, observe_all, of_size, small_shingles, zeros,
}

test "a repeat in an alternating stream is flagged with a size of 2, and missed with 1" {
  var paired = of_size(2), single = of_size(1)
  verdicts = observe_all(edit paired, cycling(2) + [1.0])
  expect verdicts[1000].score == 0.5 and verdicts[1000].rank == 1
  expect flagged(verdicts) == [1001] and alarms(verdicts) == [1001]

  unpaired = observe_all(edit single, cycling(2) + [1.0])
  expect unpaired[1000].score.to_fixed(5) == "0.00388" and flagged(unpaired) == []
}

test "a record that's refused or only assessed joins no shingle" {
  var detector = of_size(2)
  _ = observe_all(edit detector, cycling(2))
  verdict = detector.assess([1.0])

  _ = detector.assess([0.0])
  expect detector.observe([F64.nan()], () => 0.5) fails :not_finite("level")
  expect detector.observe([0.0], () => 1.0) fails :bad_random(_)
  expect detector.observe([1.0], () => 0.5) == verdict and verdict.score == 0.5
}

// Observes a 0. Returns how many random numbers that took, and whether it got a rank.
fn observe_zero(edit detector: Detector) -> (Int, Bool) {
  var numbers = Numbers()
  verdict = detector.observe([0.0], () => numbers.next())
  (numbers.taken, verdict.rank is not none)
}

test "the first records take no random numbers, and don't count toward warm-up" {
  var detector = Detector(level, small_shingles)
  for number in 1..=12 {
    expect observe_zero(edit detector) == (if number <= 2 { 0 } else { 2 }, number >= 9)
    expect detector.is_warming_up() == (number < 8)
  }
}

test "a gap keeps the progress of warm-up, and the records after it add none" {
  var detector = Detector(level, small_shingles)
  for number in 1..=14 {
    if number == 6 { detector.mark_gap() }
    expect observe_zero(edit detector)
      == (if number is 1 | 2 | 6 | 7 { 0 } else { 2 }, number >= 11)
    expect detector.is_warming_up() == (number < 10)
  }
}

test "the two sides of a gap aren't joined, however often it's marked" {
  var detector = of_size(2)
  before = observe_all(edit detector, cycling(2))
  for _ in 0..each(1, 2) { detector.mark_gap() }
  expect detector.observe([F64.nan()], () => 0.5) fails :not_finite("level")
  expect not detector.is_warming_up()

  after = observe_all(edit detector, [1.0, 0.0, 1.0])
  expect after[0].score == 0.0 and after[0].rank is none
  expect after[1..].all(verdict => verdict.score.to_fixed(5) == "0.00388" and verdict.rank == 501)
  expect flagged(before + after) == []
}

test "with a size of 12 and the defaults, record 768 is the first with a rank" {
  var detector = of_size(12)
  for number in 1..=768 { expect observe_zero(edit detector).1 == (number == 768) }
}

test "a blip is flagged for as long as it's in the shingle, and is blamed as it ages" {
  var detector = of_size(3)
  verdicts = observe_all(edit detector, zeros(1000) + [1.0] + zeros(10))
  expect flagged(verdicts) == [1001, 1002, 1003] and alarms(verdicts) == [1001]
  expect verdicts[1000..1003].map(verdict => verdict.score.to_fixed(3))
    == ["1.000", "0.998", "0.996"]
  for age, verdict in verdicts[1000..1003] {
    expect verdict.by_age == List.filled_by(3, i => if i == age { verdict.score } else { 0.0 })
  }
}

test "a score is split by dimension across the shingle, and by age across the dimensions" {
  dimensions = [Dimension { name: "a" }, Dimension { name: "b", scale: 10.0 }]
  var detector = Detector(dimensions, Settings { shingle_size: 2 }), rng = random.new(1)
  for _ in 0..1000 { _ = detector.observe([0.0, 0.0], () => rng.float()) }
  detector.mark_gap()

  first = detector.observe([5.0, 20.0], () => rng.float())
  expect first.score == 0.0 and first.culprits() == [] and not first.is_flagged

  second = detector.observe([1.0, 20.0], () => rng.float())
  expect second.is_alarm
  expect second.score.to_fixed(9) == "1.000000000" and second.culprits() == ["a", "b"]
  expect second.breakdown.map(part => part.amount.to_fixed(3)) == ["0.600", "0.400"]
  expect second.by_age.map(amount => amount.to_fixed(3)) == ["0.300", "0.700"]
}

test "a second fault raises its own alarm once the shingle has passed the first alarm's" {
  var detector = of_size(3)
  verdicts = observe_all(edit detector, zeros(1000) + [1.0, 0.0, 1000.0] + zeros(10))
  expect flagged(verdicts) == [1001, 1002, 1003, 1004, 1005]
  expect alarms(verdicts) == [1001, 1004]
}

test "an alarm from before a gap holds back none after it" {
  var detector = of_size(3)
  before = observe_all(edit detector, zeros(1000) + [1.0])
  detector.mark_gap()
  verdicts = before + observe_all(edit detector, [1000.0] + zeros(4))
  expect flagged(verdicts) == [1001, 1004] and alarms(verdicts) == [1001, 1004]
}

test "a flag that scores more than twice the latest alarm is another" {
  var detector = of_size(2)
  verdicts = observe_all(edit detector, cycling(4) + [3.0, 1000.0, 0.0])
  expect flagged(verdicts) == [1001, 1002, 1003] and alarms(verdicts) == [1001, 1002]
  expect verdicts[1000].score.to_fixed(1) == "0.3"
  expect verdicts[1001..].map(verdict => verdict.score.to_fixed(3)) == ["0.997", "0.996"]
}

test "a flag that scores just under twice the latest alarm isn't another" {
  var detector = of_size(2)
  verdicts = observe_all(edit detector, cycling(2) + [1.0, 1000.0])
  expect verdicts[1000].score == 0.5 and verdicts[1001].score.to_fixed(3) == "0.999"
  expect flagged(verdicts) == [1001, 1002] and alarms(verdicts) == [1001]
}

test "nor is one that scores exactly twice as much" {
  var detector = of_size(2)
  verdicts = observe_all(edit detector, cycling(2) + [1.0, 1e300])
  expect verdicts[1000].score == 0.5 and verdicts[1001].score == 1.0
  expect flagged(verdicts) == [1001, 1002] and alarms(verdicts) == [1001]
}

test "a wave that drops to its midline is caught in at least 25 of 30 trials" {
  set_time_limit(120s)
  var rng = random.new(1), caught = 0
  for _ in 0..30 {
    var detector = of_size(12)
    for t in 0..1000 + rng.below(501) {
      _ = detector.observe([(tau * F64(t) / 48.0).sin() + 0.03 * rng.normal()], () => rng.float())
    }

    verdicts = zeros(5).map(x => detector.observe([x], () => rng.float()))
    if flagged(verdicts) != [] { caught += 1 }
  }

  expect caught >= 25
}

test "a fault between two gaps is never scored, if it's shorter than a shingle" {
  var detector = of_size(12), verdicts = observe_all(edit detector, zeros(1000))
  for values in [List.filled(11, 1e6), zeros(12)] {
    detector.mark_gap()
    for x in values {
      expect not detector.is_warming_up()
      verdicts.append(observe_all(edit detector, [x]))
    }
  }

  expect verdicts[1000..1022].all(verdict => verdict.score == 0.0 and verdict.rank is none)
  expect verdicts[1022].score == 0.0 and verdicts[1022].rank == 501
  expect flagged(verdicts) == []
}

test "a tiny blip delays the alarm for a huge spike that follows it" {
  var detector = of_size(12)
  verdicts = observe_all(edit detector, zeros(1000) + [0.001, 1e6] + zeros(20))
  expect flagged(verdicts) == List.filled_by(13, age => 1001 + age)
  expect alarms(verdicts) == [1001, 1013]
}
