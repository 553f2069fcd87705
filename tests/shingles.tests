// Checks which records make up a shingle, and what gaps do.

import oddness { Detector, Settings }
import ./helpers {
  Numbers, alarms, cycling, flagged, level, observe_all, of_size, plane, small, small_shingles,
  zeros,
}

test "a repeat in an alternating stream is flagged with a size of 2, and missed with 1" {
  var paired = of_size(2), single = of_size(1)
  verdicts = observe_all(edit paired, cycling(2) + [1.0])
  expect verdicts[1000].score == 0.5 and verdicts[1000].rank == 1
  expect flagged(verdicts) == [1001] and alarms(verdicts) == [1001]

  unpaired = observe_all(edit single, cycling(2) + [1.0])
  expect unpaired[1000].score.to_fixed(5) == "0.00388" and flagged(unpaired) == []
}

test "a record that's refused or only assessed joins no shingle" {
  var detector = of_size(2)
  _ = observe_all(edit detector, cycling(2))
  verdict = detector.assess([1.0])

  _ = detector.assess([0.0])
  expect detector.observe([F64.nan()], () => 0.5) fails :not_finite("level")
  expect detector.observe([0.0], () => 1.0) fails :bad_random(_)
  expect detector.observe([1.0], () => 0.5) == verdict and verdict.score == 0.5
}

// Observes a 0. Returns how many random numbers that took, and whether it got a rank.
fn observe_zero(edit detector: Detector) -> (Int, Bool) {
  var numbers = Numbers()
  verdict = detector.observe([0.0], () => numbers.next())
  (numbers.taken, verdict.rank is not none)
}

test "the first records take no random numbers, and don't count toward warm-up" {
  var detector = Detector(level, small_shingles)
  for number in 1..=12 {
    expect observe_zero(edit detector) == (if number <= 2 { 0 } else { 2 }, number >= 9)
    expect detector.is_warming_up() == (number < 8)
  }
}

test "a gap keeps the progress of warm-up, and the records after it add none" {
  var detector = Detector(level, small_shingles)
  for number in 1..=14 {
    if number == 6 { detector.mark_gap() }
    expect observe_zero(edit detector)
      == (if number is 1 | 2 | 6 | 7 { 0 } else { 2 }, number >= 11)
    expect detector.is_warming_up() == (number < 10)
  }
}

test "the two sides of a gap aren't joined, however often it's marked" {
  var detector = of_size(2)
  before = observe_all(edit detector, cycling(2))
  for _ in 0..each(1, 2) { detector.mark_gap() }
  expect detector.observe([F64.nan()], () => 0.5) fails :not_finite("level")
  expect not detector.is_warming_up()

  after = observe_all(edit detector, [1.0, 0.0, 1.0])
  expect after[0].score == 0.0 and after[0].rank is none
  expect after[1..].all(verdict => verdict.score.to_fixed(5) == "0.00388" and verdict.rank == 501)
  expect flagged(before + after) == []
}

test "marking a gap twice is the same as once, and does nothing with a size of 1" {
  shingle_size = each(1, 2, 5)
  var detector = Detector(plane, Settings { ..small, shingle_size })
  for _ in 0..each(0, 3, 20) { _ = detector.observe([0.0, 0.0], () => 0.5) }
  _ = detector.observe([3.0, 1.0], () => 0.5)

  before = copy detector
  detector.mark_gap()
  expect (detector == before) == (shingle_size == 1)
  once = copy detector
  detector.mark_gap()
  expect detector == once
}

test "a fault between two gaps is never scored, if it's shorter than a shingle" {
  var detector = of_size(12), verdicts = observe_all(edit detector, zeros(1000))
  for values in [List.filled(11, 1e6), zeros(12)] {
    detector.mark_gap()
    for x in values {
      expect not detector.is_warming_up()
      verdicts.append(observe_all(edit detector, [x]))
    }
  }

  expect verdicts[1000..1022].all(verdict => verdict.score == 0.0 and verdict.rank is none)
  expect verdicts[1022].score == 0.0 and verdicts[1022].rank == 501
  expect flagged(verdicts) == []
}

test "with a size of 12 and the defaults, record 768 is the first with a rank" {
  var detector = of_size(12)
  for number in 1..=768 { expect observe_zero(edit detector).1 == (number == 768) }
}

test "a blip is flagged for as long as it's in the shingle, and is blamed as it ages" {
  var detector = of_size(3)
  verdicts = observe_all(edit detector, zeros(1000) + [1.0] + zeros(10))
  expect flagged(verdicts) == [1001, 1002, 1003] and alarms(verdicts) == [1001]
  expect verdicts[1000..1003].map(verdict => verdict.score.to_fixed(3))
    == ["1.000", "0.998", "0.996"]
  for age, verdict in verdicts[1000..1003] {
    expect verdict.by_age == List.filled_by(3, i => if i == age { verdict.score } else { 0.0 })
  }
}
