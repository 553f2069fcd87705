// Checks that a spike, which puts a high score in the history for each shingle that holds it,
// doesn't hide the faults after it.

import oddness { Detector, Dimension, Settings }
import random
import ./helpers { alarms, cycling, flagged, level, observe_all, of_size, zeros }

test "a second spike is an alarm, though it ranks behind all the shingles of the first" {
  size = each(5, 12)
  second = each(3e6, 1e6)
  var detector = of_size(size)
  verdicts = observe_all(edit detector, zeros(1000) + [1e6] + zeros(99) + [second] + zeros(29))
  expect flagged(verdicts)
    == List.filled_by(size, age => 1001 + age) + List.filled_by(size, age => 1101 + age)
  expect alarms(verdicts) == [1001, 1101] and verdicts[1100].rank == size + 1
  if second == 1e6 { expect (verdicts[1100].score - 0.49).abs() < 0.015 }
}

test "a spike in one dimension doesn't hide a fault in another, even from warm-up" {
  (first, second) = each((800, 1200), (700, 1100))
  dimensions = [Dimension { name: "idle" }, Dimension { name: "noisy" }]
  var detector = Detector(dimensions, Settings { shingle_size: 12 }), rng = random.new(1)
  var records: List<List<F64>> = List.filled_by(1500, _ => [0.0, rng.normal()])
  records[first - 1][0] = 100.0
  records[second - 1][1] = 20.0

  verdict = detector.observe_list(records, () => rng.float())[second - 1]
  expect verdict.rank == 13 and verdict.is_alarm and verdict.culprits().first() == "noisy"
}

test "as many spikes as flag_top can still hide the next" {
  var detector = Detector(level, Settings { shingle_size: 2, flag_top: 2 })
  spike = [1e6] + zeros(99)
  verdicts = observe_all(edit detector, zeros(1000) + spike + spike + spike)
  expect flagged(verdicts) == [1001, 1002, 1101, 1102] and alarms(verdicts) == [1001, 1101]

  later = verdicts[1100..1102] + verdicts[1200..1202]
  expect later.map(verdict => verdict.score.to_fixed(2)) == ["0.50", "0.50", "0.33", "0.33"]
  expect later.map(verdict => verdict.rank) == [3, 4, 5, 6]
}

test "with shingles, a score of exactly 0.25 gets the extra places, and a lower one doesn't" {
  shingle_size = each(1, 2)
  settings = Settings { sample_size: 8, history_size: 10, flag_top: 2, shingle_size }
  var detector = Detector(level, settings)
  before = observe_all(edit detector, zeros(30))
  detector.mark_gap()
  verdicts = before + observe_all(edit detector, List.filled(5, 1.0))

  scored = verdicts[29 + shingle_size..][..4]
  expect scored.map(verdict => verdict.score) == [1.0, 0.4375, 0.25, 0.15625]
  expect scored.map(verdict => verdict.rank) == [1, 2, 3, 4]
  if shingle_size == 1 {
    expect flagged(verdicts) == [31, 32]
  } else {
    expect flagged(verdicts) == [32, 33, 34] and alarms(verdicts) == [32, 34]
  }
}

test "fewer spikes than flag_top never hide another, whatever the shingle's size" (seed: u32) {
  var rng = random.new(seed)
  (flag_top, shingle_size) = (1 + rng.below(5), 1 + rng.below(12))
  settings = Settings {
    trees: 1 + rng.below(4),
    sample_size: 4 * flag_top * shingle_size,
    history_size: flag_top * shingle_size + rng.below(100),
    flag_top,
    always_flag: none,
    shingle_size,
  }

  var detector = Detector(level, settings)
  while detector.is_warming_up() { _ = detector.observe([0.0], () => rng.float()) }

  // The spikes have any size and sign, and may be in the same shingle.
  for _ in 0..flag_top {
    spike = [-1.0, 1.0][rng.below(2)] * 10.0.powi(rng.below(7))
    for x in [spike] + zeros(rng.below(3 * shingle_size)) {
      verdict = detector.observe([x], () => rng.float())
      if verdict.score >= 0.25 { expect verdict.is_flagged }
    }
  }
}

test "in shingles of noise, a score below 0.25 still needs a rank of flag_top" {
  set_time_limit(120s)
  var detector = of_size(12), rng = random.new(1)
  for _ in 0..10_000 {
    verdict = detector.observe([rng.normal()], () => rng.float())
    if verdict.score < 0.25 {
      expect verdict.is_flagged
        == (verdict.rank is some(place) and place <= 5 and verdict.score >= 1.0 / 256.0)
    }
  }
}

test "with more places than the history has scores, even the last rank is flagged" {
  settings = Settings {
    shingle_size: 3,
    sample_size: 4,
    history_size: 2,
    flag_top: 1,
    always_flag: none,
  }

  var detector = Detector(level, settings)
  verdicts = observe_all(edit detector, zeros(8) + [1.0, 0.0, 0.0])
  expect verdicts[8..].map(verdict => verdict.score) == [1.0, 0.875, 0.75]
  expect verdicts[8..].map(verdict => verdict.rank) == [1, 2, 3]
  expect flagged(verdicts) == [9, 10, 11] and alarms(verdicts) == [9]
}

test "the extra places don't flag a score of 0.25 that's below 1 / sample_size" {
  settings = Settings { shingle_size: 2, sample_size: 2, history_size: 2, flag_top: 2 }
  var detector = Detector(level, settings)
  verdicts = observe_all(edit detector, cycling(2)[..12])
  expect verdicts[5..].all(verdict => verdict.score == 0.25 and verdict.rank == 3)
  expect flagged(verdicts) == []
}
