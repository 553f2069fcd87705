// Checks the rule for ranks and flags: first as a whole, and then each of its conditions.

import oddness { Detector, Dimension, Settings, Threshold, Verdict }
import random
import ./helpers {
  alarms, at_origin, cycling, flagged, level, observe_all, of_size, plane, small_settings, zeros,
}

// Returns a stream of zeros with blips of many sizes, which may be rare or frequent.
fn with_blips(count: Int, edit rng: random.Rng) -> List<F64> {
  spacing = 2 + rng.below(30)
  List.filled_by(count, _ => {
    if rng.below(spacing) == 0 { 10.0.powi(rng.below(4)) } else { 0.0 }
  })
}

test "a rank is the score's place among the scores before it, behind any that tie" (seed: u32) {
  var detector = at_origin(0), rng = random.new(seed), earlier = List<F64>()
  for _ in 0..30 {
    verdict = detector.observe([F64(rng.below(3)), F64(rng.below(2))], () => rng.float())
    standings = earlier.last_items(5).sorted().reversed()
    place = 1 + (standings.find_where(score => score < verdict.score) else 5)
    expect verdict.rank == if earlier.size < 4 + 5 { none } else { place }
    earlier.push(verdict.score)
  }
}

test "a flag means that the score is huge, or isn't tiny and beats most before it" (seed: u32) {
  var detector = at_origin(0), rng = random.new(seed), earlier = List<F64>()
  for _ in 0..30 {
    verdict = detector.observe([F64(rng.below(3)), F64(rng.below(2))], () => rng.float())
    expect verdict.is_flagged
      == (earlier.size >= 4 + 5
        and verdict.score >= 0.25
        and (verdict.score > earlier.last_items(5).sorted()[3] or verdict.score >= 0.9))
    earlier.push(verdict.score)
  }
}

test "a lasting change is flagged at first, and then becomes normal" {
  var detector = at_origin(9)
  verdicts = List.filled_by(6, _ => detector.observe([7.0, 7.0], () => 0.5))
  expect verdicts.map(verdict => verdict.is_flagged) == [true, true, false, false, false, false]
  expect verdicts[5].score == 0.0
}

// Nothing is flagged during warm-up.

test "even the oddest record isn't flagged during warm-up" {
  count = each(0..12)
  var detector = at_origin(count)
  expect detector.is_warming_up() == (count < 4 + 5)

  verdict = detector.observe([1e9, 1e9], () => 0.5)
  expect verdict.is_flagged == (count >= 4 + 5)
  expect verdict.rank == if count < 4 + 5 { none } else { 1 }
}

test "a score of 1 isn't flagged during warm-up" {
  var detector = Detector(level)
  verdict = observe_all(edit detector, zeros(100) + [1e6])[100]
  expect verdict.score == 1.0 and verdict.rank is none and not verdict.is_flagged
}

// Nor is a score below 1 / `sample_size`.

test "a stream that never changes is never flagged" {
  var detector = at_origin(0)
  for _ in 0..30 {
    expect not detector.observe([7.0, 7.0], () => 0.5).is_flagged
  }
}

test "a lone blip is flagged, and the ordinary records after it aren't" {
  var detector = Detector(level, each(Settings {}, Settings { always_flag: 0.00001 }))
  verdicts = observe_all(edit detector, zeros(1000) + [1.0] + zeros(10))
  expect flagged(verdicts) == [1001]

  after = verdicts[1001..1005]
  expect after.all(verdict => verdict.score == 1.0 / 65_536.0)
  expect after.map(verdict => verdict.rank) == [2, 3, 4, 5]
}

test "a record that's the same as half of the sample is never flagged" (
  always_flag: Threshold?,
  seed: u32,
) {
  var rng = random.new(seed)
  settings = small_settings(always_flag, 1, edit rng)
  values = with_blips(100, edit rng)
  var detector = Detector(level, settings)
  for at, verdict in observe_all(edit detector, values) {
    twins = values[..at].last_items(settings.sample_size).count(x => x == values[at])
    if 2 * twins >= settings.sample_size { expect not verdict.is_flagged }
  }
}

test "a score of exactly 1 / sample_size is flagged, and a lower one isn't" {
  var detector = Detector(level, Settings { sample_size: 3, history_size: 3, flag_top: 3 })
  verdicts = observe_all(edit detector, zeros(6) + [1.0, 1.0, 1.0])
  expect flagged(verdicts) == [7, 8]
  expect verdicts[6].score == 1.0
  expect verdicts[7].score == 1.0 / 3.0 and verdicts[7].rank == 2
  expect (verdicts[8].score - 1.0 / 9.0).abs() < 1e-15 and verdicts[8].rank == 3
}

// 49 and 103 are sizes for which `1.0 / size * size` is less than 1.
test "rounding doesn't lose the flag of a score that's exactly 1 / sample_size" {
  size = each(1, 5, 49, 103)
  settings = Settings { trees: each(1, 7), sample_size: size, history_size: size, flag_top: size }
  var detector = Detector(level, settings)
  _ = observe_all(edit detector, zeros(2 * size) + List.filled(size / 2, 1.0))

  // With this record, the ones are as many as the zeros.
  verdict = detector.assess([1.0])
  expect verdict.score == 1.0 / F64(size) and verdict.is_flagged
}

test "the extra places don't flag a score of 0.25 that's below 1 / sample_size" {
  settings = Settings { shingle_size: 2, sample_size: 2, history_size: 2, flag_top: 2 }
  var detector = Detector(level, settings)
  verdicts = observe_all(edit detector, cycling(2)[..12])
  expect verdicts[5..].all(verdict => verdict.score == 0.25 and verdict.rank == 3)
  expect flagged(verdicts) == []
}

// A rank of `flag_top` or better is flagged.

test "with the defaults, normal noise is flagged by its rank alone" {
  var rng = random.new(1), detector = Detector([Dimension { name: "a" }])
  for _ in 0..30_000 {
    verdict = detector.observe([rng.normal()], () => rng.float())
    expect verdict.is_flagged == (verdict.rank is some(place) and place <= 5)
  }
}

test "a spike that has a twin in the sample scores a half, and needs its rank" {
  flag_top = each(1, 2)
  var detector = Detector(level, Settings { flag_top })
  verdict = observe_all(edit detector, zeros(1000) + [1e6] + zeros(99) + [1e6])[1100]
  expect verdict.score.to_fixed(2) == "0.50" and verdict.rank == 2
  expect verdict.is_flagged == (flag_top == 2)
}

test "in shingles of noise, a score below 0.25 still needs a rank of flag_top" {
  set_time_limit(120s)
  var detector = of_size(12), rng = random.new(1)
  for _ in 0..10_000 {
    verdict = detector.observe([rng.normal()], () => rng.float())
    if verdict.score < 0.25 {
      expect verdict.is_flagged
        == (verdict.rank is some(place) and place <= 5 and verdict.score >= 1.0 / 256.0)
    }
  }
}

// A score of at least 0.25 has `shingle_size` times as many places. A spike puts a high score in
// the history for each shingle that holds it, and these keep it from hiding the faults after it.

test "a second spike is an alarm, though it ranks behind all the shingles of the first" {
  size = each(5, 12)
  second = each(3e6, 1e6)
  var detector = of_size(size)
  verdicts = observe_all(edit detector, zeros(1000) + [1e6] + zeros(99) + [second] + zeros(29))
  expect flagged(verdicts)
    == List.filled_by(size, age => 1001 + age) + List.filled_by(size, age => 1101 + age)
  expect alarms(verdicts) == [1001, 1101] and verdicts[1100].rank == size + 1
  if second == 1e6 { expect (verdicts[1100].score - 0.49).abs() < 0.015 }
}

test "a spike in one dimension doesn't hide a fault in another, even from warm-up" {
  (first, second) = each((800, 1200), (700, 1100))
  dimensions = [Dimension { name: "idle" }, Dimension { name: "noisy" }]
  var detector = Detector(dimensions, Settings { shingle_size: 12 }), rng = random.new(1)
  var records: List<List<F64>> = List.filled_by(1500, _ => [0.0, rng.normal()])
  records[first - 1][0] = 100.0
  records[second - 1][1] = 20.0

  verdict = detector.observe_list(records, () => rng.float())[second - 1]
  expect verdict.rank == 13 and verdict.is_alarm and verdict.culprits().first() == "noisy"
}

test "as many spikes as flag_top can still hide the next" {
  var detector = Detector(level, Settings { shingle_size: 2, flag_top: 2 })
  spike = [1e6] + zeros(99)
  verdicts = observe_all(edit detector, zeros(1000) + spike + spike + spike)
  expect flagged(verdicts) == [1001, 1002, 1101, 1102] and alarms(verdicts) == [1001, 1101]

  later = verdicts[1100..1102] + verdicts[1200..1202]
  expect later.map(verdict => verdict.score.to_fixed(2)) == ["0.50", "0.50", "0.33", "0.33"]
  expect later.map(verdict => verdict.rank) == [3, 4, 5, 6]
}

test "with shingles, a score of exactly 0.25 gets the extra places, and a lower one doesn't" {
  shingle_size = each(1, 2)
  settings = Settings { sample_size: 8, history_size: 10, flag_top: 2, shingle_size }
  var detector = Detector(level, settings)
  before = observe_all(edit detector, zeros(30))
  detector.mark_gap()
  verdicts = before + observe_all(edit detector, List.filled(5, 1.0))

  scored = verdicts[29 + shingle_size..][..4]
  expect scored.map(verdict => verdict.score) == [1.0, 0.4375, 0.25, 0.15625]
  expect scored.map(verdict => verdict.rank) == [1, 2, 3, 4]
  if shingle_size == 1 {
    expect flagged(verdicts) == [31, 32]
  } else {
    expect flagged(verdicts) == [32, 33, 34] and alarms(verdicts) == [32, 34]
  }
}

test "fewer spikes than flag_top never hide another, whatever the shingle's size" (seed: u32) {
  var rng = random.new(seed)
  (flag_top, shingle_size) = (1 + rng.below(5), 1 + rng.below(12))
  settings = Settings {
    trees: 1 + rng.below(4),
    sample_size: 4 * flag_top * shingle_size,
    history_size: flag_top * shingle_size + rng.below(100),
    flag_top,
    always_flag: none,
    shingle_size,
  }

  var detector = Detector(level, settings)
  while detector.is_warming_up() { _ = detector.observe([0.0], () => rng.float()) }

  // The spikes have any size and sign, and may be in the same shingle.
  for _ in 0..flag_top {
    spike = [-1.0, 1.0][rng.below(2)] * 10.0.powi(rng.below(7))
    for x in [spike] + zeros(rng.below(3 * shingle_size)) {
      verdict = detector.observe([x], () => rng.float())
      if verdict.score >= 0.25 { expect verdict.is_flagged }
    }
  }
}

test "with more places than the history has scores, even the last rank is flagged" {
  settings = Settings {
    shingle_size: 3,
    sample_size: 4,
    history_size: 2,
    flag_top: 1,
    always_flag: none,
  }

  var detector = Detector(level, settings)
  verdicts = observe_all(edit detector, zeros(8) + [1.0, 0.0, 0.0])
  expect verdicts[8..].map(verdict => verdict.score) == [1.0, 0.875, 0.75]
  expect verdicts[8..].map(verdict => verdict.rank) == [1, 2, 3]
  expect flagged(verdicts) == [9, 10, 11] and alarms(verdicts) == [9]
}

// A score that reaches `always_flag` is flagged whatever its rank.

// Every 300th of 6,000 records is 1, and record 6,100 is a million.
fn blips_then_spike() -> List<F64> {
  List.filled_by(6000, at => if (at + 1) % 300 == 0 { 1.0 } else { 0.0 }) + zeros(99) + [1e6]
}

test "a huge spike is flagged, even when a long history is full of blips" {
  var detector = Detector(level, Settings { history_size: 5000 })
  verdicts = observe_all(edit detector, blips_then_spike())
  expect flagged(verdicts) == [5400, 5700, 6000, 6100]
  for number in [5400, 5700, 6000] {
    expect verdicts[number - 1].score == 1.0 and verdicts[number - 1].rank == 17
  }

  expect (verdicts[6099].score - 0.9999995).abs() < 1e-8 and verdicts[6099].rank == 18
}

test "with always_flag off, those blips hide the spike" {
  var detector = Detector(level, Settings { history_size: 5000, always_flag: none })
  expect flagged(observe_all(edit detector, blips_then_spike())) == []
}

test "by default, no blips hide a spike that's far beyond them" (seed: u32) {
  var rng = random.new(seed)
  settings = small_settings(Settings {}.always_flag, 1, edit rng)
  var detector = Detector(level, settings)
  for x in with_blips(100, edit rng) {
    _ = detector.observe([x], () => rng.float())
    for spike in [-1e6, 1e6] {
      expect detector.assess([spike]).is_flagged == not detector.is_warming_up()
    }
  }
}

test "always_flag adds the flags that reach it, and changes nothing else" (
  always_flag: Threshold,
  seed: u32,
) {
  var rng = random.new(seed)
  settings = small_settings(always_flag, 1, edit rng)
  values = with_blips(100, edit rng)
  var on = Detector(level, settings)
  var off = Detector(level, Settings { ..settings, always_flag: none })
  expected = observe_all(edit off, values).map(verdict => {
    lowest = max(always_flag, 1.0 / F64(settings.sample_size))
    is_added = verdict.rank is not none and verdict.score >= lowest
    is_flagged = verdict.is_flagged or is_added
    Verdict { ..verdict, is_flagged, is_alarm: is_flagged }
  })

  expect observe_all(edit on, values) == expected
}

test "a blip can still hide a score that's below always_flag" {
  var detector = Detector(level, Settings { flag_top: 1 })
  _ = observe_all(edit detector, zeros(1000) + [1.0] + zeros(99))
  (high, low) = (detector.assess([10.0]), detector.assess([2.0]))
  expect high.score.to_fixed(3) == "0.950" and high.rank == 2 and high.is_flagged
  expect low.score.to_fixed(3) == "0.749" and low.rank == 2 and not low.is_flagged
}

test "a score of exactly always_flag is flagged, and a lower one isn't" {
  always_flag: Threshold = each(0.75, 0.75.nextafter(1.0), 0.9)
  settings = Settings { sample_size: 2, history_size: 1, flag_top: 1, always_flag }
  var detector = Detector(level, settings)
  verdict = observe_all(edit detector, [0.0, 0.0, 0.0, 1.0, 2.0])[4]
  expect verdict.score == 0.75 and verdict.rank == 2
  expect verdict.is_flagged == (always_flag == 0.75)
}

test "the smallest settings work, and flag the last rank only by always_flag" {
  is_on = each(false, true)
  var settings = Settings { trees: 1, sample_size: 1, history_size: 1, flag_top: 1 }
  if not is_on { settings.always_flag = none }
  var detector = Detector(plane, settings)
  verdicts = [0.0, 0.0, 5.0, 9.0, 9.0, 5.0].map(x => detector.observe([x, 0.0], () => 0.5))
  expect verdicts.map(verdict => verdict.score) == [0.0, 0.0, 1.0, 1.0, 0.0, 1.0]
  expect verdicts.map(verdict => verdict.is_flagged) == [false, false, true, is_on, false, true]
}
