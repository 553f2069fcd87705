// Checks the flags on streams that are nearly always flat, such as a count of errors.

import oddness { Detector, Settings, Threshold, Verdict }
import random
import ./helpers { flagged, level, observe_all, small_settings, zeros }

test "a lone blip is flagged, and the ordinary records after it aren't" {
  var detector = Detector(level, each(Settings {}, Settings { always_flag: 0.00001 }))
  verdicts = observe_all(edit detector, zeros(1000) + [1.0] + zeros(10))
  expect flagged(verdicts) == [1001]

  after = verdicts[1001..1005]
  expect after.all(verdict => verdict.score == 1.0 / 65_536.0)
  expect after.map(verdict => verdict.rank) == [2, 3, 4, 5]
}

// Returns a stream of zeros with blips of many sizes, which may be rare or frequent.
fn with_blips(count: Int, edit rng: random.Rng) -> List<F64> {
  spacing = 2 + rng.below(30)
  List.filled_by(count, _ => {
    if rng.below(spacing) == 0 { 10.0.powi(rng.below(4)) } else { 0.0 }
  })
}

test "a record that's the same as half of the sample is never flagged" (
  always_flag: Threshold?,
  seed: u32,
) {
  var rng = random.new(seed)
  settings = small_settings(always_flag, 1, edit rng)
  values = with_blips(100, edit rng)
  var detector = Detector(level, settings)
  for at, verdict in observe_all(edit detector, values) {
    twins = values[..at].last_items(settings.sample_size).count(x => x == values[at])
    if 2 * twins >= settings.sample_size { expect not verdict.is_flagged }
  }
}

test "a score of exactly 1 / sample_size is flagged, and a lower one isn't" {
  var detector = Detector(level, Settings { sample_size: 3, history_size: 3, flag_top: 3 })
  verdicts = observe_all(edit detector, zeros(6) + [1.0, 1.0, 1.0])
  expect flagged(verdicts) == [7, 8]
  expect verdicts[6].score == 1.0
  expect verdicts[7].score == 1.0 / 3.0 and verdicts[7].rank == 2
  expect (verdicts[8].score - 1.0 / 9.0).abs() < 1e-15 and verdicts[8].rank == 3
}

// 49 and 103 are sizes for which `1.0 / size * size` is less than 1.
test "rounding doesn't lose the flag of a score that's exactly 1 / sample_size" {
  size = each(1, 5, 49, 103)
  settings = Settings { trees: each(1, 7), sample_size: size, history_size: size, flag_top: size }
  var detector = Detector(level, settings)
  _ = observe_all(edit detector, zeros(2 * size) + List.filled(size / 2, 1.0))

  // With this record, the ones are as many as the zeros.
  verdict = detector.assess([1.0])
  expect verdict.score == 1.0 / F64(size) and verdict.is_flagged
}

// Every 300th of 6,000 records is 1, and record 6,100 is a million.
fn blips_then_spike() -> List<F64> {
  List.filled_by(6000, at => if (at + 1) % 300 == 0 { 1.0 } else { 0.0 }) + zeros(99) + [1e6]
}

test "a huge spike is flagged, even when a long history is full of blips" {
  var detector = Detector(level, Settings { history_size: 5000 })
  verdicts = observe_all(edit detector, blips_then_spike())
  expect flagged(verdicts) == [5400, 5700, 6000, 6100]
  for number in [5400, 5700, 6000] {
    expect verdicts[number - 1].score == 1.0 and verdicts[number - 1].rank == 17
  }

  expect (verdicts[6099].score - 0.9999995).abs() < 1e-8 and verdicts[6099].rank == 18
}

test "with always_flag off, those blips hide the spike" {
  var detector = Detector(level, Settings { history_size: 5000, always_flag: none })
  expect flagged(observe_all(edit detector, blips_then_spike())) == []
}

test "by default, no blips hide a spike that's far beyond them" (seed: u32) {
  var rng = random.new(seed)
  settings = small_settings(Settings {}.always_flag, 1, edit rng)
  var detector = Detector(level, settings)
  for x in with_blips(100, edit rng) {
    _ = detector.observe([x], () => rng.float())
    for spike in [-1e6, 1e6] {
      expect detector.assess([spike]).is_flagged == not detector.is_warming_up()
    }
  }
}

test "always_flag adds the flags that reach it, and changes nothing else" (
  always_flag: Threshold,
  seed: u32,
) {
  var rng = random.new(seed)
  settings = small_settings(always_flag, 1, edit rng)
  values = with_blips(100, edit rng)
  var on = Detector(level, settings)
  var off = Detector(level, Settings { ..settings, always_flag: none })
  expected = observe_all(edit off, values).map(verdict => {
    lowest = max(always_flag, 1.0 / F64(settings.sample_size))
    is_added = verdict.rank is not none and verdict.score >= lowest
    is_flagged = verdict.is_flagged or is_added
    Verdict { ..verdict, is_flagged, is_alarm: is_flagged }
  })

  expect observe_all(edit on, values) == expected
}

test "a blip can still hide a score that's below always_flag" {
  var detector = Detector(level, Settings { flag_top: 1 })
  _ = observe_all(edit detector, zeros(1000) + [1.0] + zeros(99))
  (high, low) = (detector.assess([10.0]), detector.assess([2.0]))
  expect high.score.to_fixed(3) == "0.950" and high.rank == 2 and high.is_flagged
  expect low.score.to_fixed(3) == "0.749" and low.rank == 2 and not low.is_flagged
}

test "a score of exactly always_flag is flagged, and a lower one isn't" {
  always_flag: Threshold = each(0.75, 0.75.nextafter(1.0), 0.9)
  settings = Settings { sample_size: 2, history_size: 1, flag_top: 1, always_flag }
  var detector = Detector(level, settings)
  verdict = observe_all(edit detector, [0.0, 0.0, 0.0, 1.0, 2.0])[4]
  expect verdict.score == 0.75 and verdict.rank == 2
  expect verdict.is_flagged == (always_flag == 0.75)
}

test "a score of 1 isn't flagged during warm-up" {
  var detector = Detector(level)
  verdict = observe_all(edit detector, zeros(100) + [1e6])[100]
  expect verdict.score == 1.0 and verdict.rank is none and not verdict.is_flagged
}

test "a spike that has a twin in the sample scores a half, and needs its rank" {
  flag_top = each(1, 2)
  var detector = Detector(level, Settings { flag_top })
  verdict = observe_all(edit detector, zeros(1000) + [1e6] + zeros(99) + [1e6])[1100]
  expect verdict.score.to_fixed(2) == "0.50" and verdict.rank == 2
  expect verdict.is_flagged == (flag_top == 2)
}

test "the smallest change from a flat stream is an alarm, and -0 is no change" {
  var detector = Detector(level)
  verdicts = observe_all(edit detector, zeros(1000) + [-0.0, 5e-324])
  (same, changed) = (verdicts[1000], verdicts[1001])
  expect same.score == 0.0 and same.rank == 501 and same.culprits() == []
  expect changed.score == 1.0 and changed.rank == 1 and changed.is_alarm
}
