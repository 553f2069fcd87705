// Checks that the detector finds what a person would call odd in streams of noisy data, and that
// README.md's warnings about what it misses are true.

import math { tau }
import oddness { Detector, Dimension, Settings }
import random
import ./helpers { flagged, observe_all, of_size, zeros }

const fields = [Dimension { name: "a" }, Dimension { name: "b" }, Dimension { name: "c" }]
const settings = Settings { trees: 20, sample_size: 128, history_size: 200, flag_top: 4 }

fn warmed_up(edit rng: random.Rng, next: fn(edit random.Rng) -> [F64; 3]) -> Detector {
  var detector = Detector(fields, settings)
  while detector.is_warming_up() { _ = detector.observe(next(edit rng), () => rng.float()) }
  detector
}

fn noise(edit rng: random.Rng) -> [F64; 3] { [rng.normal(), rng.normal(), rng.normal()] }

// Here a and b rise and fall together, from -2 to 2, and c is unrelated.
fn linked(edit rng: random.Rng) -> [F64; 3] {
  level = 4.0 * rng.float() - 2.0
  [level + 0.05 * rng.normal(), level + 0.05 * rng.normal(), rng.float()]
}

test "a spike in one field is flagged, and blamed on that field" {
  var rng = random.new(each(1..4)), detector = warmed_up(edit rng, noise)
  for d, field in fields {
    var record = [0.0; 3]
    record[d] = -8.0
    verdict = detector.assess(record)
    expect verdict.is_flagged and verdict.culprits() == [field.name]
  }
}

test "a strange combination of normal values is flagged, and blamed on the fields in it" {
  var rng = random.new(each(1..4)), detector = warmed_up(edit rng, linked)
  expect not detector.assess([1.5, 1.5, 0.5]).is_flagged
  expect not detector.assess([-1.5, -1.5, 0.5]).is_flagged

  verdict = detector.assess([1.5, -1.5, 0.5])
  expect verdict.is_flagged and verdict.culprits().sorted() == ["a", "b"]
}

test "a wave that drops to its midline is caught in at least 25 of 30 trials" {
  set_time_limit(120s)
  var rng = random.new(1), caught = 0
  for _ in 0..30 {
    var detector = of_size(12)
    for t in 0..1000 + rng.below(501) {
      _ = detector.observe([(tau * F64(t) / 48.0).sin() + 0.03 * rng.normal()], () => rng.float())
    }

    verdicts = zeros(5).map(x => detector.observe([x], () => rng.float()))
    if flagged(verdicts) != [] { caught += 1 }
  }

  expect caught >= 25
}

test "an odd record is still flagged when its twin is in the sample" {
  var rng = random.new(each(1..4)), detector = warmed_up(edit rng, noise)
  for _ in 0..2 {
    expect detector.observe([0.0, 30.0, 0.0], () => rng.float()).is_flagged
  }
}

test "a steady stream is flagged about as often as the settings say" {
  var rng = random.new(1), detector = warmed_up(edit rng, noise), flags = 0
  for _ in 0..2000 {
    if detector.observe(noise(edit rng), () => rng.float()).is_flagged { flags += 1 }
  }

  expect 25 <= flags <= 55  // 4 in 200 would be 40.
}

test "a slow drift is flagged about as often as a steady stream, as the README warns" {
  var rng = random.new(1), detector = Detector([Dimension { name: "a" }]), flags = 0
  for _ in 0..1000 { _ = detector.observe([rng.normal()], () => rng.float()) }
  for t in 1..=5000 {
    if detector.observe([rng.normal() + 0.01 * F64(t)], () => rng.float()).is_flagged { flags += 1 }
  }

  expect 40 <= flags <= 60  // 5 in 500 would be 50.
}

test "an idle stream with regular blips is flagged at the blips, and nowhere else" {
  var rng = random.new(1), detector = Detector(fields, Settings { sample_size: 100 })
  for at in 0..6000 {
    is_blip = at % 300 == 0
    record = if is_blip { noise(edit rng) } else { [0.0; 3] }
    is_due = is_blip and not detector.is_warming_up()
    expect detector.observe(record, () => rng.float()).is_flagged == is_due
  }
}

test "a sensor that sticks at its usual value isn't flagged, even with shingles" {
  var rng = random.new(each(2..5)), detector = of_size(12)
  verdicts = observe_all(edit detector, List.filled_by(1000, _ => rng.normal()) + zeros(1000))
  expect flagged(verdicts).all(number => number < 1012)
}

test "tosses of a fair coin raise alarms in bursts, with tiny scores" {
  set_time_limit(120s)
  var rng = random.new(2), detector = of_size(1)
  verdicts = observe_all(edit detector, List.filled_by(20_756, _ => F64(rng.below(2))))[756..]
  expect verdicts.all(verdict => verdict.score < 0.01)

  // 5 in 500 would be 200 in all.
  counts = verdicts.chunks(500).map(chunk => chunk.count(verdict => verdict.is_alarm))
  expect 250 <= counts.sum() <= 450 and counts.any(count => count >= 20) and counts.has(0)
}
