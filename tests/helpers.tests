// Settings, streams and helpers that several files of tests use.

import oddness { Detector, Dimension, Settings, Threshold, Verdict }
import random

pub const level = [Dimension { name: "level" }]
pub const plane = [Dimension { name: "x" }, Dimension { name: "y" }]

pub const small = Settings { trees: 3, sample_size: 4, history_size: 5, flag_top: 2 }

pub const small_shingles = Settings {
  trees: 2,
  sample_size: 4,
  history_size: 2,
  flag_top: 1,
  shingle_size: 3,
}

// Draws settings that are small enough to warm up in a few dozen records.
pub fn small_settings(
  always_flag: Threshold?,
  shingle_size: Int,
  edit rng: random.Rng,
) -> Settings {
  history_size = 1 + rng.below(20)
  Settings {
    trees: 1 + rng.below(5),
    sample_size: 1 + rng.below(16),
    history_size,
    flag_top: 1 + rng.below(history_size),
    always_flag,
    shingle_size,
  }
}

// Draws small settings, with or without shingles and `always_flag`.
pub fn any_settings(edit rng: random.Rng) -> Settings {
  always_flag: Threshold? = if rng.below(2) == 0 { none } else { 0.5 }
  shingle_size = 1 + rng.below(5)
  small_settings(always_flag, shingle_size, edit rng)
}

// Returns 0, or else noise or a blip of any size, so that there are both ties and spikes.
pub fn next_value(spacing: Int, edit rng: random.Rng) -> F64 {
  if rng.below(spacing) > 0 { return 0.0 }
  [1.0, rng.normal(), 10.0.powi(rng.below(41) - 20)][rng.below(3)]
}

// A source of random numbers that counts how many have been taken.
pub type Numbers { rng: random.Rng, pub readonly taken: Int }

pub fn Numbers.new() -> Numbers { Numbers { rng: random.new(1), taken: 0 } }

pub fn Numbers.next(edit self) -> F64 {
  @taken += 1
  @rng.float()
}

// Returns a small detector that has seen the origin this many times.
pub fn at_origin(count: Int, dimensions: [Dimension] = plane) -> Detector {
  var detector = Detector(dimensions, small)
  for _ in 0..count { _ = detector.observe([0.0, 0.0], () => 0.5) }
  detector
}

pub fn of_size(shingle_size: Int) -> Detector { Detector(level, Settings { shingle_size }) }

pub fn zeros(count: Int) -> List<F64> { List.filled(count, 0.0) }

// Returns 1,000 records that count up from 0, and start again at `period`.
pub fn cycling(period: Int) -> List<F64> { List.filled_by(1000, at => F64(at % period)) }

// Returns each value's verdict, having checked that `assess` gives the same one.
pub fn observe_all(edit detector: Detector, values: [F64]) -> List<Verdict> {
  var rng = random.new(1)
  values.map(x => {
    assessed = detector.assess([x])
    expect detector.observe([x], () => rng.float()) == assessed
    assessed
  })
}

// Returns the numbers of the flagged records, counting from 1.
pub fn flagged(verdicts: [Verdict]) -> List<Int> {
  numbers_where(verdicts, verdict => verdict.is_flagged)
}

pub fn alarms(verdicts: [Verdict]) -> List<Int> {
  numbers_where(verdicts, verdict => verdict.is_alarm)
}

fn numbers_where(verdicts: [Verdict], is_wanted: fn(Verdict) -> Bool) -> List<Int> {
  var numbers = List<Int>()
  for at, verdict in verdicts {
    if is_wanted(verdict) { numbers.push(at + 1) }
  }

  numbers
}
