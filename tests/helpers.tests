// Helpers for streams that have one dimension.

import oddness { Detector, Dimension, Settings, Verdict }
import random

pub const level = [Dimension { name: "level" }]

pub fn of_size(shingle_size: Int) -> Detector { Detector(level, Settings { shingle_size }) }

pub fn zeros(count: Int) -> List<F64> { List.filled(count, 0.0) }

// Returns 1,000 records that count up from 0, and start again at `period`.
pub fn cycling(period: Int) -> List<F64> { List.filled_by(1000, at => F64(at % period)) }

// Returns each value's verdict, having checked that `assess` gives the same one.
pub fn observe_all(edit detector: Detector, values: [F64]) -> List<Verdict> {
  var rng = random.new(1)
  values.map(x => {
    assessed = detector.assess([x])
    expect detector.observe([x], () => rng.float()) == assessed
    assessed
  })
}

// Returns the numbers of the flagged records, counting from 1.
pub fn flagged(verdicts: [Verdict]) -> List<Int> {
  numbers_where(verdicts, verdict => verdict.is_flagged)
}

pub fn alarms(verdicts: [Verdict]) -> List<Int> {
  numbers_where(verdicts, verdict => verdict.is_alarm)
}

fn numbers_where(verdicts: [Verdict], is_wanted: fn(Verdict) -> Bool) -> List<Int> {
  var numbers = List<Int>()
  for at, verdict in verdicts {
    if is_wanted(verdict) { numbers.push(at + 1) }
  }

  numbers
}
