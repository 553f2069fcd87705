// Helpers for streams that have one dimension.

import oddness { Detector, Verdict }
import random

pub fn zeros(count: Int) -> List<F64> { List.filled(count, 0.0) }

// Returns each value's verdict, having checked that `assess` gives the same one.
pub fn observe_all(edit detector: Detector, values: [F64]) -> List<Verdict> {
  var rng = random.new(1)
  values.map(x => {
    assessed = detector.assess([x])
    expect detector.observe([x], () => rng.float()) == assessed
    assessed
  })
}

// Returns the numbers of the flagged records, counting from 1.
pub fn flagged(verdicts: [Verdict]) -> List<Int> {
  numbers_where(verdicts, verdict => verdict.is_flagged)
}

pub fn alarms(verdicts: [Verdict]) -> List<Int> {
  numbers_where(verdicts, verdict => verdict.is_alarm)
}

fn numbers_where(verdicts: [Verdict], is_wanted: fn(Verdict) -> Bool) -> List<Int> {
  var numbers = List<Int>()
  for at, verdict in verdicts {
    if is_wanted(verdict) { numbers.push(at + 1) }
  }

  numbers
}
