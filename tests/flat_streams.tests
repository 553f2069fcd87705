// Checks the flags on streams that are nearly always flat, such as a count of errors.

import oddness { Detector, Dimension, Verdict }
import random

const errors = [Dimension { name: "errors" }]

fn zeros(count: Int) -> List<F64> { List.filled(count, 0.0) }

// Returns each value's verdict, having checked that `assess` gives the same one.
fn observe_all(edit detector: Detector, values: [F64]) -> List<Verdict> {
  var rng = random.new(1)
  values.map(x => {
    assessed = detector.assess([x])
    expect detector.observe([x], () => rng.float()) == assessed
    assessed
  })
}

// Returns the numbers of the flagged records, counting from 1.
fn flagged(verdicts: [Verdict]) -> List<Int> {
  var numbers = List<Int>()
  for at, verdict in verdicts {
    if verdict.is_flagged { numbers.push(at + 1) }
  }

  numbers
}

test "a lone blip is flagged, and the ordinary records after it aren't" {
  var detector = Detector(errors)
  verdicts = observe_all(edit detector, zeros(1000) + [1.0] + zeros(10))
  expect flagged(verdicts) == [1001]

  after = verdicts[1001..1005]
  expect after.all(verdict => verdict.score == 1.0 / 65_536.0)
  expect after.map(verdict => verdict.rank) == [2, 3, 4, 5]
}
