// Checks streams whose records are given in lists.

import oddness { Detector, Dimension, ListProblem, Settings, Verdict }
import random
import ./helpers {
  Numbers, alarms, cycling, flagged, level, observe_all, of_size, small_shingles, zeros,
}

// Observes the values as one list. Returns their verdicts, and how many random numbers that took.
fn as_list(edit detector: Detector, values: [F64]) -> (List<Verdict>, Int) {
  var numbers = Numbers()
  verdicts = detector.observe_list(values.map(x => [x]), () => numbers.next())
  (verdicts, numbers.taken)
}

test "a list gets a verdict for each record, in order" {
  var detector = of_size(2)
  (verdicts, _) = as_list(edit detector, cycling(2) + [1.0])
  expect verdicts.size == 1001 and verdicts[0].score == 0.0
  expect verdicts[1000].score == 0.5 and verdicts[1000].rank == 1
  expect flagged(verdicts) == [1001] and alarms(verdicts) == [1001]
}

test "shingles and alarms carry from one list to the next" {
  var detector = of_size(3)
  (first, _) = as_list(edit detector, zeros(1000) + [1.0])
  (second, _) = as_list(edit detector, zeros(10))
  expect flagged(first) == [1001] and alarms(first) == [1001]
  expect flagged(second) == [1, 2] and alarms(second) == []
}

test "only the records that have a shingle take random numbers" {
  var detector = Detector(level, small_shingles)
  (nine, for_nine) = as_list(edit detector, zeros(9))
  expect for_nine == 14 and nine.find_where(verdict => verdict.rank is not none) == 8
  expect not detector.is_warming_up()

  detector.mark_gap()
  (two, for_two) = as_list(edit detector, zeros(2))
  expect for_two == 0 and two.size == 2
  expect two.all(verdict => verdict.score == 0.0 and verdict.rank is none)

  (one, for_one) = as_list(edit detector, zeros(1))
  expect for_one == 2 and one[0].rank is not none
}

test "an empty list does nothing" {
  var detector = of_size(2)
  _ = observe_all(edit detector, cycling(2))
  expect as_list(edit detector, []) == ([], 0)

  verdict = detector.observe([1.0], () => 0.5)
  expect verdict.score == 0.5 and verdict.is_alarm
}

test "a gap between two lists keeps them apart" {
  var detector = of_size(2)
  (before, _) = as_list(edit detector, cycling(2))
  detector.mark_gap()
  (after, _) = as_list(edit detector, [1.0, 0.0, 1.0])
  expect after.size == 3 and after[0].score == 0.0 and after[0].rank is none
  expect after[1..].all(verdict => verdict.score.to_fixed(5) == "0.00388" and verdict.rank == 501)
  expect flagged(before + after) == []
}

test "a list is refused for the first record that can't be observed" {
  var detector = of_size(1)
  expect detector.observe_list([[F64.nan()], [0.0, 0.0]], () => 0.5) fails ListProblem {
    position: 0,
    problem: :not_finite("level"),
  }

  expect detector.observe_list([[0.0, 0.0], [F64.nan()]], () => 0.5) fails ListProblem {
    position: 0,
    problem: :wrong_size(2, 1),
  }

  expect detector.observe_list([[0.0], [0.0], [0.0]], () => 1.0) fails ListProblem {
    position: 0,
    problem: :bad_random(number),
  } and number == 1.0
}

test "a bad random number is blamed on the record that takes it, before any later bad record" {
  var detector = of_size(3)
  expect detector.observe_list([[0.0], [0.0], [0.0], [F64.nan()]], () => 1.0) fails ListProblem {
    position: 2,
    problem: :bad_random(_),
  }
}

test "noise gets the same verdicts in lists of any length as it does singly" {
  set_time_limit(120s)
  dimensions = ["x", "y", "z"].map(name => Dimension { name })
  var rng = random.new(1)
  records = List.filled_by(2000, _ => dimensions.map(_ => rng.normal()))

  var single = Detector(dimensions, Settings { shingle_size: 4 }), single_draws = random.new(2)
  expected = records.map(record => single.observe(record, () => single_draws.float()))

  var listed = Detector(dimensions, Settings { shingle_size: 4 }), draws = random.new(2)
  var verdicts = List<Verdict>()
  while verdicts.size < records.size {
    list = records[verdicts.size..].first_items(rng.below(301))
    verdicts.append(listed.observe_list(list, () => draws.float()))
  }

  expect verdicts == expected
  expect listed.assess([9.0, 9.0, 9.0]) == single.assess([9.0, 9.0, 9.0])
}

test "a bad record can be skipped, by giving the rest as two lists with a gap between" {
  var detector = of_size(2)
  values = cycling(2) + [F64.nan(), 1.0, 0.0, 0.0]
  expect as_list(edit detector, values) fails ListProblem { position: 1000, .. }

  _ = as_list(edit detector, values[..1000])
  detector.mark_gap()
  (after, _) = as_list(edit detector, values[1001..])
  expect after[0].score == 0.0 and after[1].score.to_fixed(5) == "0.00388" and after[2].score == 0.5
  expect after.map(verdict => verdict.rank) == [none, 501, 1]
  expect flagged(after) == [3] and alarms(after) == [3]
}
