// Checks `observe_list`, both when it accepts a list and when it refuses one.

import oddness { Detector, Dimension, ListProblem, Settings, Verdict }
import random
import ./helpers {
  Numbers, alarms, any_settings, cycling, flagged, level, next_value, observe_all, of_size, plane,
  small, small_shingles, zeros,
}

// Observes the values as one list. Returns their verdicts, and how many random numbers that took.
fn as_list(edit detector: Detector, values: [F64]) -> (List<Verdict>, Int) {
  var numbers = Numbers()
  verdicts = detector.observe_list(values.map(x => [x]), () => numbers.next())
  (verdicts, numbers.taken)
}

test "a list gets a verdict for each record, in order" {
  var detector = of_size(2)
  (verdicts, _) = as_list(edit detector, cycling(2) + [1.0])
  expect verdicts.size == 1001 and verdicts[0].score == 0.0
  expect verdicts[1000].score == 0.5 and verdicts[1000].rank == 1
  expect flagged(verdicts) == [1001] and alarms(verdicts) == [1001]
}

test "shingles and alarms carry from one list to the next" {
  var detector = of_size(3)
  (first, _) = as_list(edit detector, zeros(1000) + [1.0])
  (second, _) = as_list(edit detector, zeros(10))
  expect flagged(first) == [1001] and alarms(first) == [1001]
  expect flagged(second) == [1, 2] and alarms(second) == []
}

test "only the records that have a shingle take random numbers" {
  var detector = Detector(level, small_shingles)
  (nine, for_nine) = as_list(edit detector, zeros(9))
  expect for_nine == 14 and nine.find_where(verdict => verdict.rank is not none) == 8
  expect not detector.is_warming_up()

  detector.mark_gap()
  (two, for_two) = as_list(edit detector, zeros(2))
  expect for_two == 0 and two.size == 2
  expect two.all(verdict => verdict.score == 0.0 and verdict.rank is none)

  (one, for_one) = as_list(edit detector, zeros(1))
  expect for_one == 2 and one[0].rank is not none
}

test "an empty list does nothing" {
  var detector = of_size(2)
  _ = observe_all(edit detector, cycling(2))
  expect as_list(edit detector, []) == ([], 0)

  verdict = detector.observe([1.0], () => 0.5)
  expect verdict.score == 0.5 and verdict.is_alarm
}

test "a gap between two lists keeps them apart" {
  var detector = of_size(2)
  (before, _) = as_list(edit detector, cycling(2))
  detector.mark_gap()
  (after, _) = as_list(edit detector, [1.0, 0.0, 1.0])
  expect after.size == 3 and after[0].score == 0.0 and after[0].rank is none
  expect after[1..].all(verdict => verdict.score.to_fixed(5) == "0.00388" and verdict.rank == 501)
  expect flagged(before + after) == []
}

test "noise gets the same verdicts in lists of any length as it does singly" {
  set_time_limit(120s)
  dimensions = ["x", "y", "z"].map(name => Dimension { name })
  var rng = random.new(1)
  records = List.filled_by(2000, _ => dimensions.map(_ => rng.normal()))

  var single = Detector(dimensions, Settings { shingle_size: 4 }), single_draws = random.new(2)
  expected = records.map(record => single.observe(record, () => single_draws.float()))

  var listed = Detector(dimensions, Settings { shingle_size: 4 }), draws = random.new(2)
  var verdicts = List<Verdict>()
  while verdicts.size < records.size {
    list = records[verdicts.size..].first_items(rng.below(301))
    verdicts.append(listed.observe_list(list, () => draws.float()))
  }

  expect verdicts == expected
  expect listed.assess([9.0, 9.0, 9.0]) == single.assess([9.0, 9.0, 9.0])
}

test "a list that's refused changes nothing, even if its first records are good" {
  var detector = Detector(plane, Settings { ..small, shingle_size: each(1, 3) })
  for _ in 0..each(0, 1, 20) { _ = detector.observe([0.0, 0.0], () => 0.5) }
  before = copy detector
  good: List<List<F64>> = [[1.0, 2.0], [3.0, 4.0], [5.0, 6.0], [7.0, 8.0]]

  expect detector.observe_list(good + [[1.0]], () => 0.5) fails ListProblem {
    position: 4,
    problem: :wrong_size(1, 2),
  }

  expect detector == before

  expect detector.observe_list(good + [[1.0, F64.nan()]] + good, () => 0.5) fails ListProblem {
    position: 4,
    problem: :not_finite("y"),
  }

  expect detector == before

  var numbers: List<F64> = [1.0, 0.5, 0.5, 0.5, 0.5, 0.5]
  expect detector.observe_list(
    good,
    () => numbers.pop() else panic("none after a bad one"),
  ) fails ListProblem { problem: :bad_random(_), .. }
  expect detector == before
}

test "a list is refused for the first record that can't be observed" {
  var detector = of_size(1)
  expect detector.observe_list([[F64.nan()], [0.0, 0.0]], () => 0.5) fails ListProblem {
    position: 0,
    problem: :not_finite("level"),
  }

  expect detector.observe_list([[0.0, 0.0], [F64.nan()]], () => 0.5) fails ListProblem {
    position: 0,
    problem: :wrong_size(2, 1),
  }

  expect detector.observe_list([[0.0], [0.0], [0.0]], () => 1.0) fails ListProblem {
    position: 0,
    problem: :bad_random(number),
  } and number == 1.0
}

test "a bad random number is blamed on the record that takes it, before any later bad record" {
  var detector = of_size(3)
  expect detector.observe_list([[0.0], [0.0], [0.0], [F64.nan()]], () => 1.0) fails ListProblem {
    position: 2,
    problem: :bad_random(_),
  }
}

test "a bad record can be skipped, by giving the rest as two lists with a gap between" {
  var detector = of_size(2)
  values = cycling(2) + [F64.nan(), 1.0, 0.0, 0.0]
  expect as_list(edit detector, values) fails ListProblem { position: 1000, .. }

  _ = as_list(edit detector, values[..1000])
  detector.mark_gap()
  (after, _) = as_list(edit detector, values[1001..])
  expect after[0].score == 0.0 and after[1].score.to_fixed(5) == "0.00388" and after[2].score == 0.5
  expect after.map(verdict => verdict.rank) == [none, 501, 1]
  expect flagged(after) == [3] and alarms(after) == [3]
}

expect "{ListProblem { position: 7, problem: :wrong_size(1, 2) }}"
  == "at position 7 of the list, the record has 1 value, but needs 2"

type Outcome = observed(List<Verdict>) | refused(ListProblem)

// Observes a list as a user would without the call, on a copy that's only kept if all goes well.
fn one_at_a_time(edit detector: Detector, records: [List<F64>], source: fn() -> F64) -> Outcome {
  var trial = copy detector, verdicts = List<Verdict>()
  for position, record in records {
    verdict = trial.observe(record, source) catch problem {
      return :refused(ListProblem { position, problem })
    }

    verdicts.push(verdict)
  }

  detector = trial
  :observed(verdicts)
}

// Returns a record for two dimensions, which is sometimes one that can't be observed.
fn any_record(edit rng: random.Rng) -> List<F64> {
  match rng.below(60) {
    0 => List.filled([0, 1, 3][rng.below(3)], 0.0)
    1 => [F64.nan(), 0.0]
    2 => [0.0, F64.max_value()]
    else => [next_value(2, edit rng), next_value(2, edit rng)]
  }
}

// Returns a random number, which is sometimes out of range.
fn any_number(edit rng: random.Rng) -> F64 {
  if rng.below(100) == 0 { 1.0 + rng.float() } else { rng.float() }
}

test "a list ends as its records would one at a time, and takes the same numbers" (seed: u32) {
  var rng = random.new(seed)
  dimensions = [Dimension { name: "x" }, Dimension { name: "y", scale: 0.5 }]
  var detector = Detector(dimensions, any_settings(edit rng))
  var single = copy detector, draws = random.new(rng.below(1000))
  var single_draws = copy draws
  for _ in 0..40 {
    if rng.below(4) == 0 {
      detector.mark_gap()
      single.mark_gap()
    }

    records = List.filled_by(rng.below(10), _ => any_record(edit rng))
    outcome = Outcome.observed(
      detector.observe_list(records, () => any_number(edit draws))
    ) catch e {
      Outcome.refused(e)
    }

    expect outcome == one_at_a_time(edit single, records, () => any_number(edit single_draws))
    expect detector == single and draws.float() == single_draws.float()
  }
}
