// Checks that a bad record or random number is refused. For lists, see lists.tests.

import oddness { Dimension, Problem }
import ./helpers { at_origin }

test "a bad record is refused, and changes nothing" {
  var detector = at_origin(5, [Dimension { name: "x" }, Dimension { name: "y", scale: 0.5 }])
  before = copy detector
  expect detector.observe([1.0], () => 0.5) fails :wrong_size(1, 2)
  expect detector.observe([1.0, 2.0, 3.0], () => 0.5) fails :wrong_size(3, 2)

  bad = each(F64.nan(), F64.infinity(), -F64.infinity(), F64.max_value())
  expect detector.observe([1.0, bad], () => 0.5) fails :not_finite("y")
  expect detector.assess([1.0, bad]) fails :not_finite("y")
  expect detector == before
}

test "a bad random number is refused, even for the last tree, and changes nothing" {
  var detector = at_origin(5), numbers: List<F64> = [each(1.0, -0.1, F64.nan()), 0.5, 0.5]
  before = copy detector
  expect detector.observe(
    [1.0, 1.0],
    () => numbers.pop() else panic("one for each tree"),
  ) fails :bad_random(_)
  expect detector == before
}

test "a random number is refused on either side of its range, and is named in the refusal" {
  var detector = at_origin(5)
  bad = each(-5e-324, 1.0, 1.5, F64.infinity(), -F64.infinity())
  expect detector.observe([1.0, 1.0], () => bad) fails :bad_random(given) and given == bad
  expect detector.observe([1.0, 1.0], () => each(0.0, -0.0, 1.0.nextafter(0.0))) succeeds
}

test "a bad record takes no random numbers, and is blamed on its first bad value" {
  var detector = at_origin(5)
  expect detector.observe([F64.nan(), F64.nan()], () => panic("not needed")) fails :not_finite("x")
  expect detector.observe([F64.nan()], () => panic("not needed")) fails :wrong_size(1, 2)
}

expect "{Problem.wrong_size(1, 2)}" == "the record has 1 value, but needs 2"
expect "{Problem.not_finite("cpu")}" == "cpu, divided by its scale, isn't a finite number"

expect "{Problem.bad_random(1.5)}"
  == "a random number has to be at least 0 and less than 1, but was 1.5"
