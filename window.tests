test "a shingle is the latest points, oldest first, once there are enough" {
  var window = Window(2, 3)
  first_two: List<Point> = [[1.0, 2.0], [3.0, 4.0]]
  for point in first_two {
    expect window.shingle(point) is none
    window.add(point)
  }

  expect window.shingle([5.0, 6.0]) == [1.0, 2.0, 3.0, 4.0, 5.0, 6.0]
  window.add([7.0, 8.0])
  expect window.shingle([9.0, 0.0]) == [3.0, 4.0, 7.0, 8.0, 9.0, 0.0]
}

test "a dimension's total is its amounts across the whole shingle" {
  expect Window(2, 3).by_dimension([1.0, 2.0, 4.0, 8.0, 16.0, 32.0]) == [21.0, 42.0]
}

test "an age's total is the amounts of one point, and the newest is first" {
  expect Window(2, 3).by_age([1.0, 2.0, 4.0, 8.0, 16.0, 32.0]) == [48.0, 12.0, 3.0]
}
