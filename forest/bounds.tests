const square = [Range { low: 0.0, high: 2.0 }, Range { low: 0.0, high: 2.0 }]

test "a point in the box or on its edge can't be cut off" {
  point: Point = [each(0.0, 1.0, 2.0), each(0.0, 2.0)]
  expect encloses(square, point)
  expect stretch(square, point).chance() == 0.0
}

test "the chance of a separating cut is the gaps' share of the stretched sides" {
  expect stretch(square, [6.0, 1.0]).chance() == 0.5
  expect stretch(square, [-4.0, 10.0]).chance() == 0.75
  expect stretch(around([1.0, 1.0]), [1.0, 1.5]).chance() == 1.0
  expect stretch(around([1.0, 1.0]), [1.0, 1.0]).chance() == 0.0
}

test "cuts are spread evenly along the gaps" {
  point: Point = [-4.0, 6.0]
  expect separating_cut(square, point, 0.0) == Cut { axis: 0, position: -4.0 }
  expect separating_cut(square, point, 0.25) == Cut { axis: 0, position: -2.0 }
  expect separating_cut(square, point, 0.5) == Cut { axis: 1, position: 2.0 }
  expect separating_cut(square, point, 0.875) == Cut { axis: 1, position: 5.0 }
}

test "a box can span every float" {
  most = F64.max_value()
  box = [Range { low: -most, high: 0.0 }]
  expect stretch(box, [most]).chance() == 0.5
  expect separating_cut(box, [most], 0.5).position == most / 2.0
}

test "a small gap keeps its chance beside a side that overflows" {
  most = F64.max_value()
  box = [Range { low: -most, high: most }, Range { low: 0.0, high: 0.0 }]
  gap = each(1e10, 1.0, 1e-15)
  expect stretch(box, [0.0, gap]).chance() == gap / 2.0 / most
  expect separating_cut(box, [0.0, gap], 0.5) == Cut { axis: 1, position: gap / 2.0 }
}

test "neighboring floats are separated" {
  low = each(0.0, 1.0, -1e300)
  high = low.nextafter(F64.infinity())
  cut = separating_cut(around([low]), [high], each(0.0, 0.5, 0.999, 1.0))
  expect cut.sends_left([low]) and not cut.sends_left([high])
}

test "a cut separates any two points" (a: [Coordinate; 3], b: [Coordinate; 3], draw: Draw) {
  if a == b { return }
  cut = separating_cut(around(a), b, draw)
  expect cut.sends_left(a) != cut.sends_left(b)
}

test "a fitted box is the smallest that holds two others" {
  var box = around([9.0, 9.0])
  fit(edit box, square, around([1.0, -3.0]))
  expect box == [Range { low: 0.0, high: 2.0 }, Range { low: -3.0, high: 2.0 }]
}
