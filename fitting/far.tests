import /tests/samples { counting }

fn far_among(values: [F64]) -> List<Int> { far_positions(values.map(x => [x])) }

test "a value is far if it's more than 10 widths below or above the middle" {
  // The middle runs from 2 to 9.
  expect far_among(counting(1, 9) + [79.0]) == []
  expect far_among(counting(1, 9) + [79.0.nextafter(80.0)]) == [9]
  expect far_among([-68.0] + counting(2, 9)) == []
  expect far_among([(-68.0).nextafter(-69.0)] + counting(2, 9)) == [0]
  expect far_among([F64.max_value()] + counting(2, 8) + [F64.min_value()]) == [0, 9]
}

test "the middle leaves out a tenth of the values at each end, rounded down" {
  code = each(9999.0, -9999.0)
  expect far_among([code]) == []
  expect far_among(counting(1, 8) + [code]) == []
  expect far_among(counting(1, 17) + [code, code]) == []
  expect far_among(counting(1, 18) + [code, code]) == [18, 19]
}

test "a middle with no width makes no point far" {
  expect far_among(List.filled(9, 0.0) + [9999.0]) == []
}

test "the middle is worked out once, on all the points" {
  // A second pass, without the 1e9, would find the 900.
  values = counting(0, 19) + [100.0, 900.0]
  expect far_among(values) == [20]
  expect far_among(values + [1e9]) == [21]
}

test "a point is listed once, if it's far in any dimension" {
  var points: List<List<F64>> = counting(0, 20).map(x => [x, 1e6 * x, 0.0])
  points[3][1] = -1e9
  points[5] = [1e3, 1e9, 0.0]
  points[7][0] = -1e3
  points[9][2] = 1e9
  expect far_positions(points) == [3, 5, 7]
}
