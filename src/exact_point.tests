expect in_lowest_terms(6, -9, 12) == in_lowest_terms(2, -3, 4)
expect in_lowest_terms(0, 14, 7) == ExactPoint.of(Point(0, 2))

test "a point is shown exactly, as floats, or on the grid" {
  point = in_lowest_terms(10, -7, 4)
  expect point.text() == "(5/2, -7/4)"
  expect (point.x(), point.y()) == (2.5, -1.75)
  expect point.rounded() == Point(2, -2)
  expect in_lowest_terms(0, -6, 3).text() == "(0, -2)"
}

test "the largest fractions are compared without overflow" {
  (low, high) = (i32.min_value(), i32.max_value())
  denominator: i128 = 1 << 67
  near_low = in_lowest_terms(denominator * low + 1, denominator * high - 1, denominator)
  near_high = in_lowest_terms(denominator * high - 1, denominator * low + 3, denominator)
  expect is_before(near_low, near_high) and not is_before(near_high, near_low)
  expect not is_before(near_low, near_low)
  expect side_of(near_low, Point(low, high), Point(high, low)) == 0
  expect side_of(near_high, Point(low, high), Point(high, low)) > 0
}
