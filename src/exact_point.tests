expect in_lowest_terms(6, -9, 12) == in_lowest_terms(2, -3, 4)
expect in_lowest_terms(0, 14, 7) == ExactPoint.of(Point(0, 2))

test "a point is shown exactly, as floats, or on the grid" {
  point = in_lowest_terms(10, -7, 4)
  expect point.text() == "(5/2, -7/4)"
  expect (point.x(), point.y()) == (2.5, -1.75)
  expect point.rounded() == Point(2, -2)
  expect in_lowest_terms(0, -6, 3).text() == "(0, -2)"
}
