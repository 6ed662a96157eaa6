fn line(x1: i32, y1: i32, x2: i32, y2: i32) -> Edge {
  Edge { ring: 0, index: 0, from: Point(x1, y1), to: Point(x2, y2) }
}

test "edges keep the caller's numbering when corners are repeated" {
  points = [Point(0, 0), Point(0, 0), Point(2, 0), Point(0, 2), Point(0, 0)]
  expect edges_of(7, points).map(edge => edge.text())
    == ["ring 7 edge 1 (0, 0)-(2, 0)", "ring 7 edge 2 (2, 0)-(0, 2)", "ring 7 edge 3 (0, 2)-(0, 0)"]
}

test "a crossing can be between grid points" {
  expect crossing_point(line(0, 0, 3, 1), line(1, 1, 1, -1))?.text() == "(1, 1/3)"

  (low, high) = (i32.min_value(), i32.max_value())
  middle = crossing_point(line(low, low, high, high), line(low, high, high, low))
  expect middle?.text() == "(-1/2, -1/2)"
}

test "edges that touch, overlap or miss don't cross" {
  other = each(line(2, 0, 2, 3), line(4, 0, 5, 5), line(1, 0, 9, 0), line(5, -1, 5, 1))
  expect crossing_point(line(0, 0, 4, 0), other) is none
  expect crossing_point(other, line(0, 0, 4, 0)) is none
}
