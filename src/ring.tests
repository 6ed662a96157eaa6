const notched: List<Point> = [Point(0, 0), Point(6, 0), Point(6, 4), Point(3, 2), Point(0, 4)]

test "a backward ring with repeated corners is tidied" {
  drawn = [Point(3, 0), Point(3, 0), Point(0, 0), Point(0, 3), Point(0, 3), Point(3, 0)]
  expect normalized(0, drawn, :shell).corners == [Point(0, 0), Point(3, 0), Point(0, 3)]
  expect normalized(0, drawn, :hole).corners == [Point(0, 0), Point(0, 3), Point(3, 0)]
  expect normalized(0, drawn, each(Role.all)).twice_area == 9
}

fn locate_in_notched(x: i32, y: i32) -> Location {
  normalized(0, notched, :shell).locate(Point(x, y))
}

// Most of these are level with a corner or an edge, where counting a ray's cuts can go wrong.
test locate_in_notched {
  1, 2  => :inside
  5, 2  => :inside
  3, 2  => :border
  3, 0  => :border
  6, 1  => :border
  3, 3  => :outside
  3, 4  => :outside
  -1, 0 => :outside
  -1, 2 => :outside
  -1, 4 => :outside
}

test "the largest square has an exact area" {
  (low, high) = (i32.min_value(), i32.max_value())
  square = [Point(low, low), Point(low, high), Point(high, high), Point(high, low)]
  expect normalized(0, square, :shell).twice_area == 36_893_488_130_239_234_050
}
