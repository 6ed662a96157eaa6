const low = i32.min_value()
const high = i32.max_value()

test turn {
  Point(0, 0), Point(4, 0), Point(1, 3)                             => 12
  Point(0, 0), Point(4, 0), Point(1, -3)                            => -12
  Point(0, 0), Point(4, 2), Point(6, 3)                             => 0
  Point(low, low), Point(high, low), Point(high, high)              => 18_446_744_065_119_617_025
  Point(low, low), Point(high, high - 1), Point(high - 1, high - 2) => -1
}

test "a coordinate that doesn't fit is refused" {
  expect Point.of(low, high) == Point(low, high)
  expect Point.of(Int(high) + 1, 0) is none
  expect Point.of(0, Int(low) - 1) is none
}

test "a segment includes its ends, and nothing beyond them" {
  step = i32(each(-1..5))
  expect Point(2 * step, step).is_on_segment(Point(6, 3), Point(0, 0)) == (0 <= step <= 3)
  expect not Point(2 * step + 1, step).is_on_segment(Point(6, 3), Point(0, 0))
}

expect Point(0, 9) < Point(1, 0) and Point(1, 0) < Point(1, 1)
