// Points on the integer grid, and the exact tests that everything else is built on.

// Coordinates have 32 bits, so that a product of three of them fits in an i128.
pub data Point { x: i32, y: i32 }

// Points are ordered from left to right, and then from bottom to top.
pub Point is Ordered

pub Point is Shown {
  fn text(self) -> Text { "({@x}, {@y})" }
}

pub fn Point.new(x: i32, y: i32) -> Point { Point { x, y } }

// Returns none if a coordinate doesn't fit in an i32. Use this for numbers that come from outside.
pub fn Point.of(x: Int, y: Int) -> Point? { Point { x: try i32.of(x), y: try i32.of(y) } }

// A number that sorts as the point does, for a radix sort.
pub fn sort_key(point: Point) -> Int { Int(point.x) * (1 << 32) + (Int(point.y) + (1 << 31)) }

claim every a: Point, b: Point { (sort_key(a) < sort_key(b)) == (a < b) }

// Twice the signed area of the triangle between the origin, a and b.
pub spec fn wedge(a: Point, b: Point) -> Int { a.x * b.y - a.y * b.x }

// Twice the signed area of a triangle. It's positive if c is to the left of the line from a to b,
// negative if it's to the right, and 0 if it's on the line.
pub fn turn(a: Point, b: Point, c: Point) -> i128 {
  claim result == wedge(a, b) + wedge(b, c) + wedge(c, a)

  (i128(b.x) - a.x) * (i128(c.y) - a.y) - (i128(b.y) - a.y) * (i128(c.x) - a.x)
}

// Says whether the point is on the segment from a to b, which includes its ends.
pub fn Point.is_on_segment(self, a: Point, b: Point) -> Bool {
  // Seen from the point, the ends are in line, and not in the same direction.
  spec alignment = (a.x - @x) * (b.x - @x) + (a.y - @y) * (b.y - @y)
  claim result == (turn(a, b, self) == 0 and alignment <= 0)

  min(a.y, b.y) <= @y <= max(a.y, b.y)
    and min(a.x, b.x) <= @x <= max(a.x, b.x)
    and turn(a, b, self) == 0
}
