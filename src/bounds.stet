// A box around a ring or a part of one, which rules out most points without a look at its edges.
import ./outline { along, location_in, term }
import ./point { Point }

pub data Bounds { low: Point, high: Point }

pub fn Bounds.has(self, point: Point) -> Bool {
  @low.x <= point.x <= @high.x and @low.y <= point.y <= @high.y
}

pub spec fn Bounds.holds(self, other: Bounds) -> Bool {
  @low.x <= other.low.x
    and @low.y <= other.low.y
    and other.high.x <= @high.x
    and other.high.y <= @high.y
}

pub fn Bounds.width(self) -> Int { Int(@high.x) - @low.x }
pub fn Bounds.height(self) -> Int { Int(@high.y) - @low.y }

// It's rounded down.
pub fn Bounds.middle(self) -> Point {
  Point(i32((Int(@low.x) + @high.x) >> 1), i32((Int(@low.y) + @high.y) >> 1))
}

pub fn Bounds.around(points: [Point]) -> Bounds {
  claim every point in points { result.has(point) }

  var low = Point(i32.max_value(), i32.max_value()), high = Point(i32.min_value(), i32.min_value())
  for point in points {
    low = Point(min(low.x, point.x), min(low.y, point.y))
    high = Point(max(high.x, point.x), max(high.y, point.y))
  }

  Bounds { low, high }
}

pub fn Bounds.joined(self, other: Bounds) -> Bounds {
  Bounds {
    low: Point(min(@low.x, other.low.x), min(@low.y, other.low.y)),
    high: Point(max(@high.x, other.high.x), max(@high.y, other.high.y)),
  }
}

pub proof fn beyond_bounds_is_outside(corners: [Point], bounds: Bounds, point: Point) {
  require not bounds.has(point), every corner in corners { bounds.has(corner) }
  claim location_in(corners, point) is :outside

  if corners.size > 0 {
    path_in_bounds(corners, bounds, point)
    edge_in_bounds(corners[corners.size - 1], corners[0], bounds, point)
  }
}

// A ray from outside the box either misses it, or passes right through. So whether it cuts a path
// an odd number of times depends only on the path's ends.
spec fn parity(from: Point, to: Point, bounds: Bounds, point: Point) -> Int {
  if point.x < bounds.low.x and (from.y <= point.y) != (to.y <= point.y) { 1 } else { 0 }
}

pub proof fn path_in_bounds(path: [Point], bounds: Bounds, point: Point) {
  require path.size > 0, not bounds.has(point), every corner in path { bounds.has(corner) }
  claim along(path, :contacts(point)) == 0
  claim along(path, :ray_cuts(point)) >= 0
  claim along(path, :ray_cuts(point)) % 2 == parity(path[0], path[path.size - 1], bounds, point)

  if path.size > 1 {
    path_in_bounds(path[..path.size - 1], bounds, point)
    edge_in_bounds(path[path.size - 2], path[path.size - 1], bounds, point)
  }
}

proof fn edge_in_bounds(a: Point, b: Point, bounds: Bounds, point: Point) {
  require bounds.has(a), bounds.has(b), not bounds.has(point)
  claim term(:contacts(point), a, b) == 0
  claim term(:ray_cuts(point), a, b) == parity(a, b, bounds, point)
}
