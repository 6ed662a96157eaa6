// What a closed list of points means, stated for the proofs: its area, and where a point lies.
//
// Each of those comes from a total over the edges, so one set of lemmas shows that neither depends
// on the list's direction or on the corner that it starts at.
import ./point { Point, turn, wedge }

pub type Location = inside | border | outside

// What an edge can add to a total: its term of the shoelace formula, 1 if a point is on it, 1 if it
// cuts the ray that runs to the right from a point, or 1 if it joins two points in either
// direction.
pub type Measure = shoelace | contacts(Point) | ray_cuts(Point) | joins(Point, Point)

pub spec fn term(measure: Measure, a: Point, b: Point) -> Int {
  match measure {
    :shoelace => wedge(a, b)
    :contacts(point) => if a != b and point.is_on_segment(a, b) { 1 } else { 0 }
    :ray_cuts(point) => if rises_past(point, a, b) or rises_past(point, b, a) { 1 } else { 0 }
    :joins(p, q) => if a != b and ((a == p and b == q) or (a == q and b == p)) { 1 } else { 0 }
  }
}

spec fn rises_past(point: Point, bottom: Point, top: Point) -> Bool {
  bottom.y <= point.y < top.y and turn(bottom, top, point) > 0
}

// The total from the first point to the last, without the edge that closes the outline.
pub spec fn along(points: [Point], measure: Measure) -> Int {
  if points.size < 2 { return 0 }
  last = points.size - 1
  along(points[..last], measure) + term(measure, points[last - 1], points[last])
}

pub spec fn around(points: [Point], measure: Measure) -> Int {
  if points.size == 0 { return 0 }
  along(points, measure) + term(measure, points[points.size - 1], points[0])
}

pub spec fn twice_area_of(points: [Point]) -> Int { around(points, :shoelace).abs() }

// The even-odd rule.
pub spec fn location_in(points: [Point], point: Point) -> Location {
  if around(points, :contacts(point)) > 0 { return :border }
  if around(points, :ray_cuts(point)) % 2 == 1 { :inside } else { :outside }
}

// What a total becomes when its edges are walked the other way.
pub spec fn backward(measure: Measure, total: Int) -> Int {
  if measure is :shoelace { -total } else { total }
}

// Says whether two lists have the same edges, the same area and the same points inside them.
pub spec fn is_same_outline(a: [Point], b: [Point]) -> Bool {
  every measure: Measure { undirected(a, measure) == undirected(b, measure) }
}

pub spec fn undirected(points: [Point], measure: Measure) -> Int {
  if measure is :shoelace { twice_area_of(points) } else { around(points, measure) }
}

pub proof fn same_outline_measures_alike(a: [Point], b: [Point], point: Point) {
  require is_same_outline(a, b)
  claim twice_area_of(a) == twice_area_of(b)
  claim location_in(a, point) == location_in(b, point)
}

pub proof fn around_restarted(points: [Point], start: Int, measure: Measure) {
  require 0 <= start < points.size
  claim around(points[start..] + points[..start], measure) == around(points, measure)

  // Both lists are the same two paths, joined by the same two edges.
  if start > 0 {
    along_joined(points[start..], points[..start], measure)
    along_joined(points[..start], points[start..], measure)
  }
}

pub proof fn around_reversed(points: [Point], reversed: [Point], measure: Measure) {
  require is_reverse(points, reversed)
  claim around(reversed, measure) == backward(measure, around(points, measure))

  along_reversed(points, reversed, measure)
}

pub spec fn is_reverse(a: [Point], b: [Point]) -> Bool {
  a.size == b.size and every i in 0..a.size { b[i] == a[a.size - 1 - i] }
}

proof fn along_joined(a: [Point], b: [Point], measure: Measure) {
  require a.size > 0, b.size > 0
  claim along(a + b, measure)
    == along(a, measure) + term(measure, a[a.size - 1], b[0]) + along(b, measure)

  if b.size > 1 { along_joined(a, b[..b.size - 1], measure) }
}

pub proof fn along_split(points: [Point], at: Int, measure: Measure) {
  require 0 <= at < points.size
  claim along(points, measure) == along(points[..at + 1], measure) + along(points[at..], measure)

  if at < points.size - 1 { along_split(points[..points.size - 1], at, measure) }
}

proof fn along_reversed(points: [Point], reversed: [Point], measure: Measure) {
  require is_reverse(points, reversed)
  claim along(reversed, measure) == backward(measure, along(points, measure))

  if points.size > 1 {
    along_reversed(points[..points.size - 1], reversed[1..], measure)
    along_joined(reversed[..1], reversed[1..], measure)
  }
}
