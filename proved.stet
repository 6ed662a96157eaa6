// Laws about several calls. This file is only here for its proofs, and users can't import it.
import ./polygons { assemble }
import ./src/outline {
  Measure, around, is_same_outline, location_in, same_outline_measures_alike, twice_area_of,
  undirected,
}
import ./src/point { Point }
import ./src/ratio { Factor, Ratio }
import ./src/ring { Role, normalized }
import ./src/shape { Polygon, Shape }

pub fn reversing_changes_nothing(points: [Point], role: Role, point: Point) -> Bool {
  claim result

  proof outline.around_reversed(points, points.reversed(), :shoelace)
  proof outline.around_reversed(points, points.reversed(), :contacts(point))
  proof outline.around_reversed(points, points.reversed(), :ray_cuts(point))
  give_same_answers(points, points.reversed(), role, point)
}

pub fn restarting_changes_nothing(points: [Point], start: Size, role: Role, point: Point) -> Bool {
  require start < points.size
  claim result

  proof outline.around_restarted(points, start, :shoelace)
  proof outline.around_restarted(points, start, :contacts(point))
  proof outline.around_restarted(points, start, :ray_cuts(point))
  give_same_answers(points, points[start..] + points[..start], role, point)
}

fn give_same_answers(points: [Point], redrawn: [Point], role: Role, point: Point) -> Bool {
  (a, b) = (normalized(0, points, role), normalized(0, redrawn, role))
  a.twice_area == b.twice_area and a.locate(point) == b.locate(point)
}

// Each way of redrawing a ring keeps its outline, and so does any series of them.
pub proof fn reversing_keeps_outline(points: [Point]) {
  claim is_same_outline(points.reversed(), points)

  prove every measure: Measure {
    undirected(points.reversed(), measure) == undirected(points, measure)
  } by {
    outline.around_reversed(points, points.reversed(), measure)
  }
}

pub proof fn restarting_keeps_outline(points: [Point], start: Size) {
  require start < points.size
  claim is_same_outline(points[start..] + points[..start], points)

  prove every measure: Measure {
    around(points[start..] + points[..start], measure) == around(points, measure)
  } by {
    outline.around_restarted(points, start, measure)
  }
}

pub proof fn repeating_keeps_outline(points: [Point], at: Size) {
  require at < points.size
  claim is_same_outline(points[..at + 1] + points[at..], points)

  prove every measure: Measure {
    around(points[..at + 1] + points[at..], measure) == around(points, measure)
  }
}

// A whole shape's area and locations don't depend on how its rings were ordered or drawn, provided
// that they're sorted into the same shells and holes. That they always are is only tested.
//
// `redrawn[i]` is a redrawing of `rings[order[i]]`.
pub proof fn redrawing_changes_no_shape(
  rings: [List<Point>],
  redrawn: [List<Point>],
  order: [Size],
  point: Point,
) {
  require is_redrawn(rings, redrawn, order)
  claim if assemble(rings) returns a
      and assemble(redrawn) returns b
      and are_nested_alike(a, b, order) {
    a.twice_area() == b.twice_area()
      and if a.locate(point) returns ours and b.locate(point) returns theirs { ours == theirs }
  }

  if assemble(rings) returns a and assemble(redrawn) returns b and are_nested_alike(a, b, order) {
    nested_alike_measure_alike(rings, redrawn, order, a, b, point)
  }
}

spec fn is_redrawn(rings: [List<Point>], redrawn: [List<Point>], order: [Size]) -> Bool {
  order.size == redrawn.size and every i, source in order {
    source < rings.size and is_same_outline(redrawn[i], rings[source])
  }
}

spec fn are_nested_alike(a: Shape, b: Shape, order: [Size]) -> Bool {
  a.polygons.size == b.polygons.size
    and every i in 0..a.polygons.size { have_same_sources(a.polygons[i], b.polygons[i], order) }
}

spec fn have_same_sources(a: Polygon, b: Polygon, order: [Size]) -> Bool {
  order.get(b.shell.source) == a.shell.source
    and a.holes.size == b.holes.size
    and every i in 0..a.holes.size { order.get(b.holes[i].source) == a.holes[i].source }
}

proof fn nested_alike_measure_alike(
  rings: [List<Point>],
  redrawn: [List<Point>],
  order: [Size],
  a: Shape,
  b: Shape,
  point: Point,
) {
  require is_redrawn(rings, redrawn, order), are_nested_alike(a, b, order)
  require a.is_part_of(rings), b.is_part_of(redrawn)
  claim a.polygons.sum(polygon => polygon.shoelace_total())
    == b.polygons.sum(polygon => polygon.shoelace_total())
  claim a.location_of(point) == b.location_of(point)

  prove every i in 0..a.polygons.size {
    a.polygons[i].shoelace_total() == b.polygons[i].shoelace_total()
      and a.polygons[i].location_of(point) == b.polygons[i].location_of(point)
  } by {
    polygons_measure_alike(a.polygons[i], b.polygons[i], point)
  }
}

proof fn polygons_measure_alike(a: Polygon, b: Polygon, point: Point) {
  require is_same_outline(a.shell.corners, b.shell.corners), a.holes.size == b.holes.size
  require every i in 0..a.holes.size { is_same_outline(a.holes[i].corners, b.holes[i].corners) }
  claim a.shoelace_total() == b.shoelace_total()
  claim a.location_of(point) == b.location_of(point)

  prove every i in 0..a.holes.size {
    twice_area_of(a.holes[i].corners) == twice_area_of(b.holes[i].corners)
      and location_in(a.holes[i].corners, point) == location_in(b.holes[i].corners, point)
  }
}

// However the rings are nested, a shape has no border or inside where the caller drew none.
pub proof fn nothing_is_made_up(rings: [List<Point>], point: Point) {
  claim if assemble(rings) returns shape
      and shape.locate(point) returns found
      and found is not :outside {
    any points in rings { location_in(points, point) == found }
  }

  if assemble(rings) returns shape and shape.location_of(point) is not :outside {
    some_ring_agrees(rings, shape, point)
  }
}

proof fn some_ring_agrees(rings: [List<Point>], shape: Shape, point: Point) {
  require shape.is_part_of(rings), shape.location_of(point) is not :outside
  claim any points in rings { location_in(points, point) == shape.location_of(point) }

  prove every polygon in shape.polygons {
    location_in(polygon.shell.corners, point) == location_in(rings[polygon.shell.source], point)
  } by {
    same_outline_measures_alike(polygon.shell.corners, rings[polygon.shell.source], point)
  }
}

// A whole number rounds no corner, and its reciprocal brings each one back. That the same goes for
// a whole shape is only tested.
pub proof fn whole_scaling_is_exact(corner: Point, k: Factor) {
  claim if Ratio { numerator: k, denominator: 1 }.apply(corner) is some(far) {
    far.x == k * corner.x
      and far.y == k * corner.y
      and Ratio { numerator: 1, denominator: k }.apply(far) == corner
  }
}
