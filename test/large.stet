// Runs large and awkward inputs through the package, checks the answers, and prints the times. Most
// of them would take quadratic time if edges or rings were compared in pairs.
//
// The argument is roughly how many corners each input has, but for the district, the tiles and
// the fingers.
import polygons { Edge, HoleId, Invalid, Location, Point, Repaired, Scaled, Shape, Unscalable }
import random
import ./support/figures { arches, at, fan, square }

fn confirm(holds: Bool, what: Str) {
  if not holds { panic("wrong {what}") }
}

fn timed(name: Str, rings: [List<Point>], max_faults: Int? = none) -> Shape {
  start = Clock.monotonic()
  shape = polygons.assemble(rings, max_faults) catch invalid {
    Console.print("{name}: {invalid.faults.size} faults in {Clock.monotonic() - start}")
    fail invalid
  }

  Console.print("{name}: {shape.polygons.size} polygons in {Clock.monotonic() - start}")
  shape
}

fn timed_refusal(name: Str, rings: [List<Point>], max_faults: Int? = none) -> Invalid {
  _ = timed(name, rings, max_faults) catch invalid { return invalid }
  panic("the {name} was accepted")
}

// Checks a hundred of the points, spread evenly.
fn confirm_locations(shape: Shape, count: Int, location: Location, point: fn(Int) -> Point) {
  for i in 0..100 {
    confirm(shape.locate(point(i * (count - 1) / 99)) == location, "location")
  }
}

fn is_from(rings: [List<Point>], edge: Edge) -> Bool {
  ring = rings[edge.ring]
  edge.from == ring[edge.index] and edge.to == ring[(edge.index + 1) % ring.size]
}

// Checks that the faults are crossings of the input's edges, from left to right, with none twice.
fn confirm_crossings(rings: [List<Point>], invalid: Invalid) {
  var pairs = Set<(Edge, Edge)>(), left = i32.min_value()
  for fault in invalid.faults {
    :crossing(crossing) = fault else panic("wrong kind of fault")
    confirm(is_from(rings, crossing.first) and is_from(rings, crossing.second), "edges")
    confirm(pairs.add((crossing.first, crossing.second)), "repeat of a crossing")
    confirm(left <= crossing.at.rounded().x, "order of crossings")
    left = crossing.at.rounded().x
  }
}

// One ring with long slanted teeth, whose bounding boxes all overlap.
fn confirm_comb(teeth: Int) {
  height = 1_000_000_000
  var ring: List<Point> = [at(2 * teeth, 0), at(2 * teeth, -1), at(0, -1)]
  for i in 0..teeth { ring.extend([at(2 * i, 0), at(2 * i + height, height)]) }
  shape = timed("comb", [ring])
  confirm(shape.twice_area() == teeth * (2 * height + 4), "area of the comb")
  confirm(shape.polygons[0].shell.corners.size == ring.size, "count of the comb's corners")

  // A tooth narrows from 2 to nothing, so points 1 from its left side leave it halfway up.
  confirm_locations(shape, teeth, :inside, i => at(2 * i + 1, 0))
  confirm_locations(shape, teeth, :inside, i => at(2 * i + 1 + height / 4, height / 4))
  confirm_locations(shape, teeth, :outside, i => at(2 * i + 1 + 3 * height / 4, 3 * height / 4))
  time_queries(shape, i => at(2 * i, 0))
}

fn confirm_nested_diamonds(count: Int) {
  var rings = List<List<Point>>()
  for r in 1..=count { rings.push([at(r, 0), at(0, r), at(-r, 0), at(0, -r)]) }
  shape = timed("nested diamonds", rings)
  confirm(shape.polygons.size == count.ceil_div(2), "count of nested polygons")
  confirm(shape.twice_area() == 2 * count * (count + 1), "area of the diamonds")
  confirm(shape.centroid()?.to_point() == at(0, 0), "centroid of the diamonds")
  for index, polygon in shape.polygons {
    source = count - 1 - 2 * index
    lake: HoleId? = if index > 0 { HoleId { polygon: index - 1, hole: 0 } } else { none }
    holes: List<Size> = if source > 0 { [source - 1] } else { [] }
    confirm(polygon.shell.source == source and polygon.island_in == lake, "shell")
    confirm(polygon.holes.map(hole => hole.source) == holes, "hole")
  }
}

fn confirm_sieve(side: Int) {
  holes = List.filled_by(side * side, i => square(4 * (i % side) + 2, 4 * (i / side) + 2, 2))
  shape = timed("sieve", holes + [square(0, 0, 4 * side + 2)])
  confirm(shape.polygons[0].holes.size == side * side, "count of holes")
  for index, hole in shape.polygons[0].holes {
    // They were given row by row, and come back column by column.
    confirm(hole.source == index % side * side + index / side, "order of holes")
  }

  confirm_locations(shape, holes.size, :outside, i => at(holes[i][0].x + 1, holes[i][0].y + 1))
  confirm_locations(shape, holes.size, :inside, i => at(holes[i][0].x - 1, holes[i][0].y + 1))
  time_queries(shape, i => at(4 * (i * 97 % side) + 2, 3))
}

fn confirm_fan(count: Int) {
  rings = fan(count, 1000)
  shape = timed("fan", rings)
  confirm(shape.twice_area() == 1000 * count, "area of the fan")
  for index, polygon in shape.polygons {
    confirm(polygon.shell.source == index and polygon.shell.corners == rings[index], "blade")
  }
}

// Two sets of thin triangles. Each crosses all those of the other set, in four places.
fn confirm_lattice(side: Int) {
  far = 2_000_000_011
  var rings = List<List<Point>>()
  for i in 0..side {
    rings.push([at(-far, 9 * i), at(far, 9 * i + 1), at(far - 1, 9 * i + 5)])
    rings.push([at(9 * i, -far), at(9 * i + 2, far), at(9 * i + 7, far - 3)])
  }

  invalid = timed_refusal("lattice", rings)
  confirm(invalid.faults.size == 4 * side * side and not invalid.has_more, "count of crossings")
  confirm_crossings(rings, invalid)
}

fn confirm_scribble(corners: Int) {
  var rng = random.new(1)
  ring = List.filled_by(corners, _ => at(rng.below(1 << 31), rng.below(1 << 31)))
  invalid = timed_refusal("scribble", [ring], max_faults: 1000)
  confirm(invalid.faults.size == 1000 and invalid.has_more, "count of faults")
  confirm_crossings([ring], invalid)
}

fn timed_repair(name: Str, rings: [List<Point>]) -> Repaired {
  start = Clock.monotonic()
  repaired = polygons.repair(rings)
  Console.print("{name}: {repaired.report.size} things removed in {Clock.monotonic() - start}")
  repaired
}

// Every entry has to be a horizontal or vertical stretch of one of the input's edges.
fn removed_length(rings: [List<Point>], repaired: Repaired) -> Int {
  repaired.report.sum(discard => {
    :stretch(stretch) = discard else panic("a ring was dropped")
    confirm(is_from(rings, stretch.edge), "edge of a stretch")
    (Int(stretch.to.x) - stretch.from.x) + (Int(stretch.to.y) - stretch.from.y)
  })
}

// Leaves out the corners in the middle of horizontal and vertical sides.
fn bends(corners: [Point]) -> List<Point> {
  var bent = List<Point>()
  for i, corner in corners {
    (before, after) = (corners[(i - 1).floor_mod(corners.size)], corners[(i + 1) % corners.size])
    if before.x != after.x and before.y != after.y { bent.push(corner) }
  }

  bent
}

// 500 by 500 adjoining parcels, with one missing.
fn confirm_district() {
  var rings = List.filled_by(500 * 500, i => square(20 * (i / 500), 20 * (i % 500), 20))
  _ = rings.remove(501)
  repaired = timed_repair("district", rings)
  [polygon] = repaired.shape.polygons else panic("wrong count of polygons")
  [hole] = polygon.holes else panic("wrong count of holes")
  confirm(bends(polygon.shell.corners) == square(0, 0, 10_000), "shell of the district")
  confirm(hole.corners == [at(20, 20), at(20, 40), at(40, 40), at(40, 20)], "hole in the district")
  confirm(polygon.shell.source == 0 and hole.source == 1, "sources")
  confirm(repaired.shape.twice_area() == 199_999_200, "area of the district")
  confirm(repaired.shape.locate(at(100, 100)) is :inside, "location")
  confirm(removed_length(rings, repaired) == 9_979_920, "length of the walls")
}

// The count has to be even.
fn confirm_arches(count: Int) {
  rings = arches(count)
  repaired = timed_repair("arches", rings)
  confirm(repaired.shape.polygons.size == count / 2, "count of arches")
  confirm(repaired.shape.twice_area() == 2 * count * (count + 1), "area of the arches")
  confirm(removed_length(rings, repaired) == count, "length of the gaps")
}

// One ring that goes out along a cut to each of its holes in turn, and comes back the same way.
fn confirm_keyholes(count: Int) {
  var ring = square(0, 0, 4 * count + 4) + [at(0, 0)]
  for x in 2..4 * count by 4 {
    ring.extend([at(x, 2), at(x, 4), at(x + 2, 4), at(x + 2, 3), at(x, 2)])
  }

  ring.push(at(2, 2))
  shape = timed_repair("keyholes", [ring]).shape
  confirm(shape.polygons.size == 1 and shape.polygons[0].holes.size == count, "count of keyholes")
  confirm(shape.twice_area() == 2 * (4 * count + 4).pow(2) - 6 * count, "area around the keyholes")
}

fn timed_scale(name: Str, shape: Shape, numerator: Int, denominator: Int) -> Scaled {
  start = Clock.monotonic()
  scaled = polygons.scale(shape, numerator, denominator) catch reason {
    Console.print("  {name}: refused in {Clock.monotonic() - start}")
    fail reason
  }

  Console.print("  {name}: {scaled.shape.polygons.size} polygons in {Clock.monotonic() - start}")
  scaled
}

fn timed_scale_refusal(name: Str, shape: Shape, numerator: Int, denominator: Int) -> Unscalable {
  _ = timed_scale(name, shape, numerator, denominator) catch reason { return reason }
  panic("the shape was {name}")
}

// 500 by 500 square tiles, with narrow gaps between them.
fn confirm_tiles() {
  rings = List.filled_by(500 * 500, i => square(20 * (i / 500) + 1, 20 * (i % 500) + 1, 18))
  shape = timed("tiles", rings)
  enlarged = timed_scale("enlarged", shape, 200_000, 1).shape
  confirm(enlarged.twice_area() == shape.twice_area() * 200_000 * 200_000, "area of large tiles")

  restored = timed_scale("restored", enlarged, 1, 200_000).shape
  confirm(restored.polygons.size == rings.size, "count of tiles")
  for index, polygon in restored.polygons {
    confirm(polygon.shell.source == index and polygon.shell.corners == rings[index], "tile")
  }

  specks = timed_scale("shrunk away", shape, 1, 100_000)
  confirm(specks.shape.polygons.is_empty() and specks.report.size == rings.size, "count of specks")
  for index, loss in specks.report {
    confirm(
      loss is :left_out(found) and (found.source, found.corner) == (index, rings[index][0]),
      "speck",
    )
  }

  confirm(timed_scale_refusal("run together", shape, 1, 10) is :collision(_), "reason")
  too_far = timed_scale_refusal("enlarged too far", shape, 300_000, 1)
  confirm(too_far is :out_of_range(_) and too_far.at().to_point() == at(1, 7159), "least corner")
}

// A box with a thin zigzag finger on each side. The ring starts at the far end of one.
fn confirm_fingers(corners: Int) {
  length = corners / 4
  spine = List.filled_by(length, i => (100 + 10 * i, 50 + 10 * (i % 2)))
  finger = spine.map(((x, y)) => at(x, y)) + spine.reversed().map(((x, y)) => at(x, y + 3))
  half = [at(100, 0)] + finger + [at(100, 100)]
  shape = timed("fingers", [half + half.reversed().map(point => Point(-point.x, point.y))])
  Scaled { shape: palm, report } = timed_scale("trimmed", shape, 1, 10)
  confirm(palm.twice_area() == 400 and palm.polygons[0].shell.corners.size == 6, "palm")
  confirm(report is [:trimmed(_)], "report of the fingers")
}

fn time_queries(shape: Shape, border_point: fn(Int) -> Point) {
  start = Clock.monotonic()
  for i in 0..100 {
    confirm(shape.locate(border_point(i)) is :border, "location")
  }

  Console.print("  one point located in {(Clock.monotonic() - start) / 100}")
}

fn main() {
  corners = match Env.args() {
    [count] => count.to_int() else panic("the argument is a number of corners")
    else => 200_000
  }

  confirm_comb(corners / 2)
  confirm_nested_diamonds(corners / 4)
  confirm_sieve((corners / 4).isqrt())
  confirm_fan(corners / 3)
  confirm_lattice((corners / 4).isqrt())  // This one has that many crossings instead.
  confirm_scribble(corners)
  confirm_district()
  confirm_arches(corners / 8 * 2)
  confirm_keyholes(corners / 5)
  confirm_tiles()
  confirm_fingers(5 * corners)
}
