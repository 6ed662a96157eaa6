// Runs large and awkward inputs through the package, checks the answers, and prints the times. Most
// of them would take quadratic time if edges or rings were compared in pairs.
//
// The argument is roughly how many corners each input has.
import polygons { Point, Shape }
import random

fn at(x: Int, y: Int) -> Point { Point(i32(x), i32(y)) }

fn square(left: Int, bottom: Int, side: Int) -> List<Point> {
  [
    at(left, bottom),
    at(left + side, bottom),
    at(left + side, bottom + side),
    at(left, bottom + side),
  ]
}

fn confirm(holds: Bool, what: Str) {
  if not holds { panic("wrong {what}") }
}

fn timed(name: Str, rings: [List<Point>], max_faults: Int? = none) -> Shape {
  start = Clock.monotonic()
  shape = polygons.assemble(rings, max_faults) catch invalid {
    Console.print("{name}: {invalid.faults.size} faults in {Clock.monotonic() - start}")
    fail invalid
  }

  Console.print("{name}: {shape.polygons.size} polygons in {Clock.monotonic() - start}")
  shape
}

fn fault_count(name: Str, rings: [List<Point>], max_faults: Int? = none) -> Int {
  _ = timed(name, rings, max_faults) catch invalid { return invalid.faults.size }
  0
}

// One ring with long slanted teeth, whose bounding boxes all overlap.
fn comb(teeth: Int) {
  height = 1_000_000_000
  var ring: List<Point> = [at(2 * teeth, 0), at(2 * teeth, -1), at(0, -1)]
  for i in 0..teeth { ring.extend([at(2 * i, 0), at(2 * i + height, height)]) }
  shape = timed("comb", [ring])
  confirm(shape.twice_area() == teeth * (2 * height + 4), "area of the comb")
  time_queries(shape, i => at(2 * i, 0))
}

fn nested_diamonds(count: Int) {
  var rings = List<List<Point>>()
  for r in 1..=count { rings.push([at(r, 0), at(0, r), at(-r, 0), at(0, -r)]) }
  shape = timed("nested diamonds", rings)
  confirm(shape.polygons.size == count.ceil_div(2), "count of nested polygons")
  confirm(shape.twice_area() == 2 * count * (count + 1), "area of the diamonds")
  confirm(shape.centroid()?.to_point() == at(0, 0), "centroid of the diamonds")
}

fn sieve(side: Int) {
  holes = List.filled_by(side * side, i => square(3 * (i % side) + 1, 3 * (i / side) + 1, 2))
  shape = timed("sieve", holes + [square(0, 0, 3 * side + 1)])
  confirm(shape.polygons[0].holes.size == side * side, "count of holes")
  time_queries(shape, i => at(3 * (i * 97 % side) + 1, 2))
}

// Triangles that all touch at one point.
fn fan(count: Int) {
  var rings = List<List<Point>>()
  for i in 0..count { rings.push([at(0, 0), at(1000, 2 * i), at(1000, 2 * i + 1)]) }
  confirm(timed("fan", rings).twice_area() == 1000 * count, "area of the fan")
}

// Two sets of thin triangles. Each crosses all those of the other set, in four places.
fn lattice(side: Int) {
  far = 2_000_000_011
  var rings = List<List<Point>>()
  for i in 0..side {
    rings.push([at(-far, 9 * i), at(far, 9 * i + 1), at(far - 1, 9 * i + 5)])
    rings.push([at(9 * i, -far), at(9 * i + 2, far), at(9 * i + 7, far - 3)])
  }

  confirm(fault_count("lattice", rings) == 4 * side * side, "count of crossings")
}

fn scribble(corners: Int) {
  var rng = random.new(1)
  ring = List.filled_by(corners, _ => at(rng.below(1 << 31), rng.below(1 << 31)))
  confirm(fault_count("scribble", [ring], max_faults: 1000) == 1000, "count of faults")
}

fn time_queries(shape: Shape, border_point: fn(Int) -> Point) {
  start = Clock.monotonic()
  for i in 0..100 {
    confirm(shape.locate(border_point(i)) is :border, "location")
  }

  Console.print("  one point located in {(Clock.monotonic() - start) / 100}")
}

fn main() {
  corners = match Env.args() {
    [count] => count.to_int() else panic("the argument is a number of corners")
    else => 200_000
  }

  comb(corners / 2)
  nested_diamonds(corners / 4)
  sieve((corners / 4).isqrt())
  fan(corners / 3)
  lattice((corners / 4).isqrt())  // This one has that many crossings instead.
  scribble(corners)
}
