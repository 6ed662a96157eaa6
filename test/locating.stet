// Locates many points in large shapes, and checks that the size of a shape makes little difference.
//
// Times are only compared with each other, so the speed of the machine doesn't matter.
import polygons { Location, Point }

type Scene = List<List<Point>>

fn at(x: Int, y: Int) -> Point { Point(i32(x), i32(y)) }

fn box(left: Int, bottom: Int, width: Int, height: Int) -> List<Point> {
  (right, top) = (left + width, bottom + height)
  [at(left, bottom), at(right, bottom), at(right, top), at(left, top)]
}

// Goes around a square at the origin, with a corner at each step.
fn dotted_square(side: Int, step: Int) -> List<Point> {
  count = side / step
  List.filled_by(count, i => at(i * step, 0))
    + List.filled_by(count, i => at(side, i * step))
    + List.filled_by(count, i => at(side - i * step, side))
    + List.filled_by(count, i => at(0, side - i * step))
}

// Locates a grid of a million points, which may take ten times as long as assembling did.
// `expected` has how many are inside, on the border and outside.
fn confirm_counts(name: Str, scene: Scene, spacing: Int, expected: [Int; 3]) {
  start = Clock.monotonic()
  shape = polygons.assemble(scene)
  assembled = Clock.monotonic()
  var counts = [0; 3]
  for a in 0..1000 {
    for b in 0..1000 {
      location: Location = shape.locate(at(a * spacing, b * spacing))
      counts[Int(location)] += 1
    }

    if Clock.monotonic() - assembled > (assembled - start) * 10 { panic("too slow: {name}") }
  }

  Console.print("{name}: a million points in {Clock.monotonic() - assembled}")
  if counts != expected { panic("wrong locations: {name}") }
}

fn main() {
  boxes = List.filled_by(500 * 500, i => box(20 * (i / 500), 20 * (i % 500), 10, 10))
  confirm_counts("many polygons", boxes, 9, [202_500, 100_000, 697_500])
  plate = box(-10, -10, 10_010, 10_010)
  confirm_counts("many holes", boxes + [plate], 9, [697_500, 100_000, 202_500])
  confirm_counts("one long ring", [dotted_square(1_000_000, 4)], 1250, [638_401, 3200, 358_399])
}
