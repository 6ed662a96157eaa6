// Locates many points in large shapes, and checks that the size of a shape makes little difference.
//
// Times are only compared with each other, so the speed of the machine doesn't matter.
import math { tau }
import polygons { Location, Point, Shape }
import random { Rng }
import ./support/figures { Scene, at, rectangle, square }

// Goes around a square at the origin, with a corner at each step.
fn dotted_square(side: Int, step: Int) -> List<Point> {
  count = side / step
  List.filled_by(count, i => at(i * step, 0))
    + List.filled_by(count, i => at(side, i * step))
    + List.filled_by(count, i => at(side - i * step, side))
    + List.filled_by(count, i => at(0, side - i * step))
}

// Locates a square grid of points, and returns how many are inside, on the border and outside. That
// may take ten times as long as making the shape did.
fn survey(name: Str, making: Duration, side: Int, locate: fn(Int, Int) -> Location) -> [Int; 3] {
  start = Clock.monotonic()
  var counts = [0; 3]
  for a in 0..side {
    for b in 0..side { counts[Int(locate(a, b))] += 1 }
    if Clock.monotonic() - start > making * 10 {
      Console.print("{name}: only {(a + 1) * side} points in {Clock.monotonic() - start}")
      panic("too slow")
    }
  }

  Console.print("{name}: made in {making}, and {side * side} points in {Clock.monotonic() - start}")
  counts
}

fn confirm_counts(name: Str, scene: Scene, spacing: Int, expected: [Int; 3]) {
  start = Clock.monotonic()
  shape = polygons.assemble(scene)
  counts = survey(name, Clock.monotonic() - start, 1000, (a, b) => {
    shape.locate(at(a * spacing, b * spacing))
  })

  if counts != expected { panic("wrong locations: {name}") }
}

// Each has about 100,000 corners, and lies mostly within the field.
type Terrain = scattered | column | strips | towns | lakes | coast | comb | coil

const field = 1_000_000

fn scene_of(terrain: Terrain) -> Scene {
  var rng = random.new(1)
  match terrain {
    :scattered => scattered(edit rng, 160, 0, field)
    :column => stacked_bars(edit rng, 1000)
    :strips => stacked_bars(edit rng, field / 2)
    // One is very far from the others.
    :towns =>
      [-2_000_000_000, 0, field / 2].flat_map(low => scattered(edit rng, 90, low, field / 9))
    :lakes => scattered(edit rng, 120, field / 5, field / 2) + [coast(edit rng, 40_000)]
    :coast => [coast(edit rng, 100_000)]
    :comb => [upright_comb(25_000)]
    :coil => [coil(20, 2500)]
  }
}

// Level bars, one above another, that are each shifted by up to their length.
fn stacked_bars(edit rng: Rng, length: Int) -> Scene {
  List.filled_by(25_000, i => {
    left = rng.below(length)
    rectangle(left, 40 * i, left + length, 40 * i + 30)
  })
}

// Boxes of all sizes, each somewhere in its own cell of a square grid.
fn scattered(edit rng: Rng, side: Int, low: Int, extent: Int) -> Scene {
  cell = extent / side
  List.filled_by(side * side, i => {
    (width, height) = (1 + rng.below(cell - 2), 1 + rng.below(cell - 2))
    left = low + cell * (i / side) + rng.below(cell - width)
    bottom = low + cell * (i % side) + rng.below(cell - height)
    rectangle(left, bottom, left + width, bottom + height)
  })
}

fn from_middle(turns: F64, radius: Int) -> Point {
  (x, y) = (F64(radius) * (turns * tau).cos(), F64(radius) * (turns * tau).sin())
  at(field / 2 + x.to_int_clamped(-field, field), field / 2 + y.to_int_clamped(-field, field))
}

fn coast(edit rng: Rng, corners: Int) -> List<Point> {
  List.filled_by(corners, i => from_middle(F64(i) / F64(corners), field / 2 - rng.below(500)))
}

fn upright_comb(teeth: Int) -> List<Point> {
  var ring: List<Point> = [at(field, -9), at(0, -9)]
  for x in 0..field by field / teeth {
    ring.extend([at(x, 0), at(x, field), at(x + 9, field), at(x + 9, 0)])
  }

  ring
}

// A band that winds out from the middle.
fn coil(turns: Int, steps: Int) -> List<Point> {
  pitch = field / 2 / (turns + 1)
  sides = [0, pitch / 2].map(offset => List.filled_by(turns * steps, i => {
    from_middle(F64(i) / F64(steps), pitch + offset + pitch * i / steps)
  }))

  sides[0] + sides[1].reversed()
}

type Maker = assemble | repair | scale

fn made(maker: Maker, scene: Scene) -> Shape {
  match maker {
    :assemble => polygons.assemble(scene)
    :repair => polygons.repair(scene).shape
    :scale => polygons.scale(polygons.assemble(scene), 1, 1).shape
  }
}

// Asks the shape, and then its first polygon and that one's shell, for 90,000 points each.
fn confirm_quick(terrain: Terrain, maker: Maker) {
  scene = scene_of(terrain)
  start = Clock.monotonic()
  shape = made(maker, scene)
  making = Clock.monotonic() - start
  name = "{maker.name} {terrain.name}"
  step = field / 300
  polygon = shape.polygons[0]
  _ = survey(name, making, 300, (a, b) => shape.locate(at(a * step, b * step)))
  _ = survey("  polygon", making, 300, (a, b) => polygon.locate(at(a * step, b * step)))
  _ = survey("  shell", making, 300, (a, b) => polygon.shell.locate(at(a * step, b * step)))
}

fn main() {
  for terrain in Terrain.all {
    for maker in Maker.all { confirm_quick(terrain, maker) }
  }

  boxes = List.filled_by(500 * 500, i => square(20 * (i / 500), 20 * (i % 500), 10))
  confirm_counts("many polygons", boxes, 9, [202_500, 100_000, 697_500])
  plate = square(-10, -10, 10_010)
  confirm_counts("many holes", boxes + [plate], 9, [697_500, 100_000, 202_500])
  confirm_counts("one long ring", [dotted_square(1_000_000, 4)], 1250, [638_401, 3200, 358_399])
}
