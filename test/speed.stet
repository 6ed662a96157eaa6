// Checks that the time `assemble` takes follows the number of corners and faults, and little else.
//
// Times are only compared with each other, so the speed of the machine doesn't matter.
import polygons { Point }
import random { Rng }

type Scene = List<List<Point>>

fn count_faults(scene: Scene) -> Int {
  _ = polygons.assemble(scene) catch invalid { return invalid.faults.size }
  0
}

// Returns the seconds taken for each corner and fault.
fn pace_of(scene: Scene) -> F64 {
  start = Clock.monotonic()
  items = count_faults(scene) + scene.sum(ring => ring.size)
  (Clock.monotonic() - start).float_seconds() / F64(items)
}

// The scenes take turns, and each one's best run counts, so that other work on the machine can't
// fail the test.
fn confirm_pace(name: Str, scene: Scene, easier: Scene, max_ratio: F64) {
  var pace = F64.infinity(), easier_pace = F64.infinity()
  for _ in 0..5 {
    pace = min(pace, pace_of(scene))
    easier_pace = min(easier_pace, pace_of(easier))
  }

  ratio = pace / easier_pace
  Console.print("{name}: {ratio.to_fixed(1)} times as long for each corner and fault")
  if ratio > max_ratio { panic("too slow: {name}") }
}

// Returns a coordinate from the whole range that a signed number of that many bits has.
fn coordinate(edit rng: Rng, bits: Int) -> i32 { i32(rng.below(1 << bits) - (1 << (bits - 1))) }

// A scribble is nearly all crossings. A zigzag is sound. In a crossed zigzag, each crossing has to
// be placed among many edges that have nothing to do with it.
type Drawing = scribble | zigzag | crossed_zigzag

fn drawn(drawing: Drawing, bits: Int) -> Scene {
  var rng = random.new(bits)
  match drawing {
    :scribble => [scribble(edit rng, bits, 300)]
    :zigzag => [zigzag(edit rng, bits)]
    :crossed_zigzag => [zigzag(edit rng, bits), scribble(edit rng, bits, 10)]
  }
}

fn scribble(edit rng: Rng, bits: Int, corners: Size) -> List<Point> {
  List.filled_by(corners, _ => Point(coordinate(edit rng, bits), coordinate(edit rng, bits)))
}

// Goes from side to side on its way up, and comes back down the left.
fn zigzag(edit rng: Rng, bits: Int) -> List<Point> {
  heights = Set.of(List.filled_by(8000, _ => coordinate(edit rng, bits))).keys().sorted()
  left = i32(-(1 << (bits - 1)))
  var ring = heights.map(y => Point(max(left + 1, coordinate(edit rng, bits)), y))
  ring.extend([Point(left, heights[heights.size - 1]), Point(left, heights[0])])
  ring
}

fn confirm_any_coordinates_are_quick() {
  for drawing in Drawing.all {
    for bits in 20..=32 by 4 {
      name = "a {drawing.name} with {bits} bits, against 16"
      confirm_pace(name, drawn(drawing, bits), drawn(drawing, 16), 5.0)
    }
  }
}

// Rectangles inside each other, which all stand on one line.
fn arches(count: i32) -> Scene {
  var rings: Scene = []
  for r in 1..=count {
    rings.push([Point(-r, 0), Point(r, 0), Point(r, r), Point(-r, r)])
  }

  rings
}

fn main() {
  confirm_any_coordinates_are_quick()
  confirm_pace("2000 arches, against 125", arches(2000), arches(125), 5.0)
}
