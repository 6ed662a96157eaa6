// Checks that the time that `assemble` or `repair` takes follows the number of corners and faults,
// and little else, and that `scale` keeps up with `assemble`.
//
// Times are only compared with each other, so the speed of the machine doesn't matter.
import polygons { Point, Scaled }
import random { Rng }
import ./support/figures { Scene, arches, at, fan }

type Call = assemble | repair

fn count_faults(call: Call, scene: Scene) -> Int {
  _ = match call {
    :assemble => polygons.assemble(scene) catch invalid { return invalid.faults.size }
    :repair => (polygons.repair(scene).shape) catch invalid { return invalid.faults.size }
  }

  0
}

fn count_items(call: Call, scene: Scene) -> Int {
  count_faults(call, scene) + scene.sum(ring => ring.size)
}

// Returns the seconds taken for each corner and fault that `work` counts. A quick scene is
// repeated, since on a busy machine it would otherwise be the only kind to finish without being
// interrupted.
fn pace_of(work: fn() -> Int) -> F64 {
  start = Clock.monotonic()
  var items = 0
  loop {
    items += work()
    elapsed = Clock.monotonic() - start
    if elapsed >= 50ms { return elapsed.float_seconds() / F64(items) }
  }
}

fn confirm_pace(call: Call, name: Str, scene: Scene, easier: Scene, max_ratio: F64) {
  confirm_ratio(name, max_ratio, () => count_items(call, scene), () => count_items(call, easier))
}

// The scenes take turns, and each one's best run counts, so that a burst of other work on the
// machine doesn't fail the test.
fn confirm_ratio(name: Str, max_ratio: F64, work: fn() -> Int, easier: fn() -> Int) {
  var pace = F64.infinity(), easier_pace = F64.infinity()
  for _ in 0..3 {
    pace = min(pace, pace_of(work))
    easier_pace = min(easier_pace, pace_of(easier))
  }

  ratio = pace / easier_pace
  Console.print("{name}: {ratio.to_fixed(1)} times as long for each corner and fault")
  if ratio > max_ratio { panic("too slow: {name}") }
}

// Returns a coordinate from the whole range that a signed number of that many bits has.
fn any_coordinate(edit rng: Rng, bits: Int) -> i32 { i32(rng.below(1 << bits) - (1 << (bits - 1))) }

// A scribble is nearly all crossings. A zigzag is sound. In a crossed zigzag, each crossing has to
// be placed among many edges that have nothing to do with it.
type Drawing = scribble | zigzag | crossed_zigzag

fn drawn_in_bits(drawing: Drawing, bits: Int) -> Scene {
  var rng = random.new(bits)
  match drawing {
    :scribble => [scribble(edit rng, bits, 300)]
    :zigzag => [zigzag(edit rng, bits)]
    :crossed_zigzag => [zigzag(edit rng, bits), scribble(edit rng, bits, 10)]
  }
}

fn scribble(edit rng: Rng, bits: Int, corners: Size) -> List<Point> {
  List.filled_by(
    corners,
    _ => Point(any_coordinate(edit rng, bits), any_coordinate(edit rng, bits)),
  )
}

// Goes from side to side on its way up, and comes back down the left.
fn zigzag(edit rng: Rng, bits: Int) -> List<Point> {
  heights = Set.of(List.filled_by(8000, _ => any_coordinate(edit rng, bits))).keys().sorted()
  left = i32(-(1 << (bits - 1)))
  var ring = heights.map(y => Point(max(left + 1, any_coordinate(edit rng, bits)), y))
  ring.extend([Point(left, heights[heights.size - 1]), Point(left, heights[0])])
  ring
}

fn confirm_any_coordinates_are_quick() {
  for drawing in Drawing.all {
    for bits in 20..=32 by 4 {
      name = "a {drawing.name} with {bits} bits, against 16"
      confirm_pace(:assemble, name, drawn_in_bits(drawing, bits), drawn_in_bits(drawing, 16), 5.0)
    }
  }
}

// In each of these most edges meet many others, but the faults are about as few as the corners.
type Crowd = arches | flat_ring | littered_flat_ring | fan

fn crowded(crowd: Crowd, count: Size) -> Scene {
  var rng = random.new(count)
  match crowd {
    :arches => arches(count)
    :flat_ring => [flat_ring(edit rng, count)]
    :littered_flat_ring =>
      [flat_ring(edit rng, count)] + List.filled_by(count, i => litter(edit rng, 4 * i))
    :fan => fan(count, 9)
  }
}

// Goes back and forth on the x axis.
fn flat_ring(edit rng: Rng, corners: Size) -> List<Point> {
  List.filled_by(corners, _ => at(rng.below(4 * corners), 0))
}

// A small ring that may touch the x axis, cross it or run along it.
fn litter(edit rng: Rng, left: Int) -> List<Point> {
  List.filled_by(3, _ => at(left + rng.below(4), rng.between(-2, 2)))
}

// What lay along the x axis then lies along the step (run, rise).
fn turned(scene: Scene, run: Int, rise: Int) -> Scene {
  scene.map(ring => ring.map(p => at(run * p.x - rise * p.y, rise * p.x + run * p.y)))
}

fn confirm_crowds_are_quick(call: Call) {
  for crowd in Crowd.all {
    for (run, rise) in [(1, 0), (0, 1), (3, -2)] {
      name = "{call.name} {crowd.name} along ({run}, {rise}), 2000 against 125"
      large = turned(crowded(crowd, 2000), run, rise)
      confirm_pace(call, name, large, turned(crowded(crowd, 125), run, rise), 5.0)
    }
  }
}

// Parallel slivers of different lengths. Scaled by 1/100,000, most of them would cross each other.
fn bundle(count: Size) -> Scene {
  List.filled_by(count, i => {
    (x, y) = (100_000 * (i + 1), 61_803 * (i + 1))
    [at(-x, 2 * i - y), at(x, 2 * i + y), at(0, 2 * i + 1)]
  })
}

fn confirm_scaling_keeps_up(name: Str, scene: Scene, denominator: Int, is_refused: Bool) {
  shape = polygons.assemble(scene)
  corners = scene.sum(ring => ring.size)
  confirm_ratio(
    "scaling {name}, against assembling",
    3.0,
    () => {
      scaled: Scaled? = polygons.scale(shape, 1, denominator) catch _ { none }
      if (scaled is none) != is_refused { panic("wrong answer: {name}") }
      corners
    },
    () => count_items(:assemble, scene),
  )
}

fn main() {
  confirm_any_coordinates_are_quick()
  for call in Call.all { confirm_crowds_are_quick(call) }
  confirm_scaling_keeps_up("a zigzag", drawn_in_bits(:zigzag, 32), 3, is_refused: false)
  confirm_scaling_keeps_up("a bundle", bundle(2000), 100_000, is_refused: true)
}
