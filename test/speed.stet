// Checks that the time `assemble` takes follows the number of corners and faults, and little else.
//
// Times are only compared with each other, so the speed of the machine doesn't matter.
import polygons { Point }
import random { Rng }

type Scene = List<List<Point>>

fn count_faults(scene: Scene) -> Int {
  _ = polygons.assemble(scene) catch invalid { return invalid.faults.size }
  0
}

// Returns the seconds taken for each corner and fault.
fn pace_of(scene: Scene) -> F64 {
  start = Clock.monotonic()
  items = count_faults(scene) + scene.sum(ring => ring.size)
  (Clock.monotonic() - start).float_seconds() / F64(items)
}

// The scenes take turns, and each one's best run counts, so that other work on the machine can't
// fail the test.
fn confirm_pace(name: Str, scene: Scene, easier: Scene, max_ratio: F64) {
  var pace = F64.infinity(), easier_pace = F64.infinity()
  for _ in 0..5 {
    pace = min(pace, pace_of(scene))
    easier_pace = min(easier_pace, pace_of(easier))
  }

  ratio = pace / easier_pace
  Console.print("{name}: {ratio.to_fixed(1)} times as long for each corner and fault")
  if ratio > max_ratio { panic("too slow: {name}") }
}

fn coordinate(edit rng: Rng, bits: Int) -> i32 { i32(rng.below(1 << bits) - (1 << (bits - 1))) }

fn scribble(bits: Int) -> Scene {
  var rng = random.new(1)
  [List.filled_by(300, _ => Point(coordinate(edit rng, bits), coordinate(edit rng, bits)))]
}

fn main() {
  confirm_pace("a scribble with 32 bits, against 16", scribble(32), scribble(16), 5.0)
}
