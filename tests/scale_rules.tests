// Scaling's rules in README.md and NOTES.md, tried on random shapes.
import polygons { Collision, Loss, Point, Ring, RingCorner, Scaled, Shape, Unscalable }
import random { Rng }
import ./doubled_scenes { grow_scene }
import ./drawing { layout_of, rings_of }
import ./model
import ./scale_model { Fraction, Verdict, bends_of, is_near, tips_of, verdict_on }
import ./scenes { Grid, fan_scene, fits, redrawn }
import ./shape_checks { expect_right_nesting, expect_rings_in_order }

// Returns thin triangles along one slanted line. In tenths, they often vanish, turn over, or jump
// over each other.
fn sliver_scene(edit rng: Rng) -> List<List<Point>> {
  var scene = List<List<Point>>()
  rise = 1 + rng.below(9)
  for _ in 0..12 {
    ring: List<Point> = if scene.is_empty() {
      (left, right) = (rng.between(-9, 9), 100 * rise + rng.between(-9, 9))
      [Point(-20, i32(left - 2 * rise)), Point(1000, i32(right)), Point(0, 1000)]
    } else {
      start = rng.below(800)
      List.filled_by(3, _ => {
        x = start + rng.below(200)
        Point(i32(x), i32(x * rise / 10 + rng.between(-4, 4)))
      })
    }

    if scene.size < 3 and fits(scene, ring) { scene.push(ring) }
  }

  redrawn(edit rng, scene)
}

// Returns a triangle with many corners along its sides. In tenths, its sharp corners often fold up.
fn dotted_triangle(edit rng: Rng) -> List<Point> {
  steps = 2 + rng.below(9)
  loop {
    ends = List.filled_by(3, _ => (rng.between(-9, 9), rng.between(-9, 9)))
    (left, bottom) = (rng.below(10), rng.below(10))
    var ring = List<Point>()
    for i, (x, y) in ends {
      (next_x, next_y) = ends[(i + 1) % 3]
      for step in 0..steps {
        (from, to) = (steps - step, step)
        ring.push(Point(i32(left + from * x + to * next_x), i32(bottom + from * y + to * next_y)))
      }
    }

    if model.is_simple(ring) { return ring }
  }
}

fn some_shapes(edit rng: Rng) -> List<Shape> {
  [
    polygons.assemble(Grid.random(edit rng).sound_scene(edit rng)),
    polygons.assemble(fan_scene(edit rng)),
    polygons.repair(grow_scene(edit rng).accepted).shape,
  ]
}

// The distance from 0 of the farthest coordinate, or 1 if there are none.
fn reach_of(shape: Shape) -> Int {
  corners = rings_of(shape).flat_map(ring => ring.corners)
  corners.map(corner => max(Int(corner.x).abs(), Int(corner.y).abs())).max() else 1
}

// Returns a fraction with small terms, one with large terms, or one that leaves only a few units.
fn some_fraction(edit rng: Rng, shape: Shape) -> Fraction {
  (numerator, denominator) = match rng.below(3) {
    0 => (rng.below(6), rng.below(6))
    1 => (rng.below(i32.max_value()), rng.below(i32.max_value()))
    else => (rng.below(20), min(reach_of(shape), i32.max_value()) - 1)
  }

  Fraction { numerator: numerator + 1, denominator: denominator + 1 }
}

fn some_scalings(edit rng: Rng) -> List<(Shape, Fraction)> {
  var scalings = List<(Shape, Fraction)>()
  for shape in some_shapes(edit rng) {
    for _ in 0..3 { scalings.push((shape, some_fraction(edit rng, shape))) }
  }

  tenth = Fraction { numerator: 1, denominator: 10 }
  for _ in 0..20 {
    scalings.push((polygons.assemble(sliver_scene(edit rng)), tenth))
  }

  for _ in 0..5 {
    scalings.push((polygons.assemble([dotted_triangle(edit rng)]), tenth))
  }

  scalings
}

fn verdict_for(shape: Shape, fraction: Fraction) -> Verdict {
  verdict_on(rings_of(shape).map(ring => ring.corners), fraction)
}

// The model found the rings sound, so they should come back just as assembling gives them. Only in
// the straight sides of a trimmed ring may the corners differ.
fn expect_right_shape(scaled: Shape, kept: [Ring], fraction: Fraction) {
  scene = kept.map(ring => fraction.scaled(ring.corners))
  assembled = polygons.assemble(scene)
  expect_right_nesting(scene, assembled)
  expect_rings_in_order(scaled)
  rings = rings_of(scaled)
  expect rings.map(ring => (ring.source, bends_of(ring.corners)))
    == rings_of(assembled).map(ring => (kept[ring.source].source, bends_of(ring.corners)))
  for i, ring in rings_of(assembled) {
    rounded = fraction.rounded(kept[ring.source].corners)
    expect rings[i].corners.all(corner => rounded.has(corner))
    if rounded == scene[ring.source] { expect rings[i].corners == ring.corners }
  }

  expect scaled.polygons.map(polygon => (polygon.holes.size, polygon.island_in))
    == assembled.polygons.map(polygon => (polygon.holes.size, polygon.island_in))
  expect scaled.twice_area() == assembled.twice_area() and scaled.centroid() == assembled.centroid()
  for point in scene.flatten().flat_map(corner => [corner, Point(corner.x, corner.y / 2)]) {
    expect scaled.locate(point) == model.locate(scene, point)
  }
}

fn expect_right_losses(report: [Loss], rings: [Ring], fraction: Fraction) {
  changed = rings.filter(ring => {
    rounded = fraction.rounded(ring.corners)
    rounded.size < 3 or not tips_of(rounded).is_empty()
  })

  expect report.size == changed.size
  for i, ring in changed {
    if fraction.scaled(ring.corners).size < 3 {
      expect report[i] == :left_out(RingCorner { source: ring.source, corner: ring.corners[0] })
      continue
    }

    :trimmed(RingCorner { source, corner }) = report[i] else panic("the ring was kept")
    rounded = fraction.rounded(ring.corners)
    expect source == ring.source and ring.corners.has(corner)
    expect tips_of(rounded).any(tip => fraction.landing(corner) == rounded[tip])
    expect report[i].at().to_point() == corner
  }
}

// The rings that are named have to be unsound once scaled, and the corner near to both. Rounding
// can add √2 new units to that distance three times: in the gap, the crossing and the way back.
fn is_real(collision: Collision, rings: [Ring], fraction: Fraction) -> Bool {
  Collision { source, corner, other } = collision
  rings.filter(ring => ring.source == source and ring.corners.has(corner)).any(ring => {
    ours = fraction.scaled(ring.corners)
    if other is none { return ours.size >= 3 and not model.is_simple(ours) }

    rings.any(neighbor => {
      neighbor.source == other
        and neighbor.corners != ring.corners
        and is_near(
          corner,
          neighbor.corners,
          5.0 * F64(fraction.denominator) / F64(fraction.numerator),
        )
        and not model.are_compatible(ours, fraction.scaled(neighbor.corners))
    })
  })
}

fn expect_right_reason(reason: Unscalable, shape: Shape, fraction: Fraction) {
  (rings, verdict) = (rings_of(shape), verdict_for(shape, fraction))
  match reason {
    :out_of_range(RingCorner { source, corner }) => {
      expect verdict == :out_of_range(corner)
      expect rings.any(ring => ring.source == source and ring.corners.has(corner))
    }
    :collision(collision) => expect verdict == :unsound and is_real(collision, rings, fraction)
    :misplaced(RingCorner { source, corner }) => {
      expect verdict is :misplaced(moved) and moved.any(position => {
        rings[position].source == source and rings[position].corners[0] == corner
      })
    }
  }

  expect shape.locate(try reason.at().to_point()) == :border
}

test "a shape is scaled as the model says, or refused for a real reason" (seed: Int) {
  var rng = random.new(seed)
  for (shape, fraction) in some_scalings(edit rng) {
    scaled = polygons.scale(shape, fraction.numerator, fraction.denominator) catch reason {
      expect_right_reason(reason, shape, fraction)
      continue
    }

    :kept(kept) = verdict_for(shape, fraction) else panic("the model refuses it")
    rings = rings_of(shape)
    expect_right_shape(scaled.shape, kept.map(position => rings[position]), fraction)
    expect_right_losses(scaled.report, rings, fraction)
  }
}

test "a ring that rounding flattens never fails the rest of a drawing" (seed: Int) {
  var rng = random.new(seed)
  plate: List<Point> = [Point(0, 1 << 30), Point(1 << 30, 1 << 30), Point(0, i32.max_value())]
  for ring in Grid { size: 16, spacing: :tiny }.sound_scene(edit rng) {
    // Its height is under half a new unit, and its corners are far apart along its length.
    flat = ring.map(corner => Point(1000 * corner.x, corner.y))
    scaled = polygons.scale(polygons.assemble([flat, plate]), 1, 20).shape
    expect rings_of(scaled).map(kept => kept.source) == [1]
  }
}

test "a whole number multiplies the area by its square, and can be undone" (seed: Int) {
  var rng = random.new(seed)
  for shape in some_shapes(edit rng) {
    largest = max(1, Int(i32.max_value()) / reach_of(shape))
    for k in [1, 1 + rng.below(largest), largest] {
      Scaled { shape: scaled, report } = polygons.scale(shape, k, 1)
      expect scaled.twice_area() == shape.twice_area() * k * k and report == []

      back = polygons.scale(scaled, 1, k).shape
      expect layout_of(back) == layout_of(shape)
      expect back.polygons.map(polygon => polygon.island_in)
        == shape.polygons.map(polygon => polygon.island_in)
    }
  }
}

// Without this, a change to the scenes could leave the tests above with little to find.
test "random scalings often end in each way" {
  var rng = random.new(1)
  scalings = List.filled_by(100, _ => some_scalings(edit rng)).flatten()
  verdicts = scalings.map(((shape, fraction)) => verdict_for(shape, fraction))
  expect verdicts.count(verdict => verdict is :out_of_range(_)) >= 30
  expect verdicts.count(verdict => verdict is :unsound) >= 300
  expect verdicts.count(verdict => verdict is :misplaced(_)) >= 30
  expect verdicts.count(verdict => verdict is :kept(kept) and kept.size >= 3) >= 300

  thinned = scalings.count(((shape, fraction)) => {
    verdict_for(shape, fraction) is :kept(kept) and 0 < kept.size < rings_of(shape).size
  })

  expect thinned >= 100

  trimmed = scalings.count(((shape, fraction)) => {
    rings = rings_of(shape).map(ring => ring.corners)
    verdict_for(shape, fraction) is :kept(kept)
      and kept.any(i => fraction.scaled(rings[i]) != fraction.rounded(rings[i]))
  })

  expect trimmed >= 100
}
