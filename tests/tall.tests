// The model's tests again, on scenes so tall that the sweep line cuts hundreds of edges at once.
// The sweep then has to split its list of them into blocks, and drop the blocks that it empties.
import polygons { Point }
import random { Rng }
import ./listed_faults { expect_each_corners_fault, expect_faults_in_order }
import ./model
import ./real_faults { expect_crossings_and_overlaps, expect_real_faults }
import ./refusals { faults_of }
import ./scenes { Grid, Spacing, fits, redrawn }
import ./shape_checks { expect_right_nesting, expect_rings_in_order }

const teeth = 60
const pitch = 12  // From one tooth to the next.
const height = teeth * pitch
const width = 12

// The columns are far apart, so that a stretched scene covers the whole range both ways.
fn point(edit rng: Rng, spacing: Spacing, x: Int, y: Int) -> Point {
  Grid { size: height, spacing }.point(edit rng, x * (height / width), y)
}

// One ring of many corners, with room for others in its teeth and between them.
fn comb(edit rng: Rng, spacing: Spacing) -> List<Point> {
  var corners: List<(Int, Int)> = [(1, height - 1), (1, 1)]
  for bottom in 1..height by pitch {
    (tip, top) = (rng.between(7, width - 1), bottom + pitch / 2)
    corners.extend([(2, bottom), (tip, bottom), (tip, top), (2, top)])
  }

  corners.map(((x, y)) => point(edit rng, spacing, x, y))
}

fn sliver(edit rng: Rng, spacing: Spacing) -> List<Point> {
  bottom = rng.below(height - 3)
  List.filled_by(3, corner => {
    x = rng.between([2, 2, 6][corner], [5, width, width][corner])
    y = bottom + rng.below(4)
    point(edit rng, spacing, x, y)
  })
}

fn is_above(a: [Point], b: [Point]) -> Bool { a.all(high => b.all(low => high.y > low.y)) }

fn tall_scene(edit rng: Rng, spacing: Spacing) -> List<List<Point>> {
  frame = [(0, 0), (width, 0), (width, height), (0, height)]
  var scene: List<List<Point>> = [frame.map(((x, y)) => point(edit rng, spacing, x, y))]
  scene.push(comb(edit rng, spacing))
  while scene.size < 120 {
    ring = sliver(edit rng, spacing)
    near = scene.filter(other => not is_above(ring, other) and not is_above(other, ring))
    if fits(near, ring) { scene.push(ring) }
  }

  scene
}

// The sweep's blocks hold 128 edges.
fn expect_several_blocks(scene: [List<Point>], x: i32) {
  cut = scene.sum(ring => {
    List
      .filled_by(ring.size, i => (ring[i].x <= x) != (ring[(i + 1) % ring.size].x <= x))
      .count(is_cut => is_cut)
  })

  expect cut > 2 * 128
}

test "a tall scene is assembled as the model says" (seed: Int, spacing: Spacing) {
  var rng = random.new(seed)
  rings = tall_scene(edit rng, spacing)
  scene = redrawn(edit rng, rings)
  expect_several_blocks(scene, point(edit rng, spacing, 5, 0).x)

  shape = polygons.assemble(scene)
  expect_right_nesting(scene, shape)
  expect_rings_in_order(shape)
  for _ in 0..200 {
    (x, y) = (rng.between(0, width), rng.between(0, height))
    probe = point(edit rng, spacing, x, y)
    expect shape.locate(probe) == model.locate(scene, probe)
  }
}

test "a tall scene's faults are the model's" (seed: Int, spacing: Spacing) {
  var rng = random.new(seed)
  var rings = tall_scene(edit rng, spacing)
  for _ in 0..40 { rings.push(sliver(edit rng, spacing)) }
  scene = redrawn(edit rng, rings)
  expect_several_blocks(scene, point(edit rng, spacing, 5, 0).x)

  faults = faults_of(scene)
  expect not faults.is_empty()
  expect_real_faults(scene, faults)
  expect_crossings_and_overlaps(scene, faults)
  expect_each_corners_fault(scene, faults)
  expect_faults_in_order(scene, faults)
}
