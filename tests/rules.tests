// The rules in NOTES.md, tried on random scenes.
import polygons { Point, Ring, Shape }
import random
import ./drawing { faults_of }
import ./model
import ./scenes { Grid, fits, redrawn }

test "rings are refused exactly when the model finds them unsound" (seed: Int) {
  var rng = random.new(seed), scene = List<List<Point>>()
  grid = Grid.random(edit rng)
  for _ in 0..30 {
    ring = grid.ring(edit rng)
    is_sound = fits(scene, ring)
    expect faults_of(redrawn(edit rng, scene + [ring])).is_empty() == is_sound
    if is_sound { scene.push(ring) }
  }
}

// Returns every corner, and some other points of the grid.
fn probes(edit rng: random.Rng, grid: Grid, scene: [List<Point>]) -> List<Point> {
  others = List.filled_by(40, _ => {
    (x, y) = (rng.below(grid.size + 1), rng.below(grid.size + 1))
    grid.point(edit rng, x, y)
  })

  scene.flat_map(ring => ring) + others
}

test "the area, the centroid and each point's location agree with the model" (seed: Int) {
  var rng = random.new(seed)
  grid = Grid.random(edit rng)
  scene = grid.sound_scene(edit rng)
  shape = polygons.assemble(scene)

  var twice_area: i128 = 0, x: i128 = 0, y: i128 = 0
  for index, ring in scene {
    sign = if model.rings_around(scene, index).size % 2 == 0 { 1 } else { -1 }
    twice_area += model.twice_area(ring) * sign
    x += model.moments(ring).0 * sign
    y += model.moments(ring).1 * sign
  }

  expect shape.twice_area() == twice_area
  expect (shape.centroid() is none) == scene.is_empty()
  if shape.centroid() is some(center) {
    scale = 3 * twice_area / center.denominator
    expect center.denominator * scale == 3 * twice_area
    expect (center.x_numerator * scale, center.y_numerator * scale) == (x, y)
  }

  expect shape.polygons.all(polygon => polygon.twice_area() > 0)
  for point in probes(edit rng, grid, scene) {
    expect shape.locate(point) == model.locate(scene, point)
  }
}

// Expects `outer` to be the innermost of the rings around `ring`.
fn expect_directly_in(scene: [List<Point>], ring: Ring, outer: Ring) {
  expected = model.rings_around(scene, outer.source) + [outer.source]
  expect model.rings_around(scene, ring.source) == expected.sorted()
}

fn rings_of(shape: Shape) -> List<Ring> {
  shape.polygons.flat_map(polygon => [polygon.shell] + polygon.holes)
}

test "every ring comes back once, in the ring directly around it" (seed: Int) {
  var rng = random.new(seed)
  scene = Grid.random(edit rng).sound_scene(edit rng)
  shape = polygons.assemble(scene)
  rings = rings_of(shape).sorted_by(ring => ring.source)
  expect rings.size == scene.size
  for index, ring in rings {
    expect ring.source == index
    expect ring.corners.sorted() == Set.of(scene[index]).keys().sorted()
  }

  for polygon in shape.polygons {
    for hole in polygon.holes { expect_directly_in(scene, hole, polygon.shell) }
    if polygon.island_in is some(lake) {
      expect_directly_in(scene, polygon.shell, shape.polygons[lake.polygon].holes[lake.hole])
    } else {
      expect model.rings_around(scene, polygon.shell.source) == []
    }
  }
}

test "the way that rings were drawn changes nothing" (seed: Int) {
  var rng = random.new(seed)
  grid = Grid.random(edit rng)
  scene = grid.sound_scene(edit rng)
  (a, b) = (polygons.assemble(scene), polygons.assemble(redrawn(edit rng, scene)))
  expect a.twice_area() == b.twice_area() and a.centroid() == b.centroid()
  expect rings_of(a).map(ring => ring.corners) == rings_of(b).map(ring => ring.corners)
  for point in probes(edit rng, grid, scene) { expect a.locate(point) == b.locate(point) }
}
