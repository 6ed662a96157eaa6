// The rules in README.md and NOTES.md, tried on random scenes.
import polygons { ExactPoint, Point }
import random
import ./drawing { rings_of }
import ./model
import ./refusals { faults_of }
import ./scenes { Grid, fan_scene, fits, redrawn }
import ./shape_checks { expect_right_nesting, expect_rings_in_order }

test "rings are refused exactly when the model finds them unsound" (seed: Int) {
  var rng = random.new(seed), scene = List<List<Point>>()
  grid = Grid.random(edit rng)
  for _ in 0..30 {
    ring = grid.ring(edit rng)
    is_sound = fits(scene, ring)
    expect faults_of(redrawn(edit rng, scene + [ring])).is_empty() == is_sound
    if is_sound { scene.push(ring) }
  }
}

// What the model gives for some rings, each of which is added or taken away.
data Totals { twice_area: i128 = 0, x: i128 = 0, y: i128 = 0 }

fn Totals.add(edit self, ring: [Point], sign: i128) {
  (x, y) = model.moments(ring)
  @twice_area += model.twice_area(ring) * sign
  @x += x * sign
  @y += y * sign
}

fn Totals.has_centroid(self, center: ExactPoint) -> Bool {
  factor = 3 * @twice_area / center.denominator
  model.is_in_lowest_terms(center)
    and center.denominator * factor == 3 * @twice_area
    and (center.x_numerator * factor, center.y_numerator * factor) == (@x, @y)
    and are_near(center.x(), center.rounded().x, @x, 3 * @twice_area)
    and are_near(center.y(), center.rounded().y, @y, 3 * @twice_area)
}

// Says whether a float and a whole number are each about as near to a fraction as they can be.
fn are_near(float: F64, whole: i32, numerator: i128, denominator: i128) -> Bool {
  rest = numerator - denominator * whole
  error = float - (F64(whole) + F64(rest) / F64(denominator))
  2 * rest.abs() <= denominator and error.abs() <= 4.0 * F64.epsilon() * float.abs()
}

test "the area, the centroid and each point's location agree with the model" (seed: Int) {
  var rng = random.new(seed)
  grid = Grid.random(edit rng)
  scene = grid.sound_scene(edit rng)
  shape = polygons.assemble(scene)

  var totals = Totals {}
  for index, ring in scene {
    totals.add(ring, if model.rings_around(scene, index).size % 2 == 0 { 1 } else { -1 })
  }

  expect shape.twice_area() == totals.twice_area
  expect 2.0 * shape.area() == F64(totals.twice_area)
  expect (shape.centroid() is none) == scene.is_empty()
  if shape.centroid() is some(center) { expect totals.has_centroid(center) }

  for point in grid.probes(edit rng, scene) {
    expect shape.locate(point) == model.locate(scene, point)
  }
}

test "each polygon's own area, centroid and locations agree with the model" (seed: Int) {
  var rng = random.new(seed)
  grid = Grid.random(edit rng)
  scene = grid.sound_scene(edit rng)
  points = grid.probes(edit rng, scene)
  for polygon in polygons.assemble(scene).polygons {
    rings = ([polygon.shell] + polygon.holes).map(ring => scene[ring.source])
    var totals = Totals {}
    for index, ring in rings {
      totals.add(ring, if index == 0 { 1 } else { -1 })
    }

    expect polygon.twice_area() == totals.twice_area and totals.twice_area > 0
    expect 2.0 * polygon.area() == F64(totals.twice_area)
    expect totals.has_centroid(polygon.centroid())
    for point in points { expect polygon.locate(point) == model.locate(rings, point) }
  }
}

test "every ring comes back once, in the ring directly around it" (seed: Int) {
  var rng = random.new(seed)
  scene = Grid.random(edit rng).sound_scene(edit rng)
  expect_right_nesting(scene, polygons.assemble(scene))

  fan = fan_scene(edit rng)
  expect_right_nesting(fan, polygons.assemble(fan))
}

test "polygons and holes are in order of their least corners, where they start" (seed: Int) {
  var rng = random.new(seed)
  expect_rings_in_order(polygons.assemble(Grid.random(edit rng).sound_scene(edit rng)))
  expect_rings_in_order(polygons.assemble(fan_scene(edit rng)))
}

test "the way that rings were drawn changes nothing" (seed: Int) {
  var rng = random.new(seed)
  grid = Grid.random(edit rng)
  scene = grid.sound_scene(edit rng)
  (a, b) = (polygons.assemble(scene), polygons.assemble(redrawn(edit rng, scene)))
  expect a.twice_area() == b.twice_area() and a.centroid() == b.centroid()
  expect rings_of(a).map(ring => ring.corners) == rings_of(b).map(ring => ring.corners)
  for point in grid.probes(edit rng, scene) { expect a.locate(point) == b.locate(point) }

  // Since the same rings came back in the same order, they're nested alike, as proved.stet
  // supposes.
  expect a.polygons.map(polygon => (polygon.holes.size, polygon.island_in))
    == b.polygons.map(polygon => (polygon.holes.size, polygon.island_in))
}

// Without this, a change to the scenes could leave ties in the order untried.
test "fans often have several holes in one polygon, and islands" {
  var rng = random.new(1)
  shapes = List.filled_by(50, _ => polygons.assemble(fan_scene(edit rng)))
  expect shapes.count(shape => shape.polygons.any(polygon => polygon.holes.size > 1)) >= 10
  expect shapes.count(shape => shape.polygons.any(polygon => polygon.island_in is not none)) >= 10
}
