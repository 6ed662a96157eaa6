// The rules in NOTES.md, tried on random scenes.
import polygons { ExactPoint, Point, Ring, Shape }
import random
import ./model
import ./refusals { faults_of }
import ./scenes { Grid, fan_scene, fits, redrawn }

test "rings are refused exactly when the model finds them unsound" (seed: Int) {
  var rng = random.new(seed), scene = List<List<Point>>()
  grid = Grid.random(edit rng)
  for _ in 0..30 {
    ring = grid.ring(edit rng)
    is_sound = fits(scene, ring)
    expect faults_of(redrawn(edit rng, scene + [ring])).is_empty() == is_sound
    if is_sound { scene.push(ring) }
  }
}

// Returns every corner, and some other points of the grid.
pub fn probes(edit rng: random.Rng, grid: Grid, scene: [List<Point>]) -> List<Point> {
  others = List.filled_by(40, _ => {
    (x, y) = (rng.below(grid.size + 1), rng.below(grid.size + 1))
    grid.point(edit rng, x, y)
  })

  scene.flat_map(ring => ring) + others
}

// What the model gives for some rings, each of which is added or taken away.
data Totals { twice_area: i128 = 0, x: i128 = 0, y: i128 = 0 }

fn Totals.add(edit self, ring: [Point], sign: i128) {
  (x, y) = model.moments(ring)
  @twice_area += model.twice_area(ring) * sign
  @x += x * sign
  @y += y * sign
}

fn Totals.has_centroid(self, center: ExactPoint) -> Bool {
  scale = 3 * @twice_area / center.denominator
  model.is_in_lowest_terms(center)
    and center.denominator * scale == 3 * @twice_area
    and (center.x_numerator * scale, center.y_numerator * scale) == (@x, @y)
    and are_near(center.x(), center.rounded().x, @x, 3 * @twice_area)
    and are_near(center.y(), center.rounded().y, @y, 3 * @twice_area)
}

// Says whether a float and a whole number are each about as near to a fraction as they can be.
fn are_near(float: F64, whole: i32, numerator: i128, denominator: i128) -> Bool {
  rest = numerator - denominator * whole
  error = float - (F64(whole) + F64(rest) / F64(denominator))
  2 * rest.abs() <= denominator and error.abs() <= 4.0 * F64.epsilon() * float.abs()
}

test "the area, the centroid and each point's location agree with the model" (seed: Int) {
  var rng = random.new(seed)
  grid = Grid.random(edit rng)
  scene = grid.sound_scene(edit rng)
  shape = polygons.assemble(scene)

  var totals = Totals {}
  for index, ring in scene {
    totals.add(ring, if model.rings_around(scene, index).size % 2 == 0 { 1 } else { -1 })
  }

  expect shape.twice_area() == totals.twice_area
  expect 2.0 * shape.area() == F64(totals.twice_area)
  expect (shape.centroid() is none) == scene.is_empty()
  if shape.centroid() is some(center) { expect totals.has_centroid(center) }

  for point in probes(edit rng, grid, scene) {
    expect shape.locate(point) == model.locate(scene, point)
  }
}

test "each polygon's own area, centroid and locations agree with the model" (seed: Int) {
  var rng = random.new(seed)
  grid = Grid.random(edit rng)
  scene = grid.sound_scene(edit rng)
  points = probes(edit rng, grid, scene)
  for polygon in polygons.assemble(scene).polygons {
    rings = ([polygon.shell] + polygon.holes).map(ring => scene[ring.source])
    var totals = Totals {}
    for index, ring in rings {
      totals.add(ring, if index == 0 { 1 } else { -1 })
    }

    expect polygon.twice_area() == totals.twice_area and totals.twice_area > 0
    expect 2.0 * polygon.area() == F64(totals.twice_area)
    expect totals.has_centroid(polygon.centroid())
    for point in points { expect polygon.locate(point) == model.locate(rings, point) }
  }
}

pub fn rings_of(shape: Shape) -> List<Ring> {
  shape.polygons.flat_map(polygon => [polygon.shell] + polygon.holes)
}

pub fn expect_right_nesting(scene: [List<Point>], shape: Shape) {
  rings = rings_of(shape).sorted_by(ring => ring.source)
  expect rings.size == scene.size
  for index, ring in rings {
    expect ring.source == index
    expect ring.corners.sorted() == Set.of(scene[index]).keys().sorted()
    expect model.is_same_ring(ring.corners, scene[index])
  }

  // A ring is directly in another if that's the only one that surrounds it and not the other.
  around = List.filled_by(scene.size, ring => model.rings_around(scene, ring))
  around_inside = List.filled_by(scene.size, ring => (around[ring] + [ring]).sorted())
  for polygon in shape.polygons {
    shell = polygon.shell.source
    for hole in polygon.holes { expect around[hole.source] == around_inside[shell] }
    if polygon.island_in is some(lake) {
      expect around[shell] == around_inside[shape.polygons[lake.polygon].holes[lake.hole].source]
    } else {
      expect around[shell] == []
    }
  }
}

test "every ring comes back once, in the ring directly around it" (seed: Int) {
  var rng = random.new(seed)
  scene = Grid.random(edit rng).sound_scene(edit rng)
  expect_right_nesting(scene, polygons.assemble(scene))

  fan = fan_scene(edit rng)
  expect_right_nesting(fan, polygons.assemble(fan))
}

pub fn expect_rings_in_order(shape: Shape) {
  for ring in rings_of(shape) { expect ring.corners.first() == ring.corners.min() }

  shells = shape.polygons.map(polygon => polygon.shell)
  for rings in [shells] + shape.polygons.map(polygon => polygon.holes) {
    for i in 1..rings.size {
      expect model.begins_before(rings[i - 1].corners, rings[i].corners)
    }
  }
}

test "polygons and holes are in order of their least corners, where they start" (seed: Int) {
  var rng = random.new(seed)
  expect_rings_in_order(polygons.assemble(Grid.random(edit rng).sound_scene(edit rng)))
  expect_rings_in_order(polygons.assemble(fan_scene(edit rng)))
}

test "the way that rings were drawn changes nothing" (seed: Int) {
  var rng = random.new(seed)
  grid = Grid.random(edit rng)
  scene = grid.sound_scene(edit rng)
  (a, b) = (polygons.assemble(scene), polygons.assemble(redrawn(edit rng, scene)))
  expect a.twice_area() == b.twice_area() and a.centroid() == b.centroid()
  expect rings_of(a).map(ring => ring.corners) == rings_of(b).map(ring => ring.corners)
  for point in probes(edit rng, grid, scene) { expect a.locate(point) == b.locate(point) }

  // Since the same rings came back in the same order, they're nested alike, as proved.stet
  // supposes.
  expect a.polygons.map(polygon => (polygon.holes.size, polygon.island_in))
    == b.polygons.map(polygon => (polygon.holes.size, polygon.island_in))
}

// Without this, a change to the scenes could leave ties in the order untried.
test "fans often have several holes in one polygon, and islands" {
  var rng = random.new(1)
  shapes = List.filled_by(50, _ => polygons.assemble(fan_scene(edit rng)))
  expect shapes.count(shape => shape.polygons.any(polygon => polygon.holes.size > 1)) >= 10
  expect shapes.count(shape => shape.polygons.any(polygon => polygon.island_in is not none)) >= 10
}
