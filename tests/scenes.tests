// Random rings on grids so small that they often touch, overlap and cross at their corners.
import polygons { Point }
import random { Rng }
import ./model

// A stretched grid covers the whole range of coordinates. A nudged one also moves each point by up
// to 1, which turns exact contacts into the narrowest of misses and crossings.
pub type Spacing = tiny | stretched | nudged
pub data Grid { size: Int, spacing: Spacing }

pub fn Grid.random(edit rng: Rng) -> Grid {
  Grid { size: [3, 4, 6, 10, 16][rng.below(5)], spacing: Spacing.all[rng.below(3)] }
}

pub fn Grid.point(self, edit rng: Rng, x: Int, y: Int) -> Point {
  Point(@coordinate(edit rng, x), @coordinate(edit rng, y))
}

fn Grid.coordinate(self, edit rng: Rng, line: Int) -> i32 {
  stretched = Int(i32.min_value()) + line * (((1 << 32) - 2) / @size)
  match @spacing {
    :tiny => i32(line - @size / 2)
    :stretched => i32(stretched)
    :nudged => i32(stretched + rng.below(2))
  }
}

// Returns a square around the middle of the grid, which makes for deep nesting, or a few points
// near each other.
pub fn Grid.ring(self, edit rng: Rng) -> List<Point> {
  if rng.chance(0.25) {
    low = rng.below(@size / 2)
    high = @size - low
    square = [(low, low), (high, low), (high, high), (low, high)]
    return square.map(((x, y)) => @point(edit rng, x, y))
  }

  span = 1 + rng.below(@size)
  (left, bottom) = (rng.below(@size - span + 1), rng.below(@size - span + 1))
  List.filled_by([3, 3, 3, 4, 5, 7][rng.below(6)], _ => {
    (x, y) = (left + rng.below(span + 1), bottom + rng.below(span + 1))
    @point(edit rng, x, y)
  })
}

// Returns every corner, and some other points of the grid.
pub fn Grid.probes(self, edit rng: Rng, scene: [List<Point>]) -> List<Point> {
  others = List.filled_by(40, _ => {
    (x, y) = (rng.below(@size + 1), rng.below(@size + 1))
    @point(edit rng, x, y)
  })

  scene.flat_map(ring => ring) + others
}

pub fn fits(scene: [List<Point>], ring: [Point]) -> Bool {
  model.is_simple(ring) and scene.all(other => model.are_compatible(ring, other))
}

// Returns rings that the model finds no fault with.
pub fn Grid.sound_scene(self, edit rng: Rng) -> List<List<Point>> {
  var scene = List<List<Point>>()
  for _ in 0..40 {
    ring = @ring(edit rng)
    if fits(scene, ring) { scene.push(ring) }
  }

  redrawn(edit rng, scene)
}

// Returns sound triangles, side by side and inside each other, that share their least corner.
pub fn fan_scene(edit rng: Rng) -> List<List<Point>> {
  var scene = List<List<Point>>()
  for tried in 0..20 {
    // Each is shorter than those before it, so that it fits inside any that are wider.
    reach = 20 - tried
    low = rng.between(-40, 40)
    high = low + 1 + rng.below(2 * reach)
    ring =
      [(0, 0), (reach, reach * low), (reach, reach * high)].map(((x, y)) => Point(i32(x), i32(y)))
    if fits(scene, ring) { scene.push(ring) }
  }

  redrawn(edit rng, scene)
}

// Shuffles the rings, reverses some, starts each at any corner, and repeats some corners.
pub fn redrawn(edit rng: Rng, rings: [List<Point>]) -> List<List<Point>> {
  var scene = List<List<Point>>()
  for ring in rings {
    var points = ring.flat_map(point => List.filled(if rng.chance(0.2) { 2 } else { 1 }, point))
    if rng.chance(0.5) { points.reverse() }
    start = rng.below(points.size)
    scene.push(points[start..] + points[..start])
  }

  rng.shuffle(edit scene)
  scene
}

// Returns a few rings that are likely to have several faults.
pub fn messy_scene(seed: Int) -> List<List<Point>> {
  var rng = random.new(seed)
  grid = Grid.random(edit rng)
  count = 1 + rng.below(5)
  var rings = List.filled_by(count, _ => grid.ring(edit rng))
  if rng.chance(0.2) { rings.push(rings[0]) }
  redrawn(edit rng, rings)
}

// Returns a few long rings on a grid of few points, so that many strands meet at most corners.
pub fn tangled_scene(seed: Int) -> List<List<Point>> {
  var rng = random.new(seed)
  grid = Grid { size: 2 + rng.below(5), spacing: if rng.chance(0.5) { :tiny } else { :stretched } }
  count = 1 + rng.below(4)
  var rings = List.filled_by(count, _ => List.filled_by(1 + rng.below(10), _ => {
    (x, y) = (rng.below(grid.size + 1), rng.below(grid.size + 1))
    grid.point(edit rng, x, y)
  }))

  while rng.chance(0.2) { rings.push(rings[rng.below(rings.size)]) }
  redrawn(edit rng, rings)
}

// Returns rings with most of their corners on one line, so that their edges are stacked deep where
// others touch and cross them.
fn stacked_scene(seed: Int) -> List<List<Point>> {
  var rng = random.new(seed)
  grid = Grid { size: 6, spacing: if rng.chance(0.5) { :tiny } else { :stretched } }
  (run, rise) = [(1, 0), (0, 1), (1, 1), (1, -1)][rng.below(4)]
  count = 2 + rng.below(4)
  rings = List.filled_by(count, _ => List.filled_by(3 + rng.below(6), _ => {
    step = rng.between(-3, 3)
    on_line = (3 + step * run, 3 + step * rise)
    (x, y) = if rng.chance(0.65) { on_line } else { (rng.below(7), rng.below(7)) }
    grid.point(edit rng, x, y)
  }))

  redrawn(edit rng, rings)
}

pub fn faulty_scenes(seed: Int) -> List<List<List<Point>>> {
  [messy_scene(seed), tangled_scene(seed), stacked_scene(seed)]
}
