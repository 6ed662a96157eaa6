// A slow, plain account of scaling, which uses nothing of the package's but its types.
import polygons { Point }
import ./model
import ./scenes { fits }

pub data Fraction { numerator: Int, denominator: Int }

// Picks the nearer of the whole numbers on either side, or else the even one.
fn Fraction.of(self, coordinate: i32) -> Int {
  product = @numerator * coordinate
  below = product.floor_div(@denominator)
  [below, below + 1].min_by(whole => ((whole * @denominator - product).abs(), whole.floor_mod(2)))
    else panic("there are two")
}

pub fn Fraction.landing(self, corner: Point) -> Point? { Point.of(@of(corner.x), @of(corner.y)) }

// Returns the corners of a ring that stays in range, once neighbors have merged.
pub fn Fraction.rounded(self, ring: [Point]) -> List<Point> {
  model.corners_of(ring.map(corner => @landing(corner) else panic("it's out of range")))
}

// Returns the corners that are left after one order of trimming.
pub fn Fraction.scaled(self, ring: [Point]) -> List<Point> {
  var corners = @rounded(ring)
  while tips_of(corners).last() is some(tip) { corners = without_corner(corners, tip) }
  corners
}

// Returns the positions of the corners whose two edges share a stretch.
pub fn tips_of(corners: [Point]) -> List<Int> {
  List.filled_by(corners.size, i => Int(i)).filter(i => {
    (before, after) = neighbors_of(corners, i)
    model.segments_overlap(corners[i], before, corners[i], after)
  })
}

pub fn without_corner(corners: [Point], position: Int) -> List<Point> {
  model.corners_of(corners[..position] + corners[position + 1..])
}

// Leaves out the corners in the middle of a straight side, which the order of trimming can change.
pub fn bends_of(corners: [Point]) -> List<Point> {
  List.filled_by(corners.size, i => Int(i)).filter_map(i => {
    (before, after) = neighbors_of(corners, i)
    if model.segments_overlap(before, corners[i], before, after) { none } else { corners[i] }
  })
}

fn neighbors_of(corners: [Point], i: Int) -> (Point, Point) {
  (corners[(i - 1).floor_mod(corners.size)], corners[(i + 1) % corners.size])
}

// The numbers are positions among the original rings.
pub type Verdict = out_of_range(Point) | unsound | misplaced(List<Int>) | kept(List<Int>)

pub fn verdict_on(rings: [List<Point>], fraction: Fraction) -> Verdict {
  if rings.flatten().filter(corner => fraction.landing(corner) is none).min() is some(least) {
    return :out_of_range(least)
  }

  var kept = List<Int>(), scaled = List<List<Point>>()
  for position, ring in rings {
    corners = fraction.scaled(ring)
    if corners.size < 3 { continue }
    if not fits(scaled, corners) { return :unsound }
    kept.push(position)
    scaled.push(corners)
  }

  var misplaced = List<Int>()
  for index, position in kept {
    around = model.rings_around(scaled, index).map(outer => kept[outer])
    if around != model.rings_around(rings, position) { misplaced.push(position) }
  }

  if misplaced.is_empty() { :kept(kept) } else { :misplaced(misplaced) }
}

// Says roughly whether a point is within some distance of a ring's edges.
pub fn is_near(point: Point, ring: [Point], distance: F64) -> Bool {
  for i, from in ring {
    to = ring[(i + 1) % ring.size]
    (run, rise) = (F64(to.x) - F64(from.x), F64(to.y) - F64(from.y))
    (x, y) = (F64(point.x) - F64(from.x), F64(point.y) - F64(from.y))
    along = ((x * run + y * rise) / (run * run + rise * rise)).clamp(0.0, 1.0)
    if (x - along * run).hypot(y - along * rise) <= distance { return true }
  }

  false
}
