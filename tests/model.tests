// A slow, plain account of what rings mean. It compares everything with everything, and uses
// nothing of the package's but its types.
import polygons { ExactPoint, Location, Point }

// A point with its coordinates doubled, so that the middle of two grid points is whole.
data Spot { x: i128, y: i128 }
data Side { a: Spot, b: Spot }

fn spot(point: Point) -> Spot { Spot { x: 2 * i128(point.x), y: 2 * i128(point.y) } }

fn sides(ring: [Point]) -> List<Side> {
  all = List.filled_by(ring.size, i => Side {
    a: spot(ring[i]),
    b: spot(ring[(i + 1) % ring.size]),
  })

  all.filter(side => side.a != side.b)
}

fn Side.hand(self, p: Spot) -> i128 {
  ((@a.x - p.x) * (@b.y - p.y) - (@a.y - p.y) * (@b.x - p.x)).sign()
}

fn Side.has(self, p: Spot) -> Bool {
  @hand(p) == 0 and (@a.x - p.x) * (@b.x - p.x) + (@a.y - p.y) * (@b.y - p.y) <= 0
}

fn cross(s: Side, t: Side) -> Bool {
  s.hand(t.a) * s.hand(t.b) < 0 and t.hand(s.a) * t.hand(s.b) < 0
}

// Counts the ends that are on both sides. That's 1 if they touch, and 2 if they overlap.
fn shared_ends(s: Side, t: Side) -> Int {
  var shared = List<Spot>()
  for end in [s.a, s.b, t.a, t.b] {
    if s.has(end) and t.has(end) { shared.push_unique(end) }
  }

  shared.size
}

// Counts the sides straight above the point.
fn place(outline: [Side], p: Spot) -> Location {
  if outline.any(side => side.has(p)) { return :border }

  above = outline.count(side => {
    (side.a.x < p.x <= side.b.x and side.hand(p) < 0)
      or (side.b.x < p.x <= side.a.x and side.hand(p) > 0)
  })

  if above % 2 == 1 { :inside } else { :outside }
}

// Cuts an outline at the other's corners, and says where the middle of each piece lies in the
// other.
fn places_visited(outline: [Side], other: [Side]) -> List<Location> {
  outline.flat_map(side => {
    on_side = other.map(each => each.a).filter(corner => side.has(corner))
    cuts = (on_side + [side.a, side.b]).sorted_by(cut => (cut.x, cut.y))
    List.filled_by(cuts.size - 1, i => {
      place(other, Spot { x: (cuts[i].x + cuts[i + 1].x) / 2, y: (cuts[i].y + cuts[i + 1].y) / 2 })
    })
  })
}

pub fn is_simple(ring: [Point]) -> Bool {
  outline = sides(ring)
  for i, side in outline {
    for j, other in outline[..i] {
      allowed = if j == i - 1 or (j == 0 and i == outline.size - 1) { 1 } else { 0 }
      if cross(side, other) or shared_ends(side, other) > allowed { return false }
    }
  }

  outline.size >= 3
}

// Two simple rings may touch, but neither may follow the other, or be both inside and outside it.
pub fn are_compatible(a: [Point], b: [Point]) -> Bool {
  (ours, theirs) = (sides(a), sides(b))
  if ours.any(s => theirs.any(t => cross(s, t) or shared_ends(s, t) > 1)) { return false }

  visited = places_visited(ours, theirs)
  not (visited.has(:inside) and visited.has(:outside))
}

// Returns the positions of the rings that surround one of a sound set.
pub fn rings_around(rings: [List<Point>], ring: Size) -> List<Int> {
  positions = List.filled_by(rings.size, i => Int(i))
  positions.filter(i => places_visited(sides(rings[ring]), sides(rings[i])).has(:inside))
}

// Compares two rings of a sound set that each start at their least corner. If they share it, the
// one that comes first has an edge there that's below both of the other's.
pub fn begins_before(a: [Point], b: [Point]) -> Bool {
  if a[0] != b[0] { return (a[0].x, a[0].y) < (b[0].x, b[0].y) }

  [a[1], a[a.size - 1]].any(ours => [b[1], b[b.size - 1]].all(theirs => {
    Side { a: spot(a[0]), b: spot(ours) }.hand(spot(theirs)) > 0
  }))
}

pub fn locate(rings: [List<Point>], point: Point) -> Location {
  place(rings.flat_map(ring => sides(ring)), spot(point))
}

// Adds up the trapezoids under the sides.
pub fn twice_area(ring: [Point]) -> i128 {
  var total: i128 = 0
  for side in sides(ring) { total += (side.b.x - side.a.x) * (side.a.y + side.b.y) }
  total.abs() / 4
}

// Returns six times the integrals of x and of y over the ring's inside, from the same trapezoids.
pub fn moments(ring: [Point]) -> (i128, i128) {
  var area: i128 = 0, x: i128 = 0, y: i128 = 0
  for Side { a, b } in sides(ring) {
    width = b.x - a.x
    area += width * (a.y + b.y)
    x += width * (a.x * (2 * a.y + b.y) + b.x * (a.y + 2 * b.y))
    y += width * (a.y * a.y + a.y * b.y + b.y * b.y)
  }

  (area.sign() * x / 8, area.sign() * y / 8)
}

pub fn segments_cross(a: Point, b: Point, c: Point, d: Point) -> Bool {
  cross(Side { a: spot(a), b: spot(b) }, Side { a: spot(c), b: spot(d) })
}

pub fn segments_overlap(a: Point, b: Point, c: Point, d: Point) -> Bool {
  shared_ends(Side { a: spot(a), b: spot(b) }, Side { a: spot(c), b: spot(d) }) > 1
}

// Says which side of the path from a through `corner` to b a point is on: 1 for left, -1 for right,
// and 0 if it's in line with either leg.
pub fn side_of_path(a: Point, corner: Point, b: Point, point: Point) -> i128 {
  (first, second) = (Side { a: spot(a), b: spot(corner) }, Side { a: spot(corner), b: spot(b) })
  hands = (first.hand(spot(point)), second.hand(spot(point)))
  if first.hand(second.b) >= 0 { min(hands.0, hands.1) } else { max(hands.0, hands.1) }
}

// Returns the points that differ from the one before them, going around the ring.
pub fn corners_of(ring: [Point]) -> List<Point> {
  var corners = copy ring
  corners.dedup()
  if corners.size > 1 and corners.first() == corners.last() { corners.pop() }
  corners
}

// Says whether some way of walking one ring visits the other's corners, in order.
pub fn is_same_ring(a: [Point], b: [Point]) -> Bool {
  (ours, theirs) = (corners_of(a), corners_of(b))
  for start in 0..ours.size {
    walk = ours[start..] + ours[..start]
    if walk == theirs or walk.reversed() == theirs { return true }
  }

  false
}

// One pass of a ring through a point, from the corner before it to the one after.
data Strand { ring: Size, ends: [Point; 2], is_bent_here: Bool }

fn strands_through(rings: [List<Point>], at: Point) -> List<Strand> {
  var strands = List<Strand>()
  for ring, corners in rings {
    for i, corner in corners {
      (previous, next) = (corners[(i - 1).floor_mod(corners.size)], corners[(i + 1) % corners.size])
      if corner == at {
        strands.push(Strand { ring, ends: [previous, next], is_bent_here: true })
      } else if next != at and Side { a: spot(corner), b: spot(next) }.has(spot(at)) {
        strands.push(Strand { ring, ends: [corner, next], is_bent_here: false })
      }
    }
  }

  strands
}

fn any_two(strands: [Strand], holds: fn(Strand, Strand) -> Bool) -> Bool {
  for i, strand in strands {
    if strands[..i].any(other => holds(strand, other)) { return true }
  }

  false
}

pub type PointFault = crossing | corner_crossing | self_touch

// Returns the one fault, other than an overlap, that NOTES.md gives a point. The rings can't have
// repeated corners.
pub fn fault_at(rings: [List<Point>], at: Point) -> PointFault? {
  strands = strands_through(rings, at)
  straight = strands.filter(strand => not strand.is_bent_here)
  if any_two(straight, (s, t) => segments_cross(s.ends[0], s.ends[1], t.ends[0], t.ends[1])) {
    return :crossing
  }

  ends = strands.flat_map(strand => [strand.ends[0], strand.ends[1]])
  clear = strands.filter(strand => strand.ends.all(end => {
    ends.count(other => segments_overlap(at, end, at, other)) == 1
  }))

  if any_two(clear, (s, t) => pass_through_each_other(s, t, at)) { return :corner_crossing }
  if any_two(clear, (s, t) => s.ring == t.ring) { :self_touch } else { none }
}

fn pass_through_each_other(s: Strand, t: Strand, at: Point) -> Bool {
  side_of_path(s.ends[0], at, s.ends[1], t.ends[0])
    != side_of_path(s.ends[0], at, s.ends[1], t.ends[1])
}

// `==` on two ExactPoints relies on this.
pub fn is_in_lowest_terms(point: ExactPoint) -> Bool {
  var common = point.denominator
  for numerator in [point.x_numerator, point.y_numerator] {
    var rest = numerator.abs()
    while rest != 0 { (common, rest) = (rest, common % rest) }
  }

  common == 1
}
