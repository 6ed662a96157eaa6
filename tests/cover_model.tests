// A slow, plain account of what rings cover. It cuts every edge at every corner, and counts how
// often each ring winds around either side of each piece. Every region has a piece beside it.
import polygons { Point }
import ./model

// A segment from its lesser end to its greater.
pub type Piece = (Point, Point)

pub fn segments_of(ring: [Point]) -> List<(Point, Point)> {
  List.filled_by(ring.size, i => (ring[i], ring[(i + 1) % ring.size])).filter(((a, b)) => a != b)
}

// Says which side of a segment the point (x / 2, y / 2) is on: 1 for left, and -1 for right.
fn hand(a: Point, b: Point, x: i128, y: i128) -> i128 {
  ((i128(b.x) - a.x) * (y - 2 * i128(a.y)) - (i128(b.y) - a.y) * (x - 2 * i128(a.x))).sign()
}

fn is_on(point: Point, a: Point, b: Point) -> Bool {
  min(a, b) <= point <= max(a, b) and hand(a, b, 2 * i128(point.x), 2 * i128(point.y)) == 0
}

pub fn is_on_ring(point: Point, ring: [Point]) -> Bool {
  segments_of(ring).any(((a, b)) => is_on(point, a, b))
}

// Counts the edges that pass over the middle of a piece, by their direction. Those that pass
// through it count if the point is taken to be just below.
fn winding(ring: [Point], piece: Piece, is_below: Bool) -> Int {
  (x, y) = (i128(piece.0.x) + piece.1.x, i128(piece.0.y) + piece.1.y)
  var total = 0
  for i, from in ring {
    to = ring[(i + 1) % ring.size]
    (a, b) = (min(from, to), max(from, to))
    if not 2 * i128(a.x) <= x < 2 * i128(b.x) { continue }

    side = hand(a, b, x, y)
    if side < 0 or (side == 0 and is_below) {
      total += if from < to { -1 } else { 1 }
    }
  }

  total
}

pub fn covers(ring: [Point], point: Point) -> Bool { winding(ring, (point, point), false) != 0 }

fn mirrored(point: Point) -> Point { Point(point.y, point.x) }

// Returns how often a ring winds around the left of a piece, and around its right.
fn windings_beside(ring: [Point], piece: Piece) -> List<Int> {
  if piece.0.x != piece.1.x {
    return [winding(ring, piece, false), winding(ring, piece, true)]
  }

  windings_beside(ring.map(mirrored), (mirrored(piece.0), mirrored(piece.1)))
    .reversed()
    .map(count => -count)
}

// `windings[ring]` has two numbers for each piece. No edges may cross, but for those of a ring with
// two corners, which cancel and so make no pieces.
pub data Survey { corners: List<Point>, pieces: List<Piece>, windings: List<List<Int>> }

pub fn Survey.of(scene: [List<Point>]) -> Survey {
  corners = Set.of(scene.flatten()).keys().sorted()
  outlines = scene.filter(ring => model.corners_of(ring).size > 2)
  pieces = Set.of(outlines.flat_map(ring => pieces_of(ring, corners))).keys().sorted()
  windings = scene.map(ring => pieces.flat_map(piece => windings_beside(ring, piece)))
  Survey { corners, pieces, windings }
}

// Cuts a segment at the corners that are on it, which have to be sorted.
pub fn cut(a: Point, b: Point, corners: [Point]) -> List<Piece> {
  stops = corners.filter(corner => is_on(corner, a, b))
  List.filled_by(stops.size - 1, i => (stops[i], stops[i + 1]))
}

pub fn pieces_of(ring: [Point], corners: [Point]) -> List<Piece> {
  segments_of(ring).flat_map(((a, b)) => cut(a, b, corners))
}

fn Survey.cover(self, ring: Size) -> List<Bool> { @windings[ring].map(count => count != 0) }

pub fn Survey.covers_nothing(self, ring: Size) -> Bool { not @cover(ring).has(true) }

// Returns the pieces that have a ring's cover on just one side.
pub fn Survey.boundary_of(self, ring: Size) -> Set<Piece> {
  cover = @cover(ring)
  var boundary = Set<Piece>()
  for i, piece in @pieces {
    if cover[2 * i] != cover[2 * i + 1] { boundary.add(piece) }
  }

  boundary
}

// Returns the first ring that covers the same, which may be this one.
pub fn Survey.original_of(self, ring: Size) -> Size {
  cover = @cover(ring)
  for earlier in 0..ring {
    if @cover(earlier) == cover { return earlier }
  }

  ring
}

pub fn Survey.kept(self) -> List<Size> {
  rings: List<Size> = List.filled_by(@windings.size, ring => ring)
  rings.filter(ring => not @covers_nothing(ring) and @original_of(ring) == ring)
}

pub fn Survey.is_self_tangled(self, ring: Size) -> Bool {
  Set.of(@windings[ring].filter(count => count != 0)).size > 1
}

pub fn Survey.are_tangled(self, a: Size, b: Size) -> Bool {
  var is_shared = false, is_only_a = false, is_only_b = false
  for i, count in @windings[a] {
    (in_a, in_b) = (count != 0, @windings[b][i] != 0)
    if in_a and in_b { is_shared = true }
    if in_a and not in_b { is_only_a = true }
    if in_b and not in_a { is_only_b = true }
  }

  is_shared and is_only_a and is_only_b
}

pub fn Survey.has_tangle(self) -> Bool {
  for a in 0..@windings.size {
    if @is_self_tangled(a) { return true }
    for b in 0..a {
      if @are_tangled(a, b) { return true }
    }
  }

  false
}

// Returns the pieces with the inside on just one side, each turned so that it's on the left.
pub fn Survey.border(self) -> List<(Point, Point)> {
  kept = @kept()
  var border = List<(Point, Point)>()
  for i, (a, b) in @pieces {
    is_left_inside = kept.count(ring => @windings[ring][2 * i] != 0) % 2 == 1
    is_right_inside = kept.count(ring => @windings[ring][2 * i + 1] != 0) % 2 == 1
    if is_left_inside != is_right_inside {
      border.push(if is_left_inside { (a, b) } else { (b, a) })
    }
  }

  border
}
