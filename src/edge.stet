// The edges of the caller's rings, and where two of them cross.
import ./exact_point { ExactPoint }
import ./point { Point, turn }

// The edge from `rings[ring][index]` to the next point of that ring, which may be its first. The
// numbers are positions in the caller's own lists, so they count repeated corners.
pub data Edge { ring: Size, index: Size, from: Point, to: Point }

pub Edge is Shown {
  fn text(self) -> Text { "ring {@ring} edge {@index} {@from}-{@to}" }
}

// Returns the ring's edges in order, without those of no length that repeated corners make.
pub fn edges_of(ring: Size, points: [Point]) -> List<Edge> {
  claim every edge: Edge {
    result.count_of(edge) == if edge.ring == ring and edge.is_part_of(points) { 1 } else { 0 }
  }

  var edges = List<Edge>()
  for index in 0..points.size {
    invariant every edge: Edge {
      edges.count_of(edge)
        == if edge.ring == ring and edge.is_part_of(points) and edge.index < index { 1 } else { 0 }
    }

    edge = edge_at(ring, points, index)
    if edge.from != edge.to { edges.push(edge) }
  }

  edges
}

// Returns the next edge around the same ring that has any length.
pub fn edge_after(edge: Edge, points: [Point]) -> Edge {
  claim result.ring == edge.ring and result.is_part_of(points)

  for step in 1..points.size {
    next = edge_at(edge.ring, points, (edge.index + step) % points.size)
    if next.from != next.to { return next }
  }

  panic("a ring that leaves a point comes back to it")
}

fn edge_at(ring: Size, points: [Point], index: Size) -> Edge {
  next = if index + 1 == points.size { 0 } else { index + 1 }
  Edge { ring, index, from: points[index], to: points[next] }
}

// Says whether the point is on the edge, which includes its ends.
pub fn Edge.has(self, point: Point) -> Bool { point.is_on_segment(@from, @to) }

// An edge's left end is the lesser Point, so for a vertical edge it's the bottom.
internal fn Edge.is_rightward(self) -> Bool { @from < @to }

internal fn Edge.left(self) -> Point {
  if @is_rightward() { @from } else { @to }
}

internal fn Edge.right(self) -> Point {
  if @is_rightward() { @to } else { @from }
}

pub proof fn is_between_ends(edge: Edge, point: Point) {
  require edge.has(point)
  claim edge.left() <= point <= edge.right()
}

// Says whether a has a lower slope than b. A vertical edge has the highest.
pub fn has_lower_slope(a: Edge, b: Edge) -> Bool {
  (i128(a.right().y) - a.left().y) * (i128(b.right().x) - b.left().x)
    < (i128(b.right().y) - b.left().y) * (i128(a.right().x) - a.left().x)
}

pub fn have_same_slope(a: Edge, b: Edge) -> Bool {
  claim result == are_parallel(a, b)

  not has_lower_slope(a, b) and not has_lower_slope(b, a)
}

pub spec fn Edge.is_part_of(self, points: [Point]) -> Bool {
  @index < points.size
    and @from == points[@index]
    and @to == points[(@index + 1) % points.size]
    and @from != @to
}

// Says whether this is one of the caller's edges, with the right numbers.
pub spec fn Edge.is_in(self, rings: [List<Point>]) -> Bool {
  @ring < rings.size and @is_part_of(rings[@ring])
}

pub spec fn has_an_edge(ring: Int, points: [Point]) -> Bool {
  any edge: Edge { edge.ring == ring and edge.is_part_of(points) }
}

// Says whether each edge ends where another begins, as the edges of whole rings do.
pub spec fn are_closed(edges: [Edge]) -> Bool {
  every edge in edges {
    any next in edges { next.from == edge.to }
  }
}

// A ring leaves each of its points, even if it first repeats it. `elsewhere` is any other point.
pub proof fn ring_leaves(ring: Size, points: [Point], index: Int, elsewhere: Int) {
  require 0 <= index < points.size <= 1 << 48, 0 <= elsewhere < points.size
  require points[index] != points[elsewhere]
  decreases if index <= elsewhere { elsewhere - index } else { elsewhere + points.size - index }
  claim any edge: Edge {
    edge.ring == ring and edge.is_part_of(points) and edge.from == points[index]
  }

  next = if index + 1 == points.size { 0 } else { index + 1 }
  if points[next] == points[index] {
    ring_leaves(ring, points, next, elsewhere)
  } else {
    prove Edge { ring, index, from: points[index], to: points[next] }.is_part_of(points)
  }
}

// Says whether the point is on the edge, and isn't one of its ends.
pub spec fn Edge.passes_through(self, point: ExactPoint) -> Bool {
  (run, rise) = (@to.x - @from.x, @to.y - @from.y)
  x = point.x_numerator - @from.x * point.denominator
  y = point.y_numerator - @from.y * point.denominator
  run * y == rise * x and 0 < run * x + rise * y < (run * run + rise * rise) * point.denominator
}

pub spec fn are_parallel(a: Edge, b: Edge) -> Bool {
  (a.to.x - a.from.x) * (b.to.y - b.from.y) == (a.to.y - a.from.y) * (b.to.x - b.from.x)
}

// What it means for two edges to really cross.
pub spec fn cross_at(a: Edge, b: Edge, point: ExactPoint) -> Bool {
  a.passes_through(point) and b.passes_through(point) and not are_parallel(a, b)
}

// Returns the point where each edge passes through the other. Edges that only touch, or that run
// along each other, have none.
pub fn crossing_point(a: Edge, b: Edge) -> ExactPoint? {
  claim if result is some(found) { cross_at(a, b, found) }
  claim every anywhere: ExactPoint {
    if cross_at(a, b, anywhere) { result is not none }
  } by {
    crossed_edge_straddles(a, b, anywhere)
    crossed_edge_straddles(b, a, anywhere)
  }

  if not (straddles(a, b) and straddles(b, a)) { return none }

  // The crossing divides a in the ratio of its ends' distances from b.
  before = turn(b.from, b.to, a.from).abs()
  after = turn(b.from, b.to, a.to).abs()
  x = after * a.from.x + before * a.to.x
  y = after * a.from.y + before * a.to.y
  point = exact_point.in_lowest_terms(x, y, before + after)

  // The same point divides b in the ratio of its ends' distances from a.
  spec b_before = turn(a.from, a.to, b.from).abs()
  spec b_after = turn(a.from, a.to, b.to).abs()
  prove b_before + b_after == before + after
  prove x == b_after * b.from.x + b_before * b.to.x
  prove y == b_after * b.from.y + b_before * b.to.y
  proof weighted_mean_is_on_edge(a, point, before, after)
  proof weighted_mean_is_on_edge(b, point, b_before, b_after)
  point
}

// Says whether the ends of `edge` are on opposite sides of the line through `other`.
fn straddles(edge: Edge, other: Edge) -> Bool {
  from_side = turn(other.from, other.to, edge.from)
  to_side = turn(other.from, other.to, edge.to)
  (from_side < 0 < to_side) or (to_side < 0 < from_side)
}

proof fn crossed_edge_straddles(edge: Edge, other: Edge, point: ExactPoint) {
  require cross_at(edge, other, point)
  claim straddles(edge, other)

  // The point is `part / whole` of the way along the edge, and in line with the other.
  (run, rise) = (edge.to.x - edge.from.x, edge.to.y - edge.from.y)
  x = point.x_numerator - edge.from.x * point.denominator
  y = point.y_numerator - edge.from.y * point.denominator
  (part, whole) = (run * x + rise * y, (run * run + rise * rise) * point.denominator)
  from_side = turn(other.from, other.to, edge.from)
  to_side = turn(other.from, other.to, edge.to)

  // So a weighted mean of the two sides is 0, and they have opposite signs.
  prove (whole - part) * from_side + part * to_side == 0
}

proof fn weighted_mean_is_on_edge(edge: Edge, point: ExactPoint, before: Int, after: Int) {
  spec total = before + after

  require before > 0 and after > 0 and edge.from != edge.to
  require point.x_numerator * total
    == (after * edge.from.x + before * edge.to.x) * point.denominator
  require point.y_numerator * total
    == (after * edge.from.y + before * edge.to.y) * point.denominator

  claim edge.passes_through(point)

  x = point.x_numerator - edge.from.x * point.denominator
  y = point.y_numerator - edge.from.y * point.denominator
  (run, rise) = (edge.to.x - edge.from.x, edge.to.y - edge.from.y)
  part_of_a_step(x, y, run, rise, before, total, point.denominator)
}

// If (x, y) / scale is part / total of a step, it points the same way as the step, and is shorter.
proof fn part_of_a_step(x: Int, y: Int, run: Int, rise: Int, part: Int, total: Int, scale: Int) {
  require 0 < part < total and scale > 0 and (run != 0 or rise != 0)
  require x * total == part * run * scale and y * total == part * rise * scale
  claim run * y == rise * x
  claim 0 < run * x + rise * y < (run * run + rise * rise) * scale

  whole = (run * run + rise * rise) * scale
  share_is_smaller(run * x + rise * y, whole, part, total)
}

proof fn share_is_smaller(share: Int, whole: Int, part: Int, total: Int) {
  require 0 < part < total and whole > 0 and share * total == part * whole
  claim 0 < share < whole
}
