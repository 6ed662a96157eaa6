// What can be wrong with a set of rings, and where.
import ./edge { Edge, cross_at, crossing_point }
import ./exact_point { ExactPoint }
import ./outline { is_same_outline }
import ./point { Point }

// Where a fault names two edges, `first` is the one that comes earlier in the input.
pub type Fault =
  | too_few_corners(ShortRing)
  | duplicate_ring(DuplicateRing)
  | crossing(Crossing)
  | corner_crossing(Contact)
  | self_touch(Contact)
  | overlap(Overlap)
  | tangle(Tangle)

// A ring with fewer than three corners, once its repeated ones are dropped.
pub data ShortRing { ring: Size, corners: List<Point> }

// A ring that visits the same corners as an earlier one, perhaps backward or from another start.
pub data DuplicateRing { ring: Size, original: Size, at: Point }

// Two edges that pass through each other.
pub type Crossing {
  pub readonly first: Edge,
  pub readonly second: Edge,
  pub readonly at: ExactPoint,
}
  claim cross_at(@first, @second, @at)

// Two strands of outline that meet where at least one of them has a corner. In a corner_crossing
// each goes on to the other's far side. In a self_touch they don't, but belong to the same ring.
// The edges are the ones by which the strands leave the point.
pub type Contact { pub readonly first: Edge, pub readonly second: Edge, pub readonly at: Point }
  where first.has(at) and second.has(at)

// Two edges that share the stretch between two points.
pub type Overlap {
  pub readonly first: Edge,
  pub readonly second: Edge,
  pub readonly from: Point,
  pub readonly to: Point,
}
  claim @from < @to
  claim @first.has(@from) and @first.has(@to) and @second.has(@from) and @second.has(@to)
  // The stretch is all that they share.
  claim every point: Point {
    if @first.has(point) and @second.has(point) { @from <= point <= @to }
  }

// A ring that winds around two parts of its cover differently, if `second` is none. Otherwise two
// rings that share some area, where each covers some that the other doesn't. `at` is on both.
pub data Tangle { first: Size, second: Size?, at: Point }

pub Crossing is Equal
pub Contact is Equal
pub Overlap is Equal

pub Fault is Shown {
  fn text(self) -> Text {
    match self {
      :too_few_corners(short) => "ring {short.ring} has fewer than 3 corners: {short.corners}"
      :duplicate_ring(twin) => "ring {twin.ring} at {twin.at} repeats ring {twin.original}"
      :crossing(Crossing { first, second, at }) => "{first} crosses {second} at {at}"
      :corner_crossing(Contact { first, second, at }) =>
        "the outline crosses at the corner {at}, on {first} and {second}"
      :self_touch(Contact { first, second, at }) => "{first} touches {second} at {at}"
      :overlap(Overlap { first, second, from, to }) =>
        "{first} overlaps {second} from {from} to {to}"
      :tangle(Tangle { first, second: some(second), at }) =>
        "ring {first} is tangled with ring {second} at {at}"
      :tangle(Tangle { first, second: none, at }) => "ring {first} is tangled with itself at {at}"
    }
  }
}

// Returns a place to mark on a drawing. Only a ring with no points has none.
pub fn Fault.at(self) -> ExactPoint? {
  match self {
    :too_few_corners(short) => ExactPoint.of(try short.corners.first())
    :duplicate_ring(twin) => ExactPoint.of(twin.at)
    :crossing(crossing) => crossing.at
    :corner_crossing(contact) | :self_touch(contact) => ExactPoint.of(contact.at)
    :overlap(overlap) => ExactPoint.of(overlap.from)
    :tangle(tangle) => ExactPoint.of(tangle.at)
  }
}

// Returns the ring that's wrong as a whole, if the fault is of that kind.
pub spec fn Fault.whole_ring(self) -> Size? {
  match self {
    :too_few_corners(short) => short.ring
    :duplicate_ring(twin) => twin.ring
    :crossing(_) | :corner_crossing(_) | :self_touch(_) | :overlap(_) | :tangle(_) => none
  }
}

// Says whether the faults of whole rings come before any others, in input order.
pub spec fn has_rings_first(faults: [Fault]) -> Bool {
  every i in 1..faults.size {
    if faults[i].whole_ring() is some(ring) {
      faults[i - 1].whole_ring() is some(earlier) and earlier < ring
    }
  }
}

// Says whether a fault is about these rings. The claims on Crossing, Contact and Overlap say what
// its edges do.
pub spec fn Fault.is_in(self, rings: [List<Point>]) -> Bool {
  match self {
    :too_few_corners(short) => short.ring < rings.size
      and short.corners.size < 3
      and is_same_outline(short.corners, rings[short.ring])
    :duplicate_ring(twin) => twin.original < twin.ring < rings.size
      and is_same_outline(rings[twin.ring], rings[twin.original])
      and rings[twin.ring].first() == twin.at
    :crossing(Crossing { first, second, .. })
      | :overlap(Overlap { first, second, .. })
      | :corner_crossing(Contact { first, second, .. }) => are_two_edges_in(first, second, rings)
    :self_touch(Contact { first, second, .. }) =>
      are_two_edges_in(first, second, rings) and first.ring == second.ring
    :tangle(tangle) => tangle.is_in(rings)
  }
}

// Says whether a tangle's rings are the caller's, in input order, and its point is on each.
pub spec fn Tangle.is_in(self, rings: [List<Point>]) -> Bool {
  is_on_ring(@at, @first, rings)
    and if @second is some(second) {
      @first < second and is_on_ring(@at, second, rings)
    } else {
      true
    }
}

spec fn is_on_ring(point: Point, ring: Size, rings: [List<Point>]) -> Bool {
  any edge: Edge { edge.ring == ring and edge.is_in(rings) and edge.has(point) }
}

// Says whether this is a fault of the caller's edges, and not of a whole ring.
pub spec fn Fault.is_between_edges_in(self, rings: [List<Point>]) -> Bool {
  @whole_ring() is none and self is not :tangle(_) and @is_in(rings)
}

spec fn are_two_edges_in(first: Edge, second: Edge, rings: [List<Point>]) -> Bool {
  first.is_in(rings)
    and second.is_in(rings)
    and (first.ring, first.index) < (second.ring, second.index)
}

pub fn crossing_of(a: Edge, b: Edge) -> Fault? {
  (first, second) = in_input_order(a, b)
  :crossing(Crossing { first, second, at: try crossing_point(first, second) })
}

pub fn contact_of(a: Edge, b: Edge, at: Point) -> Contact {
  (first, second) = in_input_order(a, b)
  Contact { first, second, at }
}

pub fn overlap_of(a: Edge, b: Edge) -> Fault? {
  from = if a.left() < b.left() { b.left() } else { a.left() }
  to = if a.right() < b.right() { a.right() } else { b.right() }
  if from == to or not (a.has(from) and a.has(to) and b.has(from) and b.has(to)) { return none }

  prove every point: Point {
    if a.has(point) and b.has(point) { from <= point <= to }
  } by {
    edge.is_between_ends(a, point)
    edge.is_between_ends(b, point)
  }

  (first, second) = in_input_order(a, b)
  :overlap(Overlap { first, second, from, to })
}

fn in_input_order(a: Edge, b: Edge) -> (Edge, Edge) {
  if (a.ring, a.index) < (b.ring, b.index) { (a, b) } else { (b, a) }
}
