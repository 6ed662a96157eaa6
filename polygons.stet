// Checked polygons with holes, on integer coordinates.
//
// `assemble` takes rings in any order and direction. It returns polygons that report their area and
// centroid and where a point lies, or fails with a list of located faults. `repair` does the same
// for outlines that are doubled up, and reports what it threw away. `scale` converts a shape to
// other units, and reports what was too thin to keep.

pub module

import ./src/discard
import ./src/edge
import ./src/exact_point
import ./src/fault { has_rings_first }
import ./src/inspect { faults_at }
import ./src/loss { times_left_out }
import ./src/mend { mend }
import ./src/nesting { Nesting }
import ./src/outline
import ./src/point
import ./src/ratio { Ratio }
import ./src/ring
import ./src/ring_corner { has_corner }
import ./src/scaling/collision { collision_of }
import ./src/scaling/draft { Draft, draft_of, is_scaled_from, sources_of }
import ./src/scaling/misplaced { first_misplaced }
import ./src/scaling/range { is_least_out_of_range, least_out_of_range, stays_in_range }
import ./src/screen { Screened, screen_rings }
import ./src/shape { Provisional }
import ./src/sweep { Sweep }
import ./src/unscalable

pub type Point = point.Point
pub type ExactPoint = exact_point.ExactPoint
pub type Location = outline.Location

pub type Shape = shape.Shape
pub type Polygon = shape.Polygon
pub type HoleId = shape.HoleId
pub type Ring = ring.Ring

pub type Fault = fault.Fault
pub type Edge = edge.Edge
pub type ShortRing = fault.ShortRing
pub type DuplicateRing = fault.DuplicateRing
pub type Crossing = fault.Crossing
pub type Contact = fault.Contact
pub type Overlap = fault.Overlap
pub type Tangle = fault.Tangle

pub type Discard = discard.Discard
pub type EmptyCover = discard.EmptyCover
pub type CopiedRing = discard.CopiedRing
pub type Stretch = discard.Stretch

pub type Loss = loss.Loss
pub type Unscalable = unscalable.Unscalable
pub type RingCorner = ring_corner.RingCorner
pub type Collision = unscalable.Collision

// Why rings were refused. The faults of whole rings come first, and then the rest from left to
// right. `has_more` is true if `max_faults` cut the list short.
pub data Invalid { faults: List<Fault>, has_more: Bool } where faults.size > 0

pub Invalid is Shown {
  fn text(self) -> Text {
    count = @faults.size.with_noun("fault", "faults")
    summary = if @has_more { "more than {count} (max_faults)" } else { count }
    "the rings have {summary}, starting with: {@faults[0]}"
  }
}

// Checks the rings, and sorts them into shells, holes and islands. A ring's last point joins its
// first, whether or not that's repeated.
//
// A scribble of n points can cross itself about n² times. To bound the time and memory that such
// input takes, pass `max_faults`.
pub fn assemble(rings: [List<Point>], max_faults: Int? = none) -> Shape fails Invalid {
  require (max_faults else 1) >= 1

  claim if succeeds { result.is_made_of(rings) and result.has_real_lakes() }

  // Nothing is accepted unless every edge was checked, at the junction where it begins.
  claim every edge: Edge {
    if succeeds and edge.is_in(rings) {
      any faults_at(checked, _) returned problems { checked.starts(edge) and problems.is_empty() }
    }
  }

  // Every fault is about the caller's own rings and edges, as the caller numbered them.
  claim if fails Invalid { faults: listed, .. } {
    every fault in listed { fault.is_in(rings) and fault is not :tangle(_) }
  }

  claim if fails Invalid { faults: listed, .. } { has_rings_first(listed) }
  claim if fails Invalid { faults: listed, has_more } {
    keeps_to_limit(listed, has_more, max_faults)
  }

  check_rings(rings, :assembling, max_faults).into_shape()
}

// The report has the dropped rings in input order, and then the stretches from left to right.
pub data Repaired { shape: Shape, report: List<Discard> }

// Returns the area that an odd number of the rings cover, once those that cover nothing or copy an
// earlier one are dropped. Spikes, cuts and shared walls are removed, and no outline is moved.
//
// It fails with the crossings and corner crossings that `assemble` would list, up to `max_faults`.
// If there are none, it only fails for a tangle, and lists one.
pub fn repair(rings: [List<Point>], max_faults: Int? = none) -> Repaired fails Invalid {
  require (max_faults else 1) >= 1

  claim if succeeds { result.shape.has_real_lakes() }

  // A refusal has only crossings of the caller's own edges, or else one tangle of their rings.
  claim if fails Invalid { faults: listed, has_more } {
    are_crossings_in(listed, rings)
      or (listed.size == 1 and listed[0] is :tangle(found) and found.is_in(rings) and not has_more)
  }

  claim if fails Invalid { faults: listed, has_more } {
    keeps_to_limit(listed, has_more, max_faults)
  }

  _ = check_rings(rings, :repairing, max_faults)
  mended = mend(rings) catch tangle { fail Invalid { faults: [:tangle(tangle)], has_more: false } }
  assembled = reassemble(mended.outlines.map(outline => outline.corners)) catch _ {
    panic("mended rings are sound")
  }

  sources = mended.outlines.map(outline => outline.source)
  Repaired { shape: assembled.with_sources(sources), report: mended.report }
}

// The report has an entry for each ring that was left out or trimmed, in the original's order: each
// polygon's shell, and then its holes.
pub data Scaled { shape: Shape, report: List<Loss> }

// Multiplies each coordinate by a fraction, and rounds it, with a half going to the even side.
// Neighboring corners that land together become one, and tips, where a ring turns straight back,
// are trimmed. A ring that's left with fewer than three corners is left out.
//
// It fails if a corner would be out of range, or if rounding would make the other rings unsound or
// change how they're nested.
pub fn scale(shape: Shape, numerator: Int, denominator: Int) -> Scaled fails Unscalable {
  require 1 <= numerator <= i32.max_value(), 1 <= denominator <= i32.max_value()

  spec exact = Ratio { numerator, denominator }
  claim if succeeds {
    is_scaled_from(result.shape, shape, exact) and result.shape.has_real_lakes()
  }

  // Each ring is either kept or reported as left out, and never both. They're counted, since a
  // repaired shape's rings can share a source.
  claim every source: Size {
    if succeeds {
      result.shape.uses_of(source) + times_left_out(result.report, source) == shape.uses_of(source)
    }
  }

  claim (fails :out_of_range(_)) == not stays_in_range(shape, exact)
  claim if fails :out_of_range(found) { is_least_out_of_range(found.corner, shape, exact) }

  // Every reason gives a corner of the original, and the source of a ring that has it.
  claim if fails Unscalable(reason) {
    match reason {
      :out_of_range(found) | :misplaced(found) => has_corner(shape, found.source, found.corner)
      :collision(found) => has_corner(shape, found.source, found.corner)
    }
  }

  ratio = Ratio { numerator, denominator }
  if least_out_of_range(shape, ratio) is some(corner) { fail :out_of_range(corner) }

  Draft { rings, origins, report } = draft_of(shape, ratio)
  assembled = reassemble(rings) catch invalid {
    fail :collision(collision_of(invalid.faults[0], shape, ratio, origins))
  }

  if first_misplaced(assembled, shape, origins) is some(ring) { fail :misplaced(ring) }
  Scaled { shape: assembled.with_sources(sources_of(shape, origins)), report }
}

// Assembles rings that repairing or scaling made, and gives up at the first fault.
fn reassemble(rings: [List<Point>]) -> Provisional fails Invalid {
  Provisional { shape: assemble(rings, max_faults: 1) }
}

// Assembling refuses every fault, and nests the rings on the way. Repairing only refuses crossings
// and corner crossings, and nests nothing, since its rings may not be sound yet.
type Purpose = assembling | repairing

// Sweeps over the caller's rings, and fails with the faults that the purpose refuses. It stops
// once it has more than `max_faults`.
fn check_rings(rings: [List<Point>], purpose: Purpose, max_faults: Int?) -> Nesting fails Invalid {
  require (max_faults else 1) >= 1

  claim if succeeds and purpose is :assembling {
    result.is_valid(rings) and every ring in 0..rings.size { result.has_placed(ring) }
  }

  claim every edge: Edge {
    if succeeds and purpose is :assembling and edge.is_in(rings) {
      any faults_at(checked, _) returned problems { checked.starts(edge) and problems.is_empty() }
    }
  }

  claim if fails Invalid { faults: listed, has_more } {
    are_refusable(listed, rings, purpose) and keeps_to_limit(listed, has_more, max_faults)
  }

  is_assembling = purpose is :assembling
  Screened { faults: ring_faults, edges } = screen_rings(rings)
  var faults: List<Fault> = if is_assembling { ring_faults } else { [] }
  var nesting = Nesting(if is_assembling { rings.size } else { 0 })
  for junction in Sweep(edges) {
    invariant every edge: Edge {
      _rest.copies_of(edge) <= if edge.is_in(rings) { 1 } else { 0 }
    }

    invariant are_refusable(faults, rings, purpose)
    invariant if is_assembling { nesting.is_valid(rings) }
    invariant every edge: Edge {
      if is_assembling and faults.is_empty() and edge.is_in(rings) {
        _rest.awaits(edge) or nesting.has_placed(edge.ring)
      }
    }

    invariant every edge: Edge {
      if is_assembling and faults.is_empty() and edge.is_in(rings) {
        _rest.awaits(edge) or any faults_at(checked, _) returned problems {
          checked.starts(edge) and problems.is_empty()
        }
      }
    }

    var found = faults_at(junction, rings)
    if not is_assembling {
      found.retain(fault => fault is :crossing(_) | :corner_crossing(_))
    }

    faults.append(found)
    if max_faults is some(limit) and faults.size > limit { break }
    if is_assembling and faults.is_empty() { nesting.visit(junction, rings) }
  }

  if faults.is_empty() { return nesting }

  fail refusal(faults, max_faults)
}

fn refusal(take faults: List<Fault>, max_faults: Int?) -> Invalid {
  found = faults.size
  if max_faults is some(limit) { faults.truncate(limit) }
  Invalid { has_more: found > faults.size, faults }
}

// Says whether there are at most `max_faults` faults, and exactly that many if there are more.
spec fn keeps_to_limit(faults: [Fault], has_more: Bool, max_faults: Int?) -> Bool {
  if max_faults is some(limit) {
    faults.size == limit or (faults.size < limit and not has_more)
  } else {
    not has_more
  }
}

spec fn are_crossings_in(faults: [Fault], rings: [List<Point>]) -> Bool {
  every fault in faults {
    fault is :crossing(_) | :corner_crossing(_) and fault.is_in(rings)
  }
}

spec fn are_refusable(faults: [Fault], rings: [List<Point>], purpose: Purpose) -> Bool {
  match purpose {
    :assembling => has_rings_first(faults)
      and every fault in faults { fault.is_in(rings) and fault is not :tangle(_) }
    :repairing => are_crossings_in(faults, rings)
  }
}
