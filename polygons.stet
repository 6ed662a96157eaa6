// Checked polygons with holes, on integer coordinates.
//
// `assemble` takes rings in any order and direction. It returns polygons that report their area and
// centroid and where a point lies, or fails with a list of located faults.

pub module

import ./src/edge
import ./src/exact_point
import ./src/fault { has_rings_first }
import ./src/inspect { faults_at }
import ./src/nesting { Nesting }
import ./src/outline
import ./src/point
import ./src/ring
import ./src/screen { Screened, screen_rings }
import ./src/shape
import ./src/sweep { Sweep }

pub type Point = point.Point
pub type ExactPoint = exact_point.ExactPoint
pub type Location = outline.Location

pub type Shape = shape.Shape
pub type Polygon = shape.Polygon
pub type HoleId = shape.HoleId
pub type Ring = ring.Ring

pub type Fault = fault.Fault
pub type Edge = edge.Edge
pub type ShortRing = fault.ShortRing
pub type DuplicateRing = fault.DuplicateRing
pub type Crossing = fault.Crossing
pub type Contact = fault.Contact
pub type Overlap = fault.Overlap
pub type Tangle = fault.Tangle

// Why rings were refused. The faults of whole rings come first, and then the rest from left to
// right. `has_more` is true if `max_faults` cut the list short.
pub data Invalid { faults: List<Fault>, has_more: Bool } where faults.size > 0

pub Invalid is Shown {
  fn text(self) -> Text {
    count = @faults.size.with_noun("fault", "faults")
    summary = if @has_more { "more than {count} (max_faults)" } else { count }
    "the rings have {summary}, starting with: {@faults[0]}"
  }
}

// Checks the rings, and sorts them into shells, holes and islands. A ring's last point joins its
// first, whether or not that's repeated.
//
// A scribble of n points can cross itself about n² times. To bound the time and memory that such
// input takes, pass `max_faults`.
pub fn assemble(rings: [List<Point>], max_faults: Int? = none) -> Shape fails Invalid {
  require (max_faults else 1) >= 1

  claim if succeeds { result.is_made_of(rings) and result.has_real_lakes() }

  // Nothing is accepted unless every edge was checked, at the junction where it begins.
  claim every edge: Edge {
    if succeeds and edge.is_in(rings) {
      any faults_at(checked, _) returned problems { checked.starts(edge) and problems.is_empty() }
    }
  }

  // Every fault is about the caller's own rings and edges, as the caller numbered them.
  claim if fails Invalid { faults: listed, .. } {
    every fault in listed { fault.is_in(rings) }
  }

  claim if fails Invalid { faults: listed, .. } { has_rings_first(listed) }
  claim if fails Invalid { faults: listed, has_more } {
    if max_faults is some(limit) {
      listed.size == limit or (listed.size < limit and not has_more)
    } else {
      not has_more
    }
  }

  Screened { faults: ring_faults, edges } = screen_rings(rings)
  var faults = ring_faults, nesting = Nesting(rings.size)
  for junction in Sweep(edges) {
    invariant every edge: Edge {
      _rest.copies_of(edge) <= if edge.is_in(rings) { 1 } else { 0 }
    }

    invariant every fault in faults { fault.is_in(rings) }
    invariant has_rings_first(faults)
    invariant nesting.is_valid(rings)
    invariant every edge: Edge {
      if faults.is_empty() and edge.is_in(rings) {
        _rest.awaits(edge) or nesting.has_placed(edge.ring)
      }
    }

    invariant every edge: Edge {
      if faults.is_empty() and edge.is_in(rings) {
        _rest.awaits(edge) or any faults_at(checked, _) returned problems {
          checked.starts(edge) and problems.is_empty()
        }
      }
    }

    faults.append(faults_at(junction, rings))
    if max_faults is some(limit) and faults.size > limit { break }
    if faults.is_empty() { nesting.visit(junction, rings) }
  }

  if faults.is_empty() { return nesting.into_shape() }

  found = faults.size
  if max_faults is some(limit) { faults.truncate(limit) }
  fail Invalid { has_more: found > faults.size, faults }
}
