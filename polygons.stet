// Checked polygons with holes, on integer coordinates.

pub module

import ./src/edge
import ./src/exact_point
import ./src/fault
import ./src/inspect
import ./src/point
import ./src/screen { screen_rings }
import ./src/sweep { Sweep }

pub type Contact = fault.Contact

pub type Point = point.Point
pub type ExactPoint = exact_point.ExactPoint
pub type Edge = edge.Edge

pub type Fault = fault.Fault
pub type ShortRing = fault.ShortRing
pub type DuplicateRing = fault.DuplicateRing
pub type Crossing = fault.Crossing
pub type Overlap = fault.Overlap

// Returns the faults of whole rings, and then the rest from left to right.
pub fn find_faults(rings: [List<Point>]) -> List<Fault> {
  screened = screen_rings(rings)
  var faults = screened.faults
  for junction in Sweep(screened.edges) { faults.append(inspect.faults_at(junction, rings)) }
  faults
}
