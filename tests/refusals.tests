// Each of the package's calls, for tests that only want to know why it fails. If it doesn't, they
// return none.
import polygons { Fault, Invalid, Point, Shape, Unscalable }

pub fn assembly_refusal(rings: [List<Point>], max_faults: Int? = none) -> Invalid? {
  _ = polygons.assemble(rings, max_faults) catch invalid { return invalid }
  none
}

pub fn repair_refusal(rings: [List<Point>], max_faults: Int? = none) -> Invalid? {
  _ = polygons.repair(rings, max_faults) catch invalid { return invalid }
  none
}

pub fn scaling_refusal(shape: Shape, numerator: Int, denominator: Int) -> Unscalable? {
  _ = polygons.scale(shape, numerator, denominator) catch reason { return reason }
  none
}

// Returns no faults if assembling accepts the rings.
pub fn faults_of(rings: [List<Point>]) -> List<Fault> { assembly_refusal(rings)?.faults else [] }
