// Decides what's wrong at one junction, from the edges that meet there.
import ./edge { Edge }
import ./fault { Fault, crossing_of, overlap_of }
import ./sweep { Junction }

pub fn faults_at(junction: Junction) -> List<Fault> {
  // Most junctions are a plain corner, with one edge on each side.
  if junction.leftward.size == 1 and junction.rightward.size == 1 { return [] }

  var faults = overlaps_from(junction)
  if crossing_at(junction) is some(fault) { faults.push(fault) }
  faults
}

// Returns the overlaps that begin at the junction. Each edge that begins there is paired only with
// the one that it follows farthest, so that a stack of n edges gives n - 1 faults, and not n².
fn overlaps_from(junction: Junction) -> List<Fault> {
  var farthest = junction.rightward.first() else return []
  var faults = List<Fault>()
  for edge in junction.rightward[1..] {
    overlap = overlap_of(farthest, edge)
    if overlap is some(fault) and begins_at(junction, edge) { faults.push(fault) }
    if overlap is none or edge.right() > farthest.right() { farthest = edge }
  }

  faults
}

// The edges are in order of slope, so if any two of them cross here, the outermost two do.
fn crossing_at(junction: Junction) -> Fault? {
  lowest = try junction.rightward.first_where(edge => not begins_at(junction, edge))
  highest = try junction.rightward.last_where(edge => not begins_at(junction, edge))
  crossing_of(lowest, highest)
}

fn begins_at(junction: Junction, edge: Edge) -> Bool { junction.at.to_point() == edge.left() }
