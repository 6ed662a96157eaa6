// Decides what's wrong at one junction, from the edges that meet there.
import ./edge { Edge, edge_after, have_same_slope }
import ./fault { Contact, Crossing, Fault, Overlap, contact_of, crossing_of, overlap_of }
import ./point { Point }
import ./sweep { Junction }

// Returns the overlaps that begin at the junction, and at most one fault for the point itself.
pub fn faults_at(junction: Junction, rings: [List<Point>]) -> List<Fault> {
  claim if junction.is_in(rings) {
    every fault in result { fault.is_between_edges_in(rings) }
  }

  var faults = overlaps_from(junction)

  // Most junctions are one corner of one ring, with nothing else there to cross or touch.
  if junction.leftward.size + junction.rightward.size == 2 { return faults }

  if (crossing_at(junction) else bad_contact_at(junction, rings)) is some(fault) {
    faults.push(fault)
  }

  faults
}

// Returns the overlaps that begin at the junction. Each edge that begins there is paired only with
// the one that it follows farthest, so that a stack of n edges gives n - 1 faults, and not n².
fn overlaps_from(junction: Junction) -> List<Fault> {
  claim if every edge in junction.rightward { junction.rightward.count_of(edge) == 1 } {
    every fault in result { names_two_of(fault, junction.rightward) }
  }

  var farthest = junction.rightward.first() else return []
  var faults = List<Fault>()
  for done, edge in junction.rightward[1..] {
    invariant junction.rightward[..done + 1].has(farthest)

    overlap = overlap_of(farthest, edge)
    if overlap is some(fault) and begins_at(junction, edge) { faults.push(fault) }
    if overlap is none or edge.right() > farthest.right() { farthest = edge }
  }

  faults
}

// The edges are in order of slope, so if any two of them cross here, the outermost two do.
fn crossing_at(junction: Junction) -> Fault? {
  lowest = try junction.rightward.first_where(edge => not begins_at(junction, edge))
  highest = try junction.rightward.last_where(edge => not begins_at(junction, edge))
  crossing_of(lowest, highest)
}

// A strand is one pass of a ring through a junction. It has a spoke on the way in and one on the
// way out, and is known by the edge that it leaves on.
fn bad_contact_at(junction: Junction, rings: [List<Point>]) -> Fault? {
  claim if junction.is_in(rings) and result is some(fault) { fault.is_between_edges_in(rings) }

  corner = junction.at.to_point() else panic("a junction with no crossing is a corner")
  strands = strands_around(junction, corner, rings)
  corner_crossing(strands, corner) else self_touch(strands, corner)
}

// Returns the strand of each spoke, counterclockwise. Strands that overlap another spoke are left
// out, since they're on neither side of it, and the overlap is already a fault. A spoke that the
// sweep has buried is missing from the junction, so the clear spokes are the ones to count.
fn strands_around(junction: Junction, corner: Point, rings: [List<Point>]) -> List<Edge> {
  claim if junction.is_in(rings) {
    every strand in result { strand.is_in(rings) }
  }

  spokes = clear_spokes(junction.rightward) + clear_spokes(junction.leftward).reversed()
  strands = spokes.map(spoke => strand_of(spoke, corner, rings))
  var spoke_counts = Map<Edge, Int>()
  for strand in strands { spoke_counts.increment(strand) }
  strands.filter(strand => spoke_counts.get(strand) == 2)
}

fn strand_of(spoke: Edge, corner: Point, rings: [List<Point>]) -> Edge {
  if spoke.to == corner { edge_after(spoke, rings[spoke.ring]) } else { spoke }
}

// Takes the spokes on one side of a junction, in order, and returns those that overlap no other.
fn clear_spokes(spokes: [Edge]) -> List<Edge> {
  claim every spoke in result { spokes.has(spoke) }

  var clear = List<Edge>()
  for i, spoke in spokes {
    if i > 0 and have_same_slope(spokes[i - 1], spoke) { continue }
    if i + 1 < spokes.size and have_same_slope(spoke, spokes[i + 1]) { continue }
    clear.push(spoke)
  }

  clear
}

// Going around a point, the spokes of strands that don't cross pair up like brackets.
fn corner_crossing(strands: [Edge], corner: Point) -> Fault? {
  claim if result is some(fault) { names_two_of(fault, strands) }

  var open = List<Edge>(), seen = Set<Edge>()
  for strand in strands {
    if seen.add(strand) {
      open.push(strand)
    } else if open.pop() is some(innermost) and innermost != strand {
      return :corner_crossing(contact_of(strand, innermost, corner))
    }
  }

  none
}

fn self_touch(strands: [Edge], corner: Point) -> Fault? {
  claim if result is some(fault) { names_two_of(fault, strands) }

  var first_of_ring = Map<Int, Edge>()
  for strand in strands {
    invariant every ring, earlier in first_of_ring { earlier.ring == ring and strands.has(earlier) }

    first = first_of_ring.get_or_insert(strand.ring, strand)
    if first != strand { return :self_touch(contact_of(first, strand, corner)) }
  }

  none
}

fn begins_at(junction: Junction, edge: Edge) -> Bool { junction.at.to_point() == edge.left() }

// Says whether the fault names two different edges from the list, in input order.
spec fn names_two_of(fault: Fault, edges: [Edge]) -> Bool {
  match fault {
    :too_few_corners(_) | :duplicate_ring(_) | :tangle(_) => false
    :crossing(Crossing { first, second, .. })
      | :overlap(Overlap { first, second, .. })
      | :corner_crossing(Contact { first, second, .. }) => are_two_of(first, second, edges)
    :self_touch(Contact { first, second, .. }) =>
      are_two_of(first, second, edges) and first.ring == second.ring
  }
}

spec fn are_two_of(first: Edge, second: Edge, edges: [Edge]) -> Bool {
  edges.has(first)
    and edges.has(second)
    and first != second
    and (first.ring, first.index) <= (second.ring, second.index)
}
