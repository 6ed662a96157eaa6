// Sorts rings into shells and holes as the sweep reaches them.
//
// A ring begins in whatever region lies just above the edge below it. That edge's ring was reached
// earlier, so no ring has to be tested against any other.
import ./edge { Edge }
import ./point { Point }
import ./shape { HoleId, Shape }
import ./sweep { Junction }

type Region = exterior | polygon(Size) | hole(HoleId)

// The regions on either side of a ring, and the way that the caller drew it.
data Placement { inner: Region, outer: Region, is_counterclockwise: Bool }

pub type Nesting { placements: List<Placement?>, shape: Shape }

pub fn Nesting.new(ring_count: Size) -> Nesting {
  Nesting { placements: List.filled(ring_count, none), shape: Shape() }
}

// Places the rings that begin at a junction. It has to be given every junction in order, up to the
// first fault.
pub fn Nesting.visit(edit self, junction: Junction, rings: [List<Point>]) {
  var region: Region = if junction.below is some(edge) { @region_above(edge) } else { :exterior }
  for edge in junction.rightward {
    if @placements[edge.ring] is none { @place(edge, rings[edge.ring], region) }
    region = @region_above(edge)
  }
}

pub fn Nesting.into_shape(take self) -> Shape { @shape }

// `bottom` is the lower of the two edges at the ring's least corner, so the ring's inside is above
// it.
fn Nesting.place(edit self, bottom: Edge, points: [Point], outer: Region) {
  inner: Region = match outer {
    :exterior => :polygon(@shape.add_shell(bottom.ring, points, none))
    :hole(hole) => :polygon(@shape.add_shell(bottom.ring, points, hole))
    :polygon(polygon) => :hole(@shape.add_hole(bottom.ring, points, polygon))
  }

  @placements[bottom.ring] = Placement { inner, outer, is_counterclockwise: bottom.is_rightward() }
}

fn Nesting.region_above(self, edge: Edge) -> Region {
  placement = @placements[edge.ring] else panic("a ring is placed when the sweep first meets it")
  if edge.is_rightward() == placement.is_counterclockwise {
    placement.inner
  } else {
    placement.outer
  }
}
