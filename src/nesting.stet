// Sorts rings into shells and holes as the sweep reaches them.
//
// A ring begins in whatever region lies just above the edge below it. That edge's ring was reached
// earlier, so no ring has to be tested against any other.
import ./edge { Edge }
import ./point { Point }
import ./shape { HoleId, Shape }
import ./sweep { Junction }

type Region = exterior | polygon(Size) | hole(HoleId)

// The regions on either side of a ring, and the way that the caller drew it.
data Placement { inner: Region, outer: Region, is_counterclockwise: Bool }

pub type Nesting { placements: List<Placement?>, shape: Shape }

spec fn Region.is_in(self, shape: Shape) -> Bool {
  if self is :hole(id) { shape.has_hole(id) } else { true }
}

pub spec fn Nesting.has_placed(self, ring: Int) -> Bool {
  0 <= ring < @placements.size and @placements[ring] is not none
}

// Says whether the shape has just the rings that were placed, and every hole that's referred to.
pub spec fn Nesting.is_valid(self, rings: [List<Point>]) -> Bool {
  @placements.size == rings.size
    and @shape.is_part_of(rings)
    and @shape.has_real_lakes()
    and (every ring in 0..rings.size {
      @shape.uses_of(ring) == if @has_placed(ring) { 1 } else { 0 }
    })
    and every placement in @placements {
      if placement is some(sides) { sides.inner.is_in(@shape) and sides.outer.is_in(@shape) }
    }
}

pub fn Nesting.new(ring_count: Size) -> Nesting {
  Nesting { placements: List.filled(ring_count, none), shape: Shape() }
}

// Places the rings that begin at a junction. It has to be given every junction in order, up to the
// first fault.
pub fn Nesting.visit(edit self, junction: Junction, rings: [List<Point>]) {
  claim if (old self).is_valid(rings) { @is_valid(rings) }
  claim every edge in junction.rightward { @has_placed(edge.ring) }
  claim every ring: Int {
    if (old self).has_placed(ring) { @has_placed(ring) }
  }

  var region: Region = if junction.below is some(edge) { @region_above(edge) } else { :exterior }
  for edge in junction.rightward {
    if @placements[edge.ring] is none { @place(edge, rings, region) }
    region = @region_above(edge)
  }
}

pub fn Nesting.into_shape(take self) -> Shape {
  @shape.build_indexes()
  @shape
}

// `bottom` is the lower of the two edges at the ring's least corner, so the ring's inside is above
// it.
fn Nesting.place(edit self, bottom: Edge, rings: [List<Point>], outer: Region) {
  claim if (old self).is_valid(rings)
      and not (old self).has_placed(bottom.ring)
      and outer.is_in(old @shape) {
    @is_valid(rings)
  }

  claim every ring: Int {
    @has_placed(ring) == ((old self).has_placed(ring) or ring == bottom.ring)
  }

  inner: Region = match outer {
    :exterior => :polygon(@shape.add_shell(bottom.ring, rings, none))
    :hole(hole) => :polygon(@shape.add_shell(bottom.ring, rings, hole))
    :polygon(polygon) => :hole(@shape.add_hole(bottom.ring, rings, polygon))
  }

  @placements[bottom.ring] = Placement { inner, outer, is_counterclockwise: bottom.is_rightward() }
}

fn Nesting.region_above(self, edge: Edge) -> Region {
  placement = @placements[edge.ring] else panic("a ring is placed when the sweep first meets it")
  if edge.is_rightward() == placement.is_counterclockwise {
    placement.inner
  } else {
    placement.outer
  }
}
