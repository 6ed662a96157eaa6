// Polygons with holes, and the shape that several of them make up.
import ./box_index { BoxIndex, candidates, index_of }
import ./centroid { Moments }
import ./exact_point { ExactPoint }
import ./outline { Location, around, location_in, twice_area_of }
import ./point { Point }
import ./ring { Ring, normalized }

// Stands for `shape.polygons[polygon].holes[hole]`.
pub data HoleId { polygon: Size, hole: Size }

// Stands for a polygon's shell, or for a hole. Unlike a source, no two rings share one.
pub type RingId = shell(Size) | hole(HoleId)

spec fn RingId.polygon(self) -> Size {
  match self {
    :shell(polygon) => polygon
    :hole(hole) => hole.polygon
  }
}

// What's inside a shell, apart from the holes directly inside it. An island in one of those holes
// is another Polygon.
pub type Polygon {
  pub readonly shell: Ring,
  pub readonly holes: List<Ring>,
  pub readonly island_in: HoleId?,
  hole_index: Box<BoxIndex>? = none,
}
  claim around(@shell.corners, :shoelace) >= 0
  claim every hole in @holes { around(hole.corners, :shoelace) <= 0 }
  claim if @hole_index is some(index) {
    every position, hole in @holes { index.lists(position, hole.bounds()) }
  }

// Polygons that meet only at points, if at all, in order of their shells' least corners.
pub type Shape { pub readonly polygons: List<Polygon>, shell_index: Box<BoxIndex>? = none }
  claim if @shell_index is some(index) {
    every position, polygon in @polygons { index.lists(position, polygon.shell.bounds()) }
  }

// Says whether each island is in a hole that exists, of an earlier polygon.
pub spec fn Shape.has_real_lakes(self) -> Bool {
  every index, polygon in @polygons {
    if polygon.island_in is some(lake) { lake.polygon < index and @has_hole(lake) }
  }
}

pub spec fn Shape.has_hole(self, id: HoleId) -> Bool {
  id.polygon < @polygons.size and id.hole < @polygons[id.polygon].holes.size
}

internal spec fn Shape.has_ring(self, id: RingId) -> Bool {
  match id {
    :shell(polygon) => polygon < @polygons.size
    :hole(hole) => @has_hole(hole)
  }
}

// Says whether the shape has each of the caller's rings once, as a shell or a hole, and no others.
pub spec fn Shape.is_made_of(self, rings: [List<Point>]) -> Bool {
  @is_part_of(rings) and every source in 0..rings.size { @uses_of(source) == 1 }
}

pub spec fn Shape.is_part_of(self, rings: [List<Point>]) -> Bool {
  every polygon in @polygons {
    polygon.shell.is_in(rings) and every hole in polygon.holes { hole.is_in(rings) }
  }
}

pub spec fn Shape.uses_of(self, source: Int) -> Int {
  @polygons.sum(polygon => polygon.uses_of(source))
}

spec fn Polygon.uses_of(self, source: Int) -> Int {
  (if @shell.source == source { 1 } else { 0 }) + @holes.count(hole => hole.source == source)
}

internal fn Shape.new() -> Shape { Shape { polygons: [] } }

// Returns the new polygon's position.
internal fn Shape.add_shell(
  edit self,
  source: Size,
  rings: [List<Point>],
  island_in: HoleId?,
) -> Size {
  claim @gained(source, rings, old self)

  @shell_index = none
  @polygons.push(Polygon { shell: normalized(source, rings[source], :shell), holes: [], island_in })
  @polygons.size - 1
}

internal fn Shape.add_hole(edit self, source: Size, rings: [List<Point>], polygon: Size) -> HoleId {
  claim @gained(source, rings, old self)
  claim @has_hole(result)

  hole = @polygons[polygon].holes.size
  @polygons[polygon].hole_index = none
  @polygons[polygon].holes.push(normalized(source, rings[source], :hole))
  HoleId { polygon, hole }
}

// Makes locating quick, until another ring is added.
internal fn Shape.build_indexes(edit self) {
  for edit polygon in @polygons {
    polygon.hole_index = index_of(polygon.holes.size, hole => polygon.holes[hole].bounds())
  }

  @shell_index = index_of(@polygons.size, polygon => @polygons[polygon].shell.bounds())
}

// Says whether the shape has one more of the caller's rings than it had before.
spec fn Shape.gained(self, source: Int, rings: [List<Point>], before: Shape) -> Bool {
  (not before.is_part_of(rings) or @is_part_of(rings)) and every other: Int {
    @uses_of(other) == before.uses_of(other) + if other == source { 1 } else { 0 }
  }
}

// Returns the same shape, where a ring whose source was i has `sources[i]`.
pub fn with_sources(take shape: Shape, sources: [Size]) -> Shape {
  spec before = old shape
  claim if every i in 0..sources.size { before.uses_of(i) == 1 } {
    every source: Size { result.uses_of(source) == sources.count_of(source) }
  }

  claim if before.has_real_lakes() { result.has_real_lakes() }
  claim every id: RingId {
    if result.has_ring(id) {
      before.has_ring(id)
        and result.ring(id).corners == before.ring(id).corners
        and sources.get(before.ring(id).source) == result.ring(id).source
    }
  }

  for done, edit polygon in shape.polygons {
    invariant every i in 0..done { shape.polygons[i].is_renamed(before.polygons[i], sources) }

    polygon.rename(sources)
  }

  prove every source: Size {
    shape.uses_of(source) == before.uses_through(sources, source)
  } by {
    prove every i in 0..shape.polygons.size {
      shape.polygons[i].uses_of(source) == before.polygons[i].uses_through(sources, source)
    }
  }

  prove every source: Size {
    if every i in 0..sources.size { before.uses_of(i) == 1 } {
      before.uses_through(sources, source) == sources.count_of(source)
    }
  } by {
    if every i in 0..sources.size { before.uses_of(i) == 1 } {
      each_source_is_used(before, sources, source)
    }
  }

  shape
}

fn Polygon.rename(edit self, sources: [Size]) {
  claim @is_renamed(old self, sources)

  @shell.set_source(sources[@shell.source])
  for edit hole in @holes { hole.set_source(sources[hole.source]) }
}

spec fn Polygon.is_renamed(self, before: Polygon, sources: [Size]) -> Bool {
  @island_in == before.island_in
    and is_renamed(@shell, before.shell, sources)
    and @holes.size == before.holes.size
    and every i in 0..@holes.size { is_renamed(@holes[i], before.holes[i], sources) }
}

spec fn is_renamed(ring: Ring, before: Ring, sources: [Size]) -> Bool {
  ring.corners == before.corners and sources.get(before.source) == ring.source
}

// How many rings would have the source, if they were renamed.
spec fn Shape.uses_through(self, sources: [Size], source: Size) -> Int {
  @polygons.sum(polygon => polygon.uses_through(sources, source))
}

spec fn Polygon.uses_through(self, sources: [Size], source: Size) -> Int {
  (if sources.get(@shell.source) == source { 1 } else { 0 })
    + @holes.count(hole => sources.get(hole.source) == source)
}

proof fn each_source_is_used(shape: Shape, sources: [Size], source: Size) {
  require every i in 0..sources.size { shape.uses_of(i) == 1 }
  claim shape.uses_through(sources, source) == sources.count_of(source)

  if sources.size > 0 {
    last = sources.size - 1
    each_source_is_used(shape, sources[..last], source)
    if sources[last] == source {
      prove every polygon in shape.polygons {
        polygon.uses_through(sources, source)
          == polygon.uses_through(sources[..last], source) + polygon.uses_of(last)
      }

      prove shape.uses_through(sources, source)
        == shape.uses_through(sources[..last], source) + shape.uses_of(last)
    }
  }
}

// Each ring comes after those that surround it.
internal fn Shape.ring_ids(self) -> List<RingId> {
  claim every id: RingId { result.has(id) == @has_ring(id) }
  claim every source: Int { @uses_among(result, source) == @uses_of(source) }

  var ids = List<RingId>()
  for polygon in 0..@polygons.size {
    invariant every id: RingId { ids.has(id) == (@has_ring(id) and id.polygon() < polygon) }
    invariant every source: Int {
      @uses_among(ids, source) == @polygons[..polygon].sum(done => done.uses_of(source))
    }

    ids.push(:shell(polygon))
    for hole in 0..@polygons[polygon].holes.size {
      invariant every id: RingId {
        ids.has(id)
          == (@has_ring(id)
            and id.polygon() <= polygon
            and not (id is :hole(later) and later.polygon == polygon and later.hole >= hole))
      }

      invariant every source: Int {
        @uses_among(ids, source)
          == @polygons[..polygon].sum(done => done.uses_of(source))
            + (if @polygons[polygon].shell.source == source { 1 } else { 0 })
            + @polygons[polygon].holes[..hole].count(done => done.source == source)
      }

      ids.push(:hole(HoleId { polygon, hole }))
    }
  }

  ids
}

internal spec fn Shape.uses_among(self, ids: [RingId], source: Int) -> Int {
  ids.count(id => @has_ring(id) and @ring(id).source == source)
}

internal fn Shape.ring(self, id: RingId) -> read Ring {
  match id {
    :shell(polygon) => @polygons[polygon].shell
    :hole(HoleId { polygon, hole }) => @polygons[polygon].holes[hole]
  }
}

// Returns the ring directly around another: a hole's shell, or an island's hole.
internal fn Shape.ring_around(self, id: RingId) -> RingId? {
  match id {
    :shell(polygon) => :hole(try @polygons[polygon].island_in)
    :hole(hole) => :shell(hole.polygon)
  }
}

// The area itself may end in a half, but twice the area is always whole.
pub fn Polygon.twice_area(self) -> i128 {
  claim result == @shoelace_total()

  var total = @shell.twice_area
  for hole in @holes { total -= hole.twice_area }
  total
}

pub fn Shape.twice_area(self) -> i128 {
  claim result == @polygons.sum(polygon => polygon.shoelace_total())

  var total: i128 = 0
  for polygon in @polygons { total += polygon.twice_area() }
  total
}

pub spec fn Polygon.shoelace_total(self) -> Int {
  twice_area_of(@shell.corners) - @holes.sum(hole => twice_area_of(hole.corners))
}

// These are rounded if the area is over 2^52.
pub fn Polygon.area(self) -> F64 { F64(@twice_area()) / 2.0 }
pub fn Shape.area(self) -> F64 { F64(@twice_area()) / 2.0 }

// Returns the center of mass, which may be in a hole or outside the shell.
pub fn Polygon.centroid(self) -> ExactPoint {
  var moments = Moments()
  @add_to(edit moments)
  moments.centroid() else panic("a polygon without faults has some area")
}

// Returns none if there are no polygons.
pub fn Shape.centroid(self) -> ExactPoint? {
  var moments = Moments()
  for polygon in @polygons { polygon.add_to(edit moments) }
  moments.centroid()
}

fn Polygon.add_to(self, edit moments: Moments) {
  moments.add_ring(@shell.corners)
  for hole in @holes { moments.add_ring(hole.corners) }
}

// A point in a hole is outside, and one on a hole's edge is on the border.
pub fn Polygon.locate(self, point: Point) -> Location {
  claim result == @location_of(point)

  // Nothing that's in a hole, or beyond the shell, counts as inside.
  claim (result is :inside)
    == (location_in(@shell.corners, point) is :inside
      and every hole in @holes { location_in(hole.corners, point) is :outside })

  in_shell = @shell.locate(point)
  if in_shell is not :inside { return in_shell }

  near = candidates(@hole_index, @holes.size, point)
  for turn in 0..near.count() {
    invariant every position, hole in @holes {
      near.has_from(turn, position) or location_in(hole.corners, point) is :outside
    }

    prove every hole in @holes[..min(near.at(turn), @holes.size)] {
      location_in(hole.corners, point) is :outside
    }

    match @holes[near.at(turn)].locate(point) {
      :inside => return :outside
      :border => return :border
      :outside => {}
    }
  }

  :inside
}

pub fn Shape.locate(self, point: Point) -> Location {
  claim result == @location_of(point)
  claim (result is :outside)
    == every polygon in @polygons { polygon.location_of(point) is :outside }

  near = candidates(@shell_index, @polygons.size, point)
  for turn in 0..near.count() {
    invariant every position, polygon in @polygons {
      near.has_from(turn, position) or polygon.location_of(point) is :outside
    }

    prove every polygon in @polygons[..min(near.at(turn), @polygons.size)] {
      polygon.location_of(point) is :outside
    }

    location = @polygons[near.at(turn)].locate(point)
    if location is not :outside { return location }
  }

  :outside
}

// The first hole that a point is in or on decides, and likewise the first polygon. In a sound shape
// any others agree with it.
pub spec fn Polygon.location_of(self, point: Point) -> Location {
  in_shell = location_in(@shell.corners, point)
  if in_shell is not :inside { return in_shell }

  index =
    @holes.find_where(hole => location_in(hole.corners, point) is not :outside) else return :inside
  if location_in(@holes[index].corners, point) is :border { :border } else { :outside }
}

pub spec fn Shape.location_of(self, point: Point) -> Location {
  index =
    @polygons.find_where(polygon => polygon.location_of(point) is not :outside) else return :outside
  @polygons[index].location_of(point)
}
