// Counts the rings that have a source, and gives rings new ones.
//
// Claims count rings since a repaired shape's can share a source. The count that they're about is
// `uses_of`, and the other two are steps on the way to it.
part of shape

// How many of the shape's rings have the source.
pub spec fn Shape.uses_of(self, source: Int) -> Int {
  @polygons.sum(polygon => polygon.uses_of(source))
}

spec fn Polygon.uses_of(self, source: Int) -> Int {
  (if @shell.source == source { 1 } else { 0 }) + @holes.count(hole => hole.source == source)
}

// The same count, over just some of the rings. Over all of `ring_ids()`, it's `uses_of`.
internal spec fn Shape.uses_among(self, ids: [RingId], source: Int) -> Int {
  ids.count(id => @has_ring(id) and @ring(id).source == source)
}

// What `uses_of` will be once `with_sources` has run.
spec fn Shape.uses_once_renamed(self, sources: [Size], source: Size) -> Int {
  @polygons.sum(polygon => polygon.uses_once_renamed(sources, source))
}

spec fn Polygon.uses_once_renamed(self, sources: [Size], source: Size) -> Int {
  (if sources.get(@shell.source) == source { 1 } else { 0 })
    + @holes.count(hole => sources.get(hole.source) == source)
}

// A shape that was assembled from a list of rings that repairing or scaling made. Each ring's
// `source` is still its position in that list, so the shape isn't fit to give to the caller.
pub data Provisional { shape: Shape }

// Returns a ring's position in the list that was assembled.
pub fn Provisional.position_of(self, id: RingId) -> Size { @shape.ring(id).source }

// Returns the caller's shape, where the ring at position i has `sources[i]`.
pub fn Provisional.with_sources(take self, sources: [Size]) -> Shape {
  spec before = old @shape
  claim if every i in 0..sources.size { before.uses_of(i) == 1 } {
    every source: Size { result.uses_of(source) == sources.count_of(source) }
  }

  claim if before.has_real_lakes() { result.has_real_lakes() }
  claim every id: RingId {
    if result.has_ring(id) {
      before.has_ring(id)
        and result.ring(id).corners == before.ring(id).corners
        and sources.get(before.ring(id).source) == result.ring(id).source
    }
  }

  var shape = take @shape
  for done, edit polygon in shape.polygons {
    invariant every i in 0..done { shape.polygons[i].is_renamed(before.polygons[i], sources) }

    polygon.rename(sources)
  }

  prove every source: Size {
    shape.uses_of(source) == before.uses_once_renamed(sources, source)
  } by {
    prove every i in 0..shape.polygons.size {
      shape.polygons[i].uses_of(source) == before.polygons[i].uses_once_renamed(sources, source)
    }
  }

  prove every source: Size {
    if every i in 0..sources.size { before.uses_of(i) == 1 } {
      before.uses_once_renamed(sources, source) == sources.count_of(source)
    }
  } by {
    if every i in 0..sources.size { before.uses_of(i) == 1 } {
      each_source_is_used(before, sources, source)
    }
  }

  shape
}

fn Polygon.rename(edit self, sources: [Size]) {
  claim @is_renamed(old self, sources)

  @shell.set_source(sources[@shell.source])
  for edit hole in @holes { hole.set_source(sources[hole.source]) }
}

spec fn Polygon.is_renamed(self, before: Polygon, sources: [Size]) -> Bool {
  @island_in == before.island_in
    and is_renamed(@shell, before.shell, sources)
    and @holes.size == before.holes.size
    and every i in 0..@holes.size { is_renamed(@holes[i], before.holes[i], sources) }
}

spec fn is_renamed(ring: Ring, before: Ring, sources: [Size]) -> Bool {
  ring.corners == before.corners and sources.get(before.source) == ring.source
}

proof fn each_source_is_used(shape: Shape, sources: [Size], source: Size) {
  require every i in 0..sources.size { shape.uses_of(i) == 1 }
  claim shape.uses_once_renamed(sources, source) == sources.count_of(source)

  if sources.size > 0 {
    last = sources.size - 1
    each_source_is_used(shape, sources[..last], source)
    if sources[last] == source {
      prove every polygon in shape.polygons {
        polygon.uses_once_renamed(sources, source)
          == polygon.uses_once_renamed(sources[..last], source) + polygon.uses_of(last)
      }

      prove shape.uses_once_renamed(sources, source)
        == shape.uses_once_renamed(sources[..last], source) + shape.uses_of(last)
    }
  }
}
