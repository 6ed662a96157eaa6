// Counts the rings that have a source, and gives rings new ones.
part of shape

pub spec fn Shape.uses_of(self, source: Int) -> Int {
  @polygons.sum(polygon => polygon.uses_of(source))
}

spec fn Polygon.uses_of(self, source: Int) -> Int {
  (if @shell.source == source { 1 } else { 0 }) + @holes.count(hole => hole.source == source)
}

internal spec fn Shape.uses_among(self, ids: [RingId], source: Int) -> Int {
  ids.count(id => @has_ring(id) and @ring(id).source == source)
}

// How many rings would have the source, if they were renamed.
spec fn Shape.uses_through(self, sources: [Size], source: Size) -> Int {
  @polygons.sum(polygon => polygon.uses_through(sources, source))
}

spec fn Polygon.uses_through(self, sources: [Size], source: Size) -> Int {
  (if sources.get(@shell.source) == source { 1 } else { 0 })
    + @holes.count(hole => sources.get(hole.source) == source)
}

// Returns the same shape, where a ring whose source was i has `sources[i]`.
pub fn with_sources(take shape: Shape, sources: [Size]) -> Shape {
  spec before = old shape
  claim if every i in 0..sources.size { before.uses_of(i) == 1 } {
    every source: Size { result.uses_of(source) == sources.count_of(source) }
  }

  claim if before.has_real_lakes() { result.has_real_lakes() }
  claim every id: RingId {
    if result.has_ring(id) {
      before.has_ring(id)
        and result.ring(id).corners == before.ring(id).corners
        and sources.get(before.ring(id).source) == result.ring(id).source
    }
  }

  for done, edit polygon in shape.polygons {
    invariant every i in 0..done { shape.polygons[i].is_renamed(before.polygons[i], sources) }

    polygon.rename(sources)
  }

  prove every source: Size {
    shape.uses_of(source) == before.uses_through(sources, source)
  } by {
    prove every i in 0..shape.polygons.size {
      shape.polygons[i].uses_of(source) == before.polygons[i].uses_through(sources, source)
    }
  }

  prove every source: Size {
    if every i in 0..sources.size { before.uses_of(i) == 1 } {
      before.uses_through(sources, source) == sources.count_of(source)
    }
  } by {
    if every i in 0..sources.size { before.uses_of(i) == 1 } {
      each_source_is_used(before, sources, source)
    }
  }

  shape
}

fn Polygon.rename(edit self, sources: [Size]) {
  claim @is_renamed(old self, sources)

  @shell.set_source(sources[@shell.source])
  for edit hole in @holes { hole.set_source(sources[hole.source]) }
}

spec fn Polygon.is_renamed(self, before: Polygon, sources: [Size]) -> Bool {
  @island_in == before.island_in
    and is_renamed(@shell, before.shell, sources)
    and @holes.size == before.holes.size
    and every i in 0..@holes.size { is_renamed(@holes[i], before.holes[i], sources) }
}

spec fn is_renamed(ring: Ring, before: Ring, sources: [Size]) -> Bool {
  ring.corners == before.corners and sources.get(before.source) == ring.source
}

proof fn each_source_is_used(shape: Shape, sources: [Size], source: Size) {
  require every i in 0..sources.size { shape.uses_of(i) == 1 }
  claim shape.uses_through(sources, source) == sources.count_of(source)

  if sources.size > 0 {
    last = sources.size - 1
    each_source_is_used(shape, sources[..last], source)
    if sources[last] == source {
      prove every polygon in shape.polygons {
        polygon.uses_through(sources, source)
          == polygon.uses_through(sources[..last], source) + polygon.uses_of(last)
      }

      prove shape.uses_through(sources, source)
        == shape.uses_through(sources[..last], source) + shape.uses_of(last)
    }
  }
}
