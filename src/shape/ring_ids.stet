// Names each of a shape's rings, so that they can be listed and compared.
part of shape

// Stands for a polygon's shell, or for a hole. Unlike a source, no two rings share one.
pub type RingId = shell(Size) | hole(HoleId)

spec fn RingId.polygon(self) -> Size {
  match self {
    :shell(polygon) => polygon
    :hole(hole) => hole.polygon
  }
}

internal spec fn Shape.has_ring(self, id: RingId) -> Bool {
  match id {
    :shell(polygon) => polygon < @polygons.size
    :hole(hole) => @has_hole(hole)
  }
}

// Each ring comes after those that surround it.
internal fn Shape.ring_ids(self) -> List<RingId> {
  claim every id: RingId { result.has(id) == @has_ring(id) }
  claim every source: Int { @uses_among(result, source) == @uses_of(source) }

  var ids = List<RingId>()
  for polygon in 0..@polygons.size {
    invariant every id: RingId { ids.has(id) == (@has_ring(id) and id.polygon() < polygon) }
    invariant every source: Int {
      @uses_among(ids, source) == @polygons[..polygon].sum(done => done.uses_of(source))
    }

    ids.push(:shell(polygon))
    for hole in 0..@polygons[polygon].holes.size {
      invariant every id: RingId {
        ids.has(id)
          == (@has_ring(id)
            and id.polygon() <= polygon
            and not (id is :hole(later) and later.polygon == polygon and later.hole >= hole))
      }

      invariant every source: Int {
        @uses_among(ids, source)
          == @polygons[..polygon].sum(done => done.uses_of(source))
            + (if @polygons[polygon].shell.source == source { 1 } else { 0 })
            + @polygons[polygon].holes[..hole].count(done => done.source == source)
      }

      ids.push(:hole(HoleId { polygon, hole }))
    }
  }

  ids
}

internal fn Shape.ring(self, id: RingId) -> read Ring {
  match id {
    :shell(polygon) => @polygons[polygon].shell
    :hole(HoleId { polygon, hole }) => @polygons[polygon].holes[hole]
  }
}

// Returns the ring directly around another: a hole's shell, or an island's hole.
internal fn Shape.ring_around(self, id: RingId) -> RingId? {
  match id {
    :shell(polygon) => :hole(try @polygons[polygon].island_in)
    :hole(hole) => :shell(hole.polygon)
  }
}
