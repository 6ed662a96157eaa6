// Adds rings to a shape one at a time, as the sweep reaches them.
part of shape

internal fn Shape.new() -> Shape { Shape { polygons: [] } }

// Returns the new polygon's position.
internal fn Shape.add_shell(
  edit self,
  source: Size,
  rings: [List<Point>],
  island_in: HoleId?,
) -> Size {
  claim @gained(source, rings, old self)

  @shell_index = none
  @polygons.push(Polygon { shell: normalized(source, rings[source], :shell), holes: [], island_in })
  @polygons.size - 1
}

internal fn Shape.add_hole(edit self, source: Size, rings: [List<Point>], polygon: Size) -> HoleId {
  claim @gained(source, rings, old self)
  claim @has_hole(result)

  hole = @polygons[polygon].holes.size
  @polygons[polygon].hole_index = none
  @polygons[polygon].holes.push(normalized(source, rings[source], :hole))
  HoleId { polygon, hole }
}

// Makes locating quick, until another ring is added.
internal fn Shape.build_indexes(edit self) {
  for edit polygon in @polygons {
    polygon.hole_index = index_of(polygon.holes.size, hole => polygon.holes[hole].bounds())
  }

  @shell_index = index_of(@polygons.size, polygon => @polygons[polygon].shell.bounds())
}

// Says whether the shape has one more of the caller's rings than it had before.
spec fn Shape.gained(self, source: Int, rings: [List<Point>], before: Shape) -> Bool {
  (not before.is_part_of(rings) or @is_part_of(rings)) and every other: Int {
    @uses_of(other) == before.uses_of(other) + if other == source { 1 } else { 0 }
  }
}
