fn square(low: i32, high: i32) -> List<Point> {
  [Point(low, low), Point(high, low), Point(high, high), Point(low, high)]
}

test "each ring has an id, and leads to the one around it" {
  rings = [square(4, 6), square(2, 8), square(0, 10)]
  var shape = Shape()
  land = shape.add_shell(2, rings, none)
  lake = shape.add_hole(1, rings, land)
  island = shape.add_shell(0, rings, lake)

  ids = shape.ring_ids()
  expect ids == [:shell(land), :hole(lake), :shell(island)]
  expect ids.map(id => shape.ring(id).source) == [2, 1, 0]
  expect ids.map(id => shape.ring_around(id)) == [none, ids[0], ids[1]]
}
