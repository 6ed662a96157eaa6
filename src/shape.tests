import /tests/drawing { box, drawn }

test "each ring has an id, and leads to the one around it" {
  rings = drawn("{box(4, 4, 6, 6)} | {box(2, 2, 8, 8)} | {box(0, 0, 10, 10)}")
  var shape = Shape()
  land = shape.add_shell(2, rings, none)
  lake = shape.add_hole(1, rings, land)
  island = shape.add_shell(0, rings, lake)

  ids = shape.ring_ids()
  expect ids == [:shell(land), :hole(lake), :shell(island)]
  expect ids.map(id => shape.ring(id).source) == [2, 1, 0]
  expect ids.map(id => shape.ring_around(id)) == [none, ids[0], ids[1]]
}
