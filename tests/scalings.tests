// Scalings whose answers are known.
import polygons { HoleId, Point, RingCorner, Shape, Unscalable }
import ./drawing { box, drawn, layout_of }

fn scaled(text: Str, numerator: Int, denominator: Int) -> Shape {
  polygons.scale(polygons.assemble(drawn(text)), numerator, denominator)
}

fn refusal(text: Str, numerator: Int, denominator: Int) -> Unscalable {
  _ = scaled(text, numerator, denominator) catch Unscalable(reason) { return reason }
  panic("the shape was scaled")
}

test "millimeters become centimeters" {
  shape = scaled("{box(0, 0, 104, 96)} | {box(15, 25, 44, 55)}", 1, 10)
  expect layout_of(shape) == ["0: {box(0, 0, 10, 10)} | 1: 2,2 2,6 4,6 4,2"]
  expect shape.twice_area() == 184
  expect drawn("3,4 2,4 7,7")[0].map(point => shape.locate(point)) == [:outside, :border, :inside]
}

test "halves go to the even side" {
  half = scaled(box(-7, -5, 5, 7), 1, 2)
  expect layout_of(half) == ["0: {box(-4, -2, 2, 4)}"]
  expect half.centroid()?.to_point() == Point(-1, 1)
  expect layout_of(scaled(box(-7, -5, 5, 7), 3, 2)) == ["0: {box(-10, -8, 8, 10)}"]
  expect layout_of(scaled(box(-7, -5, 5, 7), 6, 4)) == ["0: {box(-10, -8, 8, 10)}"]
}

test "corners that land together merge, and one in a straight side stays" {
  shape = scaled("0,50 4,0 50,0 100,0 102,3 100,50", 1, 10)
  expect layout_of(shape) == ["0: 0,0 5,0 10,0 10,5 0,5"] and shape.twice_area() == 100
}

test "scaled polygons are in the order of their new corners" {
  nest = "{box(0, 100, 60, 160)} | {box(10, 110, 50, 150)} | {box(20, 120, 40, 140)}"
  shape = scaled("{nest} | {box(3, 0, 20, 20)}", 1, 10)
  expect layout_of(shape) == [
    "3: {box(0, 0, 2, 2)}",
    "0: {box(0, 10, 6, 16)} | 1: 1,11 1,15 5,15 5,11",
    "2: {box(2, 12, 4, 14)}",
  ]
  expect shape.polygons.map(polygon => polygon.island_in)
    == [none, none, HoleId { polygon: 1, hole: 0 }]
  expect shape.twice_area() == 56
}

test "specks are left out" {
  rings = "{box(0, 0, 100, 100)} | {box(41, 41, 43, 43)} | {box(200, 0, 260, 3)}"
  expect layout_of(scaled(rings, 1, 10)) == ["0: {box(0, 0, 10, 10)}"]

  empty = scaled(rings, 1, 1000)
  expect empty.polygons.is_empty() and empty.centroid() is none
  expect polygons.scale(empty, 7, 1).polygons.is_empty()
}

test "a repaired shape keeps its sources" {
  twin = box(20, 0, 30, 10)
  repaired = polygons.repair(drawn(" | {twin} | {twin} | {box(0, 0, 10, 10)}")).shape
  tripled = polygons.scale(repaired, 3, 1)
  expect layout_of(tripled) == ["3: {box(0, 0, 30, 30)}", "1: {box(60, 0, 90, 30)}"]
  expect tripled.twice_area() == 3600
  expect layout_of(polygons.scale(tripled, 1, 3)) == layout_of(repaired)
}

test "scaling reaches the ends of the range, and no further" {
  expect layout_of(scaled(box(-1_073_741_824, 0, 1_073_741_823, 1), 2, 1))
    == ["0: {box(-2_147_483_648, 0, 2_147_483_646, 2)}"]

  reason = refusal(box(0, 0, 1_073_741_824, 1), 2, 1)
  expect reason == :out_of_range(RingCorner { source: 0, corner: Point(1_073_741_824, 0) })
  expect reason.text() == "the corner (1073741824, 0) of ring 0 would be out of range"
  expect reason.at().to_point() == Point(1_073_741_824, 0)
}

test "just under a half rounds down" {
  shape = scaled(box(0, 0, 1_073_741_824, 2_147_483_647), 2_147_483_646, 2_147_483_647)
  expect layout_of(shape) == ["0: {box(0, 0, 1_073_741_823, 2_147_483_646)}"]
}

test "a gap that closes is a collision" {
  reason = refusal("{box(0, 0, 50, 50)} | {box(53, 20, 90, 40)}", 1, 10)
  expect reason.text() == "rounding would make ring 1 run into ring 0 near (53, 20)"
  expect reason.at().to_point() == Point(53, 20)
}

test "a hole that jumps out of its shell is misplaced" {
  reason = refusal("0,6 1000,106 0,106 | 10,14 20,14 120,24", 1, 10)
  expect reason.text() == "rounding would change which ring surrounds ring 1 at (10, 14)"
  expect reason.at().to_point() == Point(10, 14)
}
