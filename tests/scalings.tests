// Scalings whose answers are known.
import polygons { Collision, HoleId, Point, RingCorner, Scaled, Shape, Unscalable }
import sim
import tasks
import ./drawing { box, drawn, layout_of, shape_of }
import ./refusals { scaling_refusal }

fn scaled(text: Str, numerator: Int, denominator: Int) -> Shape {
  polygons.scale(shape_of(text), numerator, denominator).shape
}

fn report_of(text: Str, numerator: Int, denominator: Int) -> List<Text> {
  report = polygons.scale(shape_of(text), numerator, denominator).report
  report.map(loss => loss.text())
}

fn why_unscalable(text: Str, numerator: Int, denominator: Int) -> Unscalable {
  scaling_refusal(shape_of(text), numerator, denominator) else panic("the shape was scaled")
}

fn collision_in_tenths(text: Str) -> Text {
  :collision(Collision { source, corner, other }) =
    why_unscalable(text, 1, 10) else return "no collision"
  if other is some(second) { "{source} and {second} at {corner}" } else { "{source} at {corner}" }
}

const sharp_triangle = "0,0 10,0 1000,0 1000,400 10,4"
const thin_finger = "0,0 100,0 100,50 150,50 200,50 200,53 170,53 100,53 100,100 0,100"

// Rounding, and the rings that come of it.

test "millimeters become centimeters" {
  shape = scaled("{box(0, 0, 104, 96)} | {box(15, 25, 44, 55)}", 1, 10)
  expect layout_of(shape) == ["0: {box(0, 0, 10, 10)} | 1: 2,2 2,6 4,6 4,2"]
  expect shape.twice_area() == 184
  expect drawn("3,4 2,4 7,7")[0].map(point => shape.locate(point)) == [:outside, :border, :inside]
}

test "halves go to the even side" {
  half = scaled(box(-7, -5, 5, 7), 1, 2)
  expect layout_of(half) == ["0: {box(-4, -2, 2, 4)}"]
  expect half.centroid()?.to_point() == Point(-1, 1)
  expect layout_of(scaled(box(-7, -5, 5, 7), 3, 2)) == ["0: {box(-10, -8, 8, 10)}"]
  expect layout_of(scaled(box(-7, -5, 5, 7), 6, 4)) == ["0: {box(-10, -8, 8, 10)}"]
}

test "just under a half rounds down" {
  shape = scaled(box(0, 0, 1_073_741_824, 2_147_483_647), 2_147_483_646, 2_147_483_647)
  expect layout_of(shape) == ["0: {box(0, 0, 1_073_741_823, 2_147_483_646)}"]
}

test "corners that land together merge, and one in a straight side stays" {
  shape = scaled("0,50 4,0 50,0 100,0 102,3 100,50", 1, 10)
  expect layout_of(shape) == ["0: 0,0 5,0 10,0 10,5 0,5"] and shape.twice_area() == 100
}

test "scaled polygons are in the order of their new corners" {
  nest = "{box(0, 100, 60, 160)} | {box(10, 110, 50, 150)} | {box(20, 120, 40, 140)}"
  shape = scaled("{nest} | {box(3, 0, 20, 20)}", 1, 10)
  expect layout_of(shape) == [
    "3: {box(0, 0, 2, 2)}",
    "0: {box(0, 10, 6, 16)} | 1: 1,11 1,15 5,15 5,11",
    "2: {box(2, 12, 4, 14)}",
  ]
  expect shape.polygons.map(polygon => polygon.island_in)
    == [none, none, HoleId { polygon: 1, hole: 0 }]
  expect shape.twice_area() == 56
}

test "a thin ring that rounding turns over is directed again" {
  expect layout_of(scaled("0,0 1000,100 440,45", 1, 10)) == ["0: 0,0 44,4 100,10"]
  expect layout_of(scaled("{box(-50, -50, 1050, 150)} | 0,0 1000,100 440,45", 1, 10))
    == ["0: {box(-5, -5, 105, 15)} | 1: 0,0 100,10 44,4"]
}

test "rings may come to touch at a point" {
  shape =
    scaled("{box(0, 0, 100, 100)} | 3,50 50,30 97,50 50,70 | {box(102, 102, 120, 120)}", 1, 10)
  expect layout_of(shape)
    == ["0: {box(0, 0, 10, 10)} | 1: 0,5 5,7 10,5 5,3", "2: {box(10, 10, 12, 12)}"]
}

// The range of coordinates, and of the fraction.

test "scaling reaches the ends of the range, and no further" {
  expect layout_of(scaled(box(-1_073_741_824, 0, 1_073_741_823, 1), 2, 1))
    == ["0: {box(-2_147_483_648, 0, 2_147_483_646, 2)}"]

  reason = why_unscalable(box(0, 0, 1_073_741_824, 1), 2, 1)
  expect reason == :out_of_range(RingCorner { source: 0, corner: Point(1_073_741_824, 0) })
  expect reason.text() == "the corner (1073741824, 0) of ring 0 would be out of range"
  expect reason.at().to_point() == Point(1_073_741_824, 0)
}

test "the corner that's out of range is the least of all the rings'" {
  far: i32 = 2_000_000_000
  rings = "0,0 {far},0 0,9 | 5,20 9,20 7,{far} | 6,-20 9,-20 7,{-far}"
  expect why_unscalable(rings, 2, 1)
    == :out_of_range(RingCorner { source: 2, corner: Point(7, -far) })
}

test "enlarging can trim a corner, but it has to be in range first" {
  expect layout_of(scaled("0,0 4,-10 3,1 200,100", 3, 2)) == ["0: 0,0 6,-15 4,2"]
  expect report_of("0,0 4,-10 3,1 200,100", 3, 2) == ["ring 0 was trimmed, at (200, 100)"]
  expect why_unscalable("0,0 4,-10 3,1 2000000000,1000000000", 3, 2)
    == :out_of_range(RingCorner { source: 0, corner: Point(2_000_000_000, 1_000_000_000) })
}

test "a numerator or a denominator that's out of range panics" {
  sim.allow_panics(1)
  bad = each(0, -1, 2_147_483_648)
  (numerator, denominator) = each((bad, 1), (1, bad), (bad, bad))
  empty = polygons.assemble([])
  expect tasks.isolated(
    () => polygons.scale(empty, numerator, denominator).shape.twice_area()
  ) fails tasks.StopReport { .. }
}

// Tips that are trimmed.

test "a sharp corner is trimmed" {
  shape = scaled(sharp_triangle, 1, 10)
  expect layout_of(shape) == ["0: 1,0 100,0 100,40"]
  expect shape.twice_area() == 3960 and shape.locate(Point(0, 0)) == :outside
  expect layout_of(scaled(sharp_triangle, 2, 1)) == ["0: 0,0 20,0 2000,0 2000,800 20,8"]
}

test "a thin finger is trimmed" {
  shape = scaled(thin_finger, 1, 10)
  expect layout_of(shape) == ["0: 0,0 10,0 10,5 10,10 0,10"]
  expect shape.twice_area() == 200 and shape.locate(Point(15, 5)) == :outside
}

test "a finger that's trimmed doesn't run into its neighbor" {
  expect layout_of(scaled("{thin_finger} | {box(130, 54, 180, 90)}", 1, 10))
    == ["0: 0,0 10,0 10,5 10,10 0,10", "1: {box(13, 5, 18, 9)}"]
}

test "a trimmed ring is reported once, and merging alone isn't" {
  expect report_of(sharp_triangle, 1, 10) == ["ring 0 was trimmed, at (0, 0)"]
  expect report_of(sharp_triangle, 2, 1) == []
  expect report_of(thin_finger, 1, 10) == ["ring 0 was trimmed, at (200, 50)"]
  expect report_of("0,50 4,0 50,0 100,0 102,3 100,50", 1, 10) == []
}

// Rings that are left out.

const specks = "200,0 230,0 260,0 260,3 200,3 | 0,0 100,0 100,100 0,100 | 41,41 43,41 43,43 41,43"
  + " | 300,0 340,40 320,23"

test "specks are left out" {
  rings = "{box(0, 0, 100, 100)} | {box(41, 41, 43, 43)} | {box(200, 0, 260, 3)}"
  expect layout_of(scaled(rings, 1, 10)) == ["0: {box(0, 0, 10, 10)}"]

  empty = scaled(rings, 1, 1000)
  expect empty.polygons.is_empty() and empty.centroid() is none
  expect polygons.scale(empty, 7, 1).shape.polygons.is_empty()
}

test "a speck is left out, however many corners it has" {
  expect layout_of(scaled(specks, 1, 10)) == ["1: {box(0, 0, 10, 10)}"]

  // One goes flat, one goes back and forth between two points, and one is bent.
  sliver = each("0,0 100,0 50,3", "0,0 100,0 3,2 100,4 0,4", "0,0 100,0 100,3 3,3 3,100 0,100")
  expect scaled(sliver, 1, 10).polygons.is_empty()
}

test "specks are reported in the original shape's order" {
  expect report_of(specks, 1, 10) == [
    "ring 2 was left out, at (41, 41)",
    "ring 0 was left out, at (200, 0)",
    "ring 3 was left out, at (300, 0)",
  ]
}

test "a slot that closes is reported" {
  plate = box(0, 0, 100_000, 100)
  narrow = "{plate} | {box(10, 35, 99_990, 45)}"
  expect layout_of(scaled(narrow, 1, 10)) == ["0: {box(0, 0, 10_000, 10)}"]
  expect report_of(narrow, 1, 10) == ["ring 1 was left out, at (10, 35)"]

  wide = "{plate} | {box(10, 35, 99_990, 55)}"
  expect layout_of(scaled(wide, 1, 10)) == ["0: {box(0, 0, 10_000, 10)} | 1: 1,4 1,6 9999,6 9999,4"]
  expect report_of(wide, 1, 10) == []
}

test "a hole is trimmed, and its island is left out" {
  rings = "{box(501, 101, 503, 103)} | {sharp_triangle} | {box(-100, -100, 1100, 500)}"
  shape = scaled(rings, 1, 10)
  expect layout_of(shape) == ["2: {box(-10, -10, 110, 50)} | 1: 1,0 100,40 100,0"]
  expect shape.twice_area() == 10_440
  expect shape.locate(Point(0, 0)) == :inside and shape.locate(Point(50, 10)) == :outside
  expect report_of(rings, 1, 10)
    == ["ring 1 was trimmed, at (0, 0)", "ring 0 was left out, at (501, 101)"]
}

// Collisions.

test "a gap that closes is a collision" {
  reason = why_unscalable("{box(0, 0, 50, 50)} | {box(53, 20, 90, 40)}", 1, 10)
  expect reason.text() == "rounding would make ring 1 run into ring 0 near (53, 20)"
  expect reason.at().to_point() == Point(53, 20)
}

test collision_in_tenths {
  // A notch reaches the far side.
  "0,0 100,0 100,50 51,3 0,50"                                        => "0 at (51, 3)"
  // A hole becomes a copy of its shell.
  "0,0 100,0 100,100 0,100 | 2,2 98,2 98,98 2,98"                     => "1 and 0 at (2, 2)"
  // A corner that touched an edge is pushed through it. The speck doesn't shift the numbers.
  "-9,-9 -8,-9 -9,-8 | 0,0 1000,100 0,100 | 460,46 400,-900 500,-900" => "2 and 1 at (460, 46)"
  // The edges cross far from any corner, and the one that was pushed through is named.
  "0,4 10000,14 0,900 | 3000,6 9000,4 9000,-10"                       => "1 and 0 at (3000, 6)"
}

test "a neck has no tip, so it's still a collision" {
  neck = "0,0 100,0 100,50 200,50 200,0 300,0 300,100 200,100 200,53 100,53 100,100 0,100"
  expect collision_in_tenths(neck) == "0 at (100, 50)"
}

test "a collision's corner is traced back past the tips that were trimmed" {
  expect collision_in_tenths("-90,0 -40,0 100,0 100,50 51,3 0,50 0,3 -40,3") == "0 at (51, 3)"
  expect collision_in_tenths("{thin_finger} | {box(20, 103, 80, 150)}") == "1 and 0 at (20, 103)"
}

test "rings that touch can collide when they're enlarged by a fraction" {
  rings = "0,0 6,2 0,2 | 3,1 2,-4 4,-4"
  expect why_unscalable(rings, 3, 2).text()
    == "rounding would make ring 1 run into ring 0 near (3, 1)"

  doubled = scaled(rings, 2, 1)
  expect doubled.polygons.size == 2 and doubled.twice_area() == 88
  expect report_of(rings, 2, 1) == []
}

// Misplaced rings.

test "a hole that jumps out of its shell is misplaced" {
  reason = why_unscalable("0,6 1000,106 0,106 | 10,14 20,14 120,24", 1, 10)
  expect reason.text() == "rounding would change which ring surrounds ring 1 at (10, 14)"
  expect reason.at().to_point() == Point(10, 14)
}

test "a shell that jumps into another is misplaced" {
  expect why_unscalable("0,4 1000,104 0,104 | 80,6 90,6 190,16", 1, 10)
    == :misplaced(RingCorner { source: 1, corner: Point(80, 6) })
}

// Each of these is around the next. In tenths, the first two have two corners, and the last three.
const outer_strip = "-4,-4 4,-4 104,96 104,104 96,104 -4,4"
const inner_strip = "-3,-3 3,-3 103,97 103,103 97,103 -3,3"
const splinter = "22,22 56,54 82,82"

test "a ring can't outlast the ring around it" {
  misplaced: Unscalable = :misplaced(RingCorner { source: 0, corner: Point(22, 22) })
  expect layout_of(scaled(splinter, 1, 10)) == ["0: 2,2 6,5 8,8"]

  // A hole would become a shell, and an island a hole, a plain shell or another hole's island.
  (land, lake) = (box(-90, -90, 190, 190), box(-50, -50, 150, 150))
  expect why_unscalable("{splinter} | {inner_strip}", 1, 10) == misplaced
  expect why_unscalable("{splinter} | {inner_strip} | {land}", 1, 10) == misplaced
  expect why_unscalable("{splinter} | {inner_strip} | {outer_strip}", 1, 10) == misplaced
  expect why_unscalable("{splinter} | {inner_strip} | {outer_strip} | {lake} | {land}", 1, 10)
    == misplaced
}

// Repaired shapes, whose rings can share a source.

test "a repaired shape keeps its sources" {
  twin = box(20, 0, 30, 10)
  repaired = polygons.repair(drawn(" | {twin} | {twin} | {box(0, 0, 10, 10)}")).shape
  tripled = polygons.scale(repaired, 3, 1).shape
  expect layout_of(tripled) == ["3: {box(0, 0, 30, 30)}", "1: {box(60, 0, 90, 30)}"]
  expect tripled.twice_area() == 3600
  expect layout_of(polygons.scale(tripled, 1, 3).shape) == layout_of(repaired)
}

test "repaired rings that share a source stay apart" {
  keyhole = polygons.repair(
    drawn("0,0 100,0 100,100 0,100 0,50 3,50 3,70 70,70 70,30 3,30 3,50 0,50")
  ).shape
  expect layout_of(polygons.scale(keyhole, 1, 3).shape)
    == ["0: 0,0 33,0 33,33 0,33 0,17 | 0: 1,10 1,17 1,23 23,23 23,10"]
  expect polygons.scale(keyhole, 1, 10) fails :collision(Collision {
    source: 0,
    other: some(0),
    ..,
  })
}

test "rings that share a source are reported apart" {
  keyhole = "0,0 100,0 100,100 0,100 0,50 30,50 30,53 70,53 70,50 30,50 0,50"
  Scaled { shape, report } = polygons.scale(polygons.repair(drawn(keyhole)).shape, 1, 10)
  expect layout_of(shape) == ["0: {box(0, 0, 10, 10)} 0,5"]
  expect report == [:left_out(RingCorner { source: 0, corner: Point(30, 50) })]
  expect report[0].at().to_point() == Point(30, 50)
}

test "scaling can cut a repaired polygon in two, and a second repair splits it" {
  whole = polygons.repair(drawn("{box(0, 0, 100, 100)} | 3,50 50,30 97,50 50,70")).shape
  Scaled { shape, report } = polygons.scale(whole, 1, 10)
  expect layout_of(shape) == ["0: {box(0, 0, 10, 10)} | 1: 0,5 5,7 10,5 5,3"] and report == []

  cut = shape.polygons[0]
  halves = polygons.repair([cut.shell.corners, cut.holes[0].corners]).shape
  expect layout_of(halves) == ["0: 0,0 10,0 10,5 5,3 0,5", "0: 0,5 5,7 10,5 10,10 0,10"]
  expect halves.polygons.map(polygon => polygon.twice_area()) == [80, 80]
}
