import polygons { HoleId, Location, Point, Shape }
import ./drawing { box, drawn, shape_of }

// An island, the land around its lake, a separate field, and the lake.
const lake = "4,4 6,4 6,6 4,6 | 0,10 10,10 10,0 0,0 0,10 | 20,0 23,0 20,3 | 2,2 8,2 8,2 8,8 2,8"

// Lists each shell's position in the input, followed by those of its holes.
fn nesting_of(text: Str) -> Text {
  shape_of(text).polygons
    .map(polygon => "{polygon.shell.source}{polygon.holes.map(hole => hole.source)}")
    .join(" ")
}

test "loose rings become shells, holes and islands" {
  expect nesting_of(lake) == "1[3] 0[] 2[]"

  shape = shape_of(lake)
  expect shape.polygons[0].shell.corners == drawn("0,0 10,0 10,10 0,10")[0]
  expect shape.polygons[0].holes[0].corners == drawn("2,2 2,8 8,8 8,2")[0]
  expect shape.polygons.map(polygon => polygon.island_in)
    == [none, HoleId { polygon: 0, hole: 0 }, none]
  expect shape.polygons.map(polygon => polygon.area()) == [64.0, 4.0, 4.5]
  expect shape.twice_area() == 145 and shape.area() == 72.5
}

test "rings that touch are nested properly" {
  // Every corner of the hole is on the shell.
  expect nesting_of("2,0 4,2 2,4 0,2 | 0,0 4,0 4,4 0,4") == "1[0]"

  // Every corner of the triangle is on the other ring, but it sits outside, in a notch.
  expect nesting_of("0,0 6,0 6,6 5,6 5,1 1,1 1,6 0,6 | 1,4 3,1 5,4") == "0[] 1[]"

  // All four begin at the same corner.
  expect nesting_of("0,0 3,2 2,3 | 0,0 20,0 0,20 | 0,0 9,-1 9,-5 | 0,0 9,1 1,9") == "2[] 1[3] 0[]"
}

fn locate_by_lake(x: i32, y: i32) -> Location { shape_of(lake).locate(Point(x, y)) }

test locate_by_lake {
  1, 1  => :inside
  5, 5  => :inside
  21, 1 => :inside
  0, 5  => :border
  2, 5  => :border
  4, 4  => :border
  3, 3  => :outside
  15, 0 => :outside
}

// Counts the points from (0, 0) to (16, 16) that are inside, on the border and outside.
fn counts_on_board(shape: Shape) -> List<Int> {
  locations = List.filled_by(17 * 17, i => shape.locate(Point(i32(i / 17), i32(i % 17))))
  Location.all.map(wanted => locations.count(location => location == wanted))
}

test "a chessboard's squares are located as polygons, and as holes" {
  var squares = List<Text>()
  for i in 0..8 {
    for j in i % 2..8 by 2 { squares.push(box(2 * i, 2 * j, 2 * i + 2, 2 * j + 2)) }
  }

  expect counts_on_board(shape_of(squares.join(" | "))) == [32, 207, 50]

  framed = shape_of("{squares.join(" | ")} | {box(-1, -1, 17, 17)}")
  expect framed.polygons.map(polygon => polygon.holes.size) == [32]
  expect counts_on_board(framed) == [50, 207, 32]
}

test "no rings make an empty shape" {
  shape = polygons.assemble([])
  expect shape.polygons.is_empty() and shape.twice_area() == 0
  expect shape.locate(Point(0, 0)) == :outside and shape.centroid() is none
}

fn centroid_of(text: Str) -> Text? { shape_of(text).centroid()?.text() }

test centroid_of {
  "0,0 0,1 1,0"                           => "(1/3, 1/3)"
  "0,0 -4,0 -4,-2 0,-2"                   => "(-2, -1)"
  "0,0 4,0 4,4 0,4 | 1,1 2,1 2,3 1,3"     => "(29/14, 2)"
  "0,0 2,0 2,2 0,2 | 10,0 12,0 12,2 10,2" => "(6, 1)"
}

test "a polygon's centroid leaves out the other polygons" {
  centroids = shape_of(lake).polygons.map(polygon => polygon.centroid().text())
  expect centroids == ["(5, 5)", "(5, 5)", "(21, 1)"]
}

test "the smallest hole in the largest square is measured exactly" {
  (low, high) = (i32.min_value(), i32.max_value())
  shape = shape_of("{low},{low} {low},{high} {high},{high} {high},{low} | 0,0 1,0 0,1")
  expect shape.twice_area() == 36_893_488_130_239_234_049
  expect shape.centroid()?.x_numerator == -55_340_232_195_358_851_076
  expect shape.centroid()?.denominator == 110_680_464_390_717_702_147
}
