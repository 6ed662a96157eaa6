import ./edge { edges_of }

fn describe(junction: Junction) -> Text {
  leftward = junction.leftward.map(edge => edge.index)
  "{leftward} {junction.at} {junction.rightward.map(edge => edge.index)}"
}

test "a bow tie is swept from left to right" {
  bow_tie = [Point(0, 0), Point(3, 3), Point(3, 0), Point(0, 3)]
  expect Sweep(edges_of(0, bow_tie)).map(describe) == [
    "[] (0, 0) [0, 3]",
    "[3] (0, 3) [2]",
    "[0, 2] (3/2, 3/2) [2, 0]",
    "[2] (3, 0) [1]",
    "[1, 0] (3, 3) []",
  ]
}

fn expect_every_junction(points: [Point]) {
  edges = edges_of(0, points)
  var expected = edges.map(edge => ExactPoint.of(edge.from))
  for a in edges { expected.append(edges.filter_map(b => crossing_point(a, b))) }
  expected.sort_with(is_before)
  expected.dedup()
  expect Sweep(edges).map(junction => junction.at) == expected
}

type Small = i32 where 0 <= it <= 5
type Scribble = List<Point> where it.size <= 16

test "the sweep stops at every junction of a crowded scribble" (points: List<(Small, Small)>) {
  expect_every_junction(points.map(((x, y)) => Point(x, y)))
}

test "the sweep stops at every junction of a scribble of any size" (points: Scribble) {
  expect_every_junction(points)
}

test "the size of the sweep's blocks changes no junction" (points: List<(Small, Small)>) {
  edges = edges_of(0, points.map(((x, y)) => Point(x, y)))
  expect Sweep { ..Sweep(edges), active: CursorList(each(2, 3)) }.list() == Sweep(edges).list()
}
