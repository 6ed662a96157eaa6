// Repairs of outlines whose answers are known.
import polygons { HoleId, Invalid, Point, Repaired }
import ./drawing { box, drawn, layout_of }
import ./refusals { repair_refusal }

fn repaired(text: Str) -> Repaired { polygons.repair(drawn(text)) }

fn Repaired.lines(self) -> List<Text> { @report.map(discard => discard.text()) }

fn refused(text: Str, max_faults: Int? = none) -> Invalid {
  repair_refusal(drawn(text), max_faults) else panic("the rings were accepted")
}

fn Invalid.lines(self) -> List<Text> { @faults.map(fault => fault.text()) }

test "a spike and a scrap are removed" {
  result = repaired("0,0 10,0 15,0 10,0 10,10 0,10 | 20,20 21,21")
  expect layout_of(result.shape) == ["0: {box(0, 0, 10, 10)}"]
  expect result.shape.twice_area() == 200 and result.shape.locate(Point(12, 0)) == :outside
  expect result.lines() == [
    "ring 1 covers nothing",
    "the stretch from (10, 0) to (15, 0) was removed from ring 0 edge 1 (10, 0)-(15, 0)",
  ]
}

test "a keyhole becomes a hole, unless it winds the same way as its shell" {
  result = repaired("0,0 10,0 10,10 0,10 0,5 3,5 3,7 7,7 7,3 3,3 3,5 0,5")
  expect layout_of(result.shape) == ["0: {box(0, 0, 10, 10)} 0,5 | 0: 3,3 3,5 3,7 7,7 7,3"]
  expect result.shape.twice_area() == 168
  expect result.shape.locate(Point(1, 5)) == :inside
  expect result.shape.locate(Point(5, 5)) == :outside
  expect result.lines()
    == ["the stretch from (0, 5) to (3, 5) was removed from ring 0 edge 4 (0, 5)-(3, 5)"]

  expect refused("0,0 10,0 10,10 0,10 0,5 3,5 3,3 7,3 7,7 3,7 3,5 0,5").lines()
    == ["ring 0 is tangled with itself at (3, 3)"]
}

test "a ring that's traced twice, and then copied, comes back once" {
  result = repaired("{box(0, 0, 4, 4)} {box(0, 0, 4, 4)} | 0,4 4,4 4,0 2,0 0,0")
  expect layout_of(result.shape) == ["0: 0,0 2,0 4,0 4,4 0,4"]
  expect result.shape.twice_area() == 32 and result.shape.locate(Point(2, 2)) == :inside
  expect result.lines() == ["ring 1 copies ring 0"]
}

test "a neighbor merges, and a hole along the side becomes a notch" {
  result = repaired("{box(0, 0, 4, 4)} | {box(4, 1, 6, 3)} | {box(0, 1, 1, 2)}")
  expect layout_of(result.shape) == ["0: 0,0 4,0 4,1 6,1 6,3 4,3 4,4 0,4 0,2 1,2 1,1 0,1"]
  expect result.shape.twice_area() == 38
  expect result.shape.locate(Point(4, 2)) == :inside
  expect result.shape.locate(Point(1, 1)) == :border
  expect result.lines() == [
    "the stretch from (0, 1) to (0, 2) was removed from ring 0 edge 3 (0, 4)-(0, 0)",
    "the stretch from (4, 1) to (4, 3) was removed from ring 0 edge 1 (4, 0)-(4, 4)",
  ]
}

test "a shell that touches itself gets a hole" {
  result = repaired("0,0 5,0 3,4 7,4 5,0 10,0 10,10 0,10")
  expect layout_of(result.shape) == ["0: 0,0 5,0 10,0 10,10 0,10 | 0: 3,4 7,4 5,0"]
  expect result.shape.twice_area() == 184 and result.report == []
}

test "a hole that cuts its polygon in two leaves two polygons" {
  rings = "{box(0, 0, 4, 4)} | 0,2 2,1 4,2 2,3"
  result = repaired(rings)
  expect layout_of(result.shape) == ["0: 0,0 4,0 4,2 2,1 0,2", "0: 0,2 2,3 4,2 4,4 0,4"]
  expect result.shape.polygons.map(polygon => polygon.twice_area()) == [12, 12]
  expect result.report == []
  expect polygons.assemble(drawn(rings)).polygons.map(polygon => polygon.holes.size) == [1]
}

test "boxes that overlap along their sides are tangled" {
  invalid = refused("{box(0, 0, 4, 4)} | {box(2, 0, 6, 4)}", each(none, 1))
  expect invalid.lines() == ["ring 0 is tangled with ring 1 at (4, 0)"] and not invalid.has_more
  expect invalid.faults[0].at()?.to_point() == Point(4, 0)
}

test "crossings are refused without the overlaps, which don't count toward the limit" {
  rings = "{box(0, 0, 4, 4)} | {box(4, 0, 8, 4)} | {box(7, 1, 9, 3)}"
  crossings: List<Text> = [
    "ring 1 edge 1 (8, 0)-(8, 4) crosses ring 2 edge 0 (7, 1)-(9, 1) at (8, 1)",
    "ring 1 edge 1 (8, 0)-(8, 4) crosses ring 2 edge 2 (9, 3)-(7, 3) at (8, 3)",
  ]

  whole = refused(rings, each(none, 2))
  expect whole.lines() == crossings and not whole.has_more
  expect refused(rings, 1).lines() == crossings[..1] and refused(rings, 1).has_more
}

test "a ring that fills a hole's ring is its copy, but one that fills a keyhole merges" {
  filled = repaired("{box(0, 0, 9, 9)} | {box(3, 3, 6, 6)} | {box(3, 3, 6, 6)}")
  expect layout_of(filled.shape) == ["0: {box(0, 0, 9, 9)} | 1: 3,3 3,6 6,6 6,3"]
  expect filled.lines() == ["ring 2 copies ring 1"]

  merged = repaired("{box(0, 0, 9, 9)} 0,0 3,3 3,6 6,6 6,3 3,3 | {box(3, 3, 6, 6)}")
  expect layout_of(merged.shape) == ["0: {box(0, 0, 9, 9)}"]
}

test "an island is found in a hole that no one ring drew" {
  frame = "{box(0, 0, 9, 2)} | {box(0, 7, 9, 9)} | {box(0, 2, 2, 7)} | {box(7, 2, 9, 7)}"
  shape = repaired("{box(4, 4, 5, 5)} | {frame}").shape
  expect shape.polygons.map(polygon => (polygon.shell.source, polygon.island_in))
    == [(1, none), (0, HoleId { polygon: 0, hole: 0 })]
}

test "a spike along another ring's border stays there, but isn't its source" {
  result = repaired("0,0 2,0 6,0 2,0 0,2 | {box(4, 0, 8, 4)}")
  expect layout_of(result.shape) == ["0: 0,0 2,0 0,2", "1: 4,0 6,0 8,0 8,4 4,4"]
  expect result.lines()
    == ["the stretch from (2, 0) to (4, 0) was removed from ring 0 edge 1 (2, 0)-(6, 0)"]
}

test "a parcel keeps its source when a neighbor's spike reaches it" {
  result = repaired("0,0 21,0 10,0 10,10 0,10 | {box(20, 0, 30, 10)}")
  expect result.lines()
    == ["the stretch from (10, 0) to (20, 0) was removed from ring 0 edge 0 (0, 0)-(21, 0)"]
  expect layout_of(result.shape) == ["0: {box(0, 0, 10, 10)}", "1: 20,0 21,0 30,0 30,10 20,10"]
}

test "a hole keeps its source when it lies along another ring's cut" {
  keyhole = "0,0 10,0 10,10 0,10 0,5 3,5 3,7 7,7 7,3 3,3 3,5 0,5"
  expect layout_of(repaired("{keyhole} | {box(1, 5, 2, 6)}").shape)
    == ["0: {box(0, 0, 10, 10)} 0,5 | 1: 1,5 1,6 2,6 2,5 | 0: 3,3 3,5 3,7 7,7 7,3"]
}

test "a scrap that passes through an outline is only refused if assembling lists a crossing" {
  expect repaired("{box(0, 0, 4, 4)} | {each("2,2 6,2", "2,2 4,2 6,2 4,2")}").lines()
    == ["ring 1 covers nothing"]

  expect refused("{box(0, 0, 4, 4)} | 2,2 6,2 7,2").faults.all(fault => fault is :crossing(_))
}

test "only an empty ring's entry has no place" {
  result = repaired("| 1,1 | 0,0 6,0 4,0 0,4 | 4,0 0,4 0,0")
  expect result.report.map(discard => discard.at()?.text() else "none")
    == ["none", "(1, 1)", "(4, 0)", "(4, 0)"]
}

test "no rings make an empty shape and an empty report" {
  result = polygons.repair([])
  expect result.shape.polygons.is_empty() and result.report == []
}

test "a spike through an edge needs a corner there both going out and coming back" {
  neighbor = box(20, 0, 30, 10)
  result = repaired("0,0 10,0 10,5 20,5 25,5 20,5 10,5 10,10 0,10 | {neighbor}")
  expect layout_of(result.shape) == ["0: 0,0 10,0 10,5 10,10 0,10", "1: {neighbor}"]
  expect result.lines() == [
    "the stretch from (10, 5) to (20, 5) was removed from ring 0 edge 2 (10, 5)-(20, 5)",
    "the stretch from (20, 5) to (25, 5) was removed from ring 0 edge 3 (20, 5)-(25, 5)",
  ]

  expect refused("0,0 10,0 10,5 20,5 25,5 10,5 10,10 0,10 | {neighbor}").lines()
    == ["ring 0 edge 4 (25, 5)-(10, 5) crosses ring 1 edge 3 (20, 10)-(20, 0) at (20, 5)"]
}

test "an outline and the parcels that fill it leave nothing" {
  result = repaired("{box(0, 0, 100, 100)} | {box(0, 0, 50, 100)} | {box(50, 0, 100, 100)}")
  expect result.shape.polygons.is_empty()
  expect result.lines() == [
    "the stretch from (0, 0) to (0, 100) was removed from ring 0 edge 3 (0, 100)-(0, 0)",
    "the stretch from (0, 0) to (100, 0) was removed from ring 0 edge 0 (0, 0)-(100, 0)",
    "the stretch from (0, 100) to (100, 100) was removed from ring 0 edge 2 (100, 100)-(0, 100)",
    "the stretch from (50, 0) to (50, 100) was removed from ring 1 edge 1 (50, 0)-(50, 100)",
    "the stretch from (100, 0) to (100, 100) was removed from ring 0 edge 1 (100, 0)-(100, 100)",
  ]
}

test "a notch that's given first is its shell's source" {
  result = repaired("{box(4, 0, 6, 2)} | {box(0, 0, 10, 10)}")
  expect layout_of(result.shape) == ["0: 0,0 4,0 4,2 6,2 6,0 10,0 10,10 0,10"]
  expect result.shape.twice_area() == 192
  expect result.lines()
    == ["the stretch from (4, 0) to (6, 0) was removed from ring 0 edge 0 (4, 0)-(6, 0)"]
}
