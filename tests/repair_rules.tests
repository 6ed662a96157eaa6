// Repair's rules in README.md and NOTES.md, tried on random scenes.
import polygons { CopiedRing, Discard, EmptyCover, Invalid, Point, Polygon, Repaired, Shape }
import random { Rng }
import ./cover_model { Piece, Survey, covers, cut, is_on_ring, pieces_of, segments_of }
import ./doubled_scenes { crossings_of, grow_scene }
import ./drawing { rings_of }
import ./model
import ./refusals { repair_refusal }
import ./scenes { Grid, fan_scene, faulty_scenes, redrawn }
import ./shape_checks { expect_right_nesting, expect_rings_in_order }

fn expect_right_refusal(scene: [List<Point>]) {
  crossings = crossings_of(scene)
  if not crossings.is_empty() {
    expect repair_refusal(scene) == Invalid { faults: crossings, has_more: false }
    for limit in [1, 2, crossings.size] {
      expect repair_refusal(scene, limit)
        == Invalid { faults: crossings.first_items(limit), has_more: limit < crossings.size }
    }

    return
  }

  survey = Survey.of(scene)
  expect (repair_refusal(scene) is not none) == survey.has_tangle()
  invalid = repair_refusal(scene) else return
  [:tangle(tangle)] = invalid.faults else panic("one tangle is listed")
  expect is_on_ring(tangle.at, scene[tangle.first]) and not invalid.has_more
  if tangle.second is some(second) {
    expect tangle.first < second and survey.are_tangled(tangle.first, second)
    expect is_on_ring(tangle.at, scene[second])
    for ring in 0..scene.size { expect not survey.is_self_tangled(ring) }
  } else {
    expect survey.is_self_tangled(tangle.first)
  }
}

test "repair refuses assembling's crossings, or else a real tangle, and nothing else" (seed: Int) {
  var rng = random.new(seed)
  for scene in grow_scene(edit rng).refused + faulty_scenes(seed) {
    other = redrawn(edit rng, scene)
    expect_right_refusal(other)
    expect (repair_refusal(other) is none) == (repair_refusal(scene) is none)
  }
}

fn expect_right_discards(scene: [List<Point>], survey: Survey, report: [Discard]) {
  var dropped = List<Discard>()
  for ring, points in scene {
    original = survey.original_of(ring)
    if survey.covers_nothing(ring) {
      dropped.push(:covers_nothing(EmptyCover { ring, at: points.first() }))
    } else if original != ring {
      dropped.push(:copied_ring(CopiedRing { ring, original, at: points[0] }))
    }
  }

  expect report.first_items(dropped.size) == dropped

  kept = survey.kept()
  var stretches = List<Piece>()
  for discard in report[dropped.size..] {
    :stretch(polygons.Stretch { edge, from, to }) = discard else panic("dropped rings come first")
    points = scene[edge.ring]
    expect kept.has(edge.ring) and from < to
    expect edge.from == points[edge.index] and edge.to == points[(edge.index + 1) % points.size]
    expect is_on_ring(from, [edge.from, edge.to]) and is_on_ring(to, [edge.from, edge.to])
    stretches.push((from, to))
  }

  drawn = Set.of(kept.flat_map(ring => pieces_of(scene[ring], survey.corners)))
  border = Set.of(survey.border().map(((a, b)) => (min(a, b), max(a, b))))
  expect stretches.is_sorted()
  expect stretches.flat_map(((a, b)) => cut(a, b, survey.corners)).sorted()
    == drawn.difference(border).keys().sorted()
}

// A polygon is cut apart if some of its rings form a loop, each touching the next at a new point.
fn is_connected(polygon: Polygon) -> Bool {
  rings = ([polygon.shell] + polygon.holes).map(ring => ring.corners)
  var groups = List.filled_by(rings.size, i => Int(i))
  for corner in Set.of(rings.flatten()) {
    var touching = List<Int>()
    for i, ring in rings {
      if not is_on_ring(corner, ring) { continue }
      if touching.has(groups[i]) { return false }
      touching.push(groups[i])
    }

    groups = groups.map(group => if touching.has(group) { touching[0] } else { group })
  }

  true
}

fn expect_right_rings(scene: [List<Point>], survey: Survey, shape: Shape) {
  kept = survey.kept()
  boundaries = List.filled_by(scene.size, ring => survey.boundary_of(ring))
  var border = List<(Point, Point)>()
  for ring in rings_of(shape) {
    expect model.is_simple(ring.corners) and ring.corners.all(corner => survey.corners.has(corner))

    pieces = Set.of(pieces_of(ring.corners, survey.corners))
    expect ring.source == kept.first_where(source => boundaries[source].has_any(pieces))
    for (from, to) in segments_of(ring.corners) {
      border.append(cut(from, to, survey.corners)
        .map(((a, b)) => if from < to { (a, b) } else { (b, a) }))
    }
  }

  expect border.sorted() == survey.border().sorted()
  expect shape.polygons.all(is_connected)
  expect_rings_in_order(shape)
}

fn expect_right_inside(scene: [List<Point>], survey: Survey, shape: Shape, points: [Point]) {
  (kept, border) = (survey.kept(), survey.border())
  expect shape.twice_area() == border.sum(((a, b)) => i128(a.x) * b.y - i128(a.y) * b.x)
  for point in points {
    location = shape.locate(point)
    expect (location is :border) == border.any(((a, b)) => is_on_ring(point, [a, b]))
    if location is not :border {
      expect (location is :inside) == (kept.count(ring => covers(scene[ring], point)) % 2 == 1)
    }
  }
}

test "the repaired rings, their inside and the report are the model's" (seed: Int) {
  var rng = random.new(seed)
  growth = grow_scene(edit rng)
  scene = redrawn(edit rng, growth.accepted)
  survey = Survey.of(scene)
  Repaired { shape, report } = polygons.repair(scene)
  expect_right_rings(scene, survey, shape)
  expect_right_inside(scene, survey, shape, growth.grid.probes(edit rng, scene))
  expect_right_discards(scene, survey, report)
}

// All that a shape says, but for its sources.
fn without_sources(shape: Shape) -> Text {
  nesting = shape.polygons.map(
    polygon => (
      polygon.holes.size,
      polygon.island_in?.polygon else -1,
      polygon.island_in?.hole else -1,
    )
  )
  "{rings_of(shape).map(ring => ring.corners)} {nesting} {shape.twice_area()}"
}

test "repaired rings are sound, and need no more repair" (seed: Int) {
  var rng = random.new(seed)
  shape = polygons.repair(grow_scene(edit rng).accepted).shape
  rings = rings_of(shape).map(ring => ring.corners)
  expect without_sources(polygons.assemble(rings)) == without_sources(shape)
  expect_right_nesting(rings, polygons.assemble(rings))

  again = polygons.repair(rings)
  expect without_sources(again.shape) == without_sources(shape) and again.report == []
}

test "the way that rings were drawn changes no corner of their repair" (seed: Int) {
  var rng = random.new(seed)
  scene = grow_scene(edit rng).accepted
  expect without_sources(polygons.repair(redrawn(edit rng, scene)).shape)
    == without_sources(polygons.repair(scene).shape)
}

// Each parcel has a spike that runs back and forth along their baseline, past any of the others.
test "parcels that lie apart have their own sources, wherever their spikes go" (seed: Int) {
  var rng = random.new(seed)
  count = 2 + rng.below(4)
  parcels: List<List<Point>> = List.filled_by(count, i => {
    (left, far) = (i32(4 * i), i32(rng.below(4 * count)))
    [Point(left, 0), Point(far, 0), Point(left + 2, 0), Point(left, 2)]
  })

  scene = redrawn(edit rng, parcels)
  shape = polygons.repair(scene).shape
  expect shape.polygons.size == count
  for polygon in shape.polygons {
    expect polygon.shell.corners.any(
      corner => corner.y == 2 and scene[polygon.shell.source].has(corner)
    )
  }
}

test "sound rings come back as assembling gives them, unless a polygon is cut apart" (seed: Int) {
  var rng = random.new(seed)
  for scene in [Grid.random(edit rng).sound_scene(edit rng), fan_scene(edit rng)] {
    assembled = polygons.assemble(scene)
    Repaired { shape, report } = polygons.repair(scene)
    expect report == [] and shape.twice_area() == assembled.twice_area()
    expect_right_rings(scene, Survey.of(scene), shape)
    if assembled.polygons.all(is_connected) {
      expect without_sources(shape) == without_sources(assembled)
      expect rings_of(shape).map(ring => ring.source)
        == rings_of(assembled).map(ring => ring.source)
    }
  }
}

// Without this, a change to the scenes could leave the tests above with little to find.
test "doubled scenes often have each thing that repair deals with" {
  var rng = random.new(1)
  growths = List.filled_by(200, _ => grow_scene(edit rng))
  faults = growths.flat_map(
    growth => growth.refused.filter_map(scene => repair_refusal(scene)?.faults.first())
  )
  expect faults.count(fault => fault is :tangle(tangle) and tangle.second is none) >= 50
  expect faults.count(fault => fault is :tangle(tangle) and tangle.second is not none) >= 50

  repairs = growths.map(growth => polygons.repair(growth.accepted))
  report = repairs.flat_map(repaired => repaired.report)
  expect report.count(discard => discard is :covers_nothing(_)) >= 50
  expect report.count(discard => discard is :copied_ring(_)) >= 50
  expect report.count(discard => discard is :stretch(_)) >= 50
  expect repairs.count(repaired => repaired.shape.polygons.size > 1) >= 20
  expect repairs.count(repaired => repaired.shape.polygons.any(polygon => polygon.holes.size > 0))
    >= 10
}
