// What the model says of any shape, whether it was assembled, repaired or scaled.
import polygons { Point, Shape }
import ./drawing { rings_of }
import ./model

pub fn expect_right_nesting(scene: [List<Point>], shape: Shape) {
  rings = rings_of(shape).sorted_by(ring => ring.source)
  expect rings.size == scene.size
  for index, ring in rings {
    expect ring.source == index
    expect ring.corners.sorted() == Set.of(scene[index]).keys().sorted()
    expect model.is_same_ring(ring.corners, scene[index])
  }

  // A ring is directly in another if that's the only one that surrounds it and not the other.
  around = List.filled_by(scene.size, ring => model.rings_around(scene, ring))
  around_inside = List.filled_by(scene.size, ring => (around[ring] + [ring]).sorted())
  for polygon in shape.polygons {
    shell = polygon.shell.source
    for hole in polygon.holes { expect around[hole.source] == around_inside[shell] }
    if polygon.island_in is some(lake) {
      expect around[shell] == around_inside[shape.polygons[lake.polygon].holes[lake.hole].source]
    } else {
      expect around[shell] == []
    }
  }
}

pub fn expect_rings_in_order(shape: Shape) {
  for ring in rings_of(shape) { expect ring.corners.first() == ring.corners.min() }

  shells = shape.polygons.map(polygon => polygon.shell)
  for rings in [shells] + shape.polygons.map(polygon => polygon.holes) {
    for i in 1..rings.size {
      expect model.begins_before(rings[i - 1].corners, rings[i].corners)
    }
  }
}
