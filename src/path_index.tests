import random
import /tests/model
import ./ring { normalized }

// The ring wanders in short steps, and may cross itself, so that its parts' boxes lie all around
// most points.
test "a long ring locates each point near it as the model does" (seed: Int) {
  var rng = random.new(seed), points: List<Point> = [Point(0, 0), Point(1, 0)]
  for _ in 0..rng.below(150) {
    last = points[points.size - 1]
    points.push(Point(last.x + i32(rng.between(-2, 2)), last.y + i32(rng.between(-2, 2))))
  }

  ring = normalized(0, points, :shell)
  for corner in points {
    point = Point(corner.x + i32(rng.between(-3, 3)), corner.y + i32(rng.between(-3, 3)))
    expect ring.locate(point) == model.locate([points], point)
  }
}
