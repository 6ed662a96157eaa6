import random { Rng }

// Small boxes with a few large ones, on a grid that's tiny or covers the whole range.
fn some_boxes(edit rng: Rng) -> List<Bounds> {
  step = [1, 100_000_000][rng.below(2)]
  count = rng.below(200)
  List.filled_by(count, _ => {
    reach = if rng.chance(0.05) { 10 } else { 1 }
    (x, y) = (rng.between(-11, 11), rng.between(-11, 11))
    Bounds.around(List.filled_by(2, _ => {
      Point(
        i32(step * (x + rng.between(-reach, reach))),
        i32(step * (y + rng.between(-reach, reach))),
      )
    }))
  })
}

test "the first box that holds a point and has an answer decides" (seed: Int) {
  var rng = random.new(seed)
  boxes = some_boxes(edit rng)
  answers = boxes.map(_ => Location.all[rng.below(3)])
  index = index_of(boxes.size, i => boxes[i])
  for point in boxes.flat_map(box => [box.low, box.middle(), box.high]) {
    said: List<Location> =
      List.filled_by(boxes.size, i => if boxes[i].has(point) { answers[i] } else { :outside })
    expect first_location(index, boxes.size, point, i => said[i])
      == (said.first_where(location => location is not :outside) else :outside)
  }
}

test "boxes with one middle are all asked about" {
  boxes = List.filled_by(100, i => Bounds.around([Point(i32(-i), i32(-i)), Point(i32(i), i32(i))]))
  index = index_of(boxes.size, i => boxes[i])
  point = Point(each(0, 50, 99), 0)
  expect first_location(index, boxes.size, point, i => if i == 99 { :border } else { :outside })
    == :border
}
