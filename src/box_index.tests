import random { Rng }

// Small boxes with a few large ones, on a grid that's tiny or covers the whole range.
fn some_boxes(edit rng: Rng) -> List<Bounds> {
  step = [1, 100_000_000][rng.below(2)]
  count = rng.below(200)
  List.filled_by(count, _ => {
    reach = if rng.chance(0.05) { 10 } else { 1 }
    (x, y) = (rng.between(-11, 11), rng.between(-11, 11))
    Bounds.around(List.filled_by(2, _ => {
      Point(
        i32(step * (x + rng.between(-reach, reach))),
        i32(step * (y + rng.between(-reach, reach))),
      )
    }))
  })
}

fn Candidates.list(self) -> List<Size> { List.filled_by(@count(), step => @at(step)) }

test "the candidates are just the boxes that hold a point, unless many do" (seed: Int) {
  var rng = random.new(seed)
  boxes = some_boxes(edit rng)
  index = index_of(boxes.size, i => boxes[i])
  positions: List<Size> = List.filled_by(boxes.size, i => i)
  for point in boxes.flat_map(box => [box.low, box.middle(), box.high]) {
    holding = positions.filter(i => boxes[i].has(point))
    is_narrowed = boxes.size > max_leaf_size and holding.size <= 16 + boxes.size / 32
    expect candidates(index, boxes.size, point).list()
      == if is_narrowed { holding } else { positions }
  }
}

test "boxes with one middle are indexed too" {
  boxes = List.filled_by(100, i => Bounds.around([Point(i32(-i), i32(-i)), Point(i32(i), i32(i))]))
  index = index_of(boxes.size, i => boxes[i])
  expect candidates(index, boxes.size, Point(98, 0)) == :listed([98, 99])
  expect candidates(index, boxes.size, Point(0, 0)) == :all(100)
}
