import random
import /tests/drawing { drawn }
import /tests/model
import /tests/scale_model { tips_of, without_corner }

fn trimmed(text: Str) -> Text {
  corners = trim(drawn(text)[0]).corners
  corners.map(corner => "{corner.first}-{corner.last}").join(" ")
}

test trimmed {
  // Neighbors merge, even where the ring closes.
  "0,0 0,0 4,0 4,0 4,0 0,4 0,0"     => "6-1 2-4 5-5"
  // A spike comes back to where it left, or only part of the way.
  "0,0 4,0 9,9 4,0 0,4"             => "0-0 1-3 4-4"
  "0,0 9,0 4,0 0,4"                 => "0-0 2-2 3-3"
  // The ring starts at the far end of a bent finger, and then halfway along it.
  "9,9 9,0 4,0 0,4 0,0 4,0 9,0"     => "5-2 3-3 4-4"
  "9,0 9,9 9,0 4,0 0,4 0,0 4,0 6,0" => "6-3 4-4 5-5"
}

// Adds what's left after each order of trimming.
fn add_outcomes(corners: [Point], edit seen: Set<List<Point>>, edit outcomes: List<List<Point>>) {
  if not seen.add(corners) { return }

  tips = tips_of(corners)
  if tips.is_empty() { outcomes.push(corners) }
  for tip in tips {
    add_outcomes(without_corner(corners, tip), edit seen, edit outcomes)
  }
}

test "a ring is left as some order of trimming leaves it" (seed: Int) {
  var rng = random.new(seed)
  for count in 0..12 {
    (width, height) = (2 + rng.below(3), 1 + rng.below(3))
    points = List.filled_by(count, _ => Point(i32(rng.below(width)), i32(rng.below(height))))
    var seen = Set<List<Point>>(), outcomes = List<List<Point>>()
    add_outcomes(model.corners_of(points), edit seen, edit outcomes)

    Trimmed { corners, tip } = trim(points)
    if corners.size < 3 {
      expect outcomes.all(outcome => outcome.size < 3)
      continue
    }

    expect outcomes.any(outcome => model.is_same_ring(outcome, corners.map(corner => corner.at)))
    expect corners.all(corner => points[corner.first] == corner.at == points[corner.last])
    expect (tip is none) == (seen.size == 1)
    if tip is some(position) {
      expect seen.any(ring => tips_of(ring).any(i => ring[i] == points[position]))
    }
  }
}
