// Why a shape can't be scaled, and where. Every corner here is as it was before scaling.
import ./exact_point { ExactPoint }
import ./point { Point }
import ./ring_corner { RingCorner }

pub type Unscalable =
  | out_of_range(RingCorner)  // The least corner that would leave the range of coordinates.
  | collision(Collision)
  | misplaced(RingCorner)  // The first corner of a ring that would no longer be nested as it was.

// A ring that rounding would make cross or overlap the one whose source is `other`. If that's none,
// the ring would cross, overlap or touch itself. `corner` is where it comes too close.
pub data Collision { source: Size, corner: Point, other: Size? }

pub Unscalable is Shown {
  fn text(self) -> Text {
    match self {
      :out_of_range(RingCorner { source, corner }) =>
        "the corner {corner} of ring {source} would be out of range"
      :collision(Collision { source, corner, other: some(other) }) =>
        "rounding would make ring {source} run into ring {other} near {corner}"
      :collision(Collision { source, corner, other: none }) =>
        "rounding would make ring {source} run into itself near {corner}"
      :misplaced(RingCorner { source, corner }) =>
        "rounding would change which ring surrounds ring {source} at {corner}"
    }
  }
}

// Returns a place to mark on the original drawing.
pub fn Unscalable.at(self) -> ExactPoint {
  match self {
    :out_of_range(found) | :misplaced(found) => ExactPoint.of(found.corner)
    :collision(collision) => ExactPoint.of(collision.corner)
  }
}
