// What a repair threw away, and where.
import ./edge { Edge }
import ./exact_point { ExactPoint }
import ./point { Point }

pub type Discard = covers_nothing(EmptyCover) | copied_ring(CopiedRing) | stretch(Stretch)

// A ring that winds around no area. `at` is its first point, if it has any.
pub data EmptyCover { ring: Size, at: Point? }

// A ring that covers exactly what an earlier one does, which was kept. `at` is its first point.
pub data CopiedRing { ring: Size, original: Size, at: Point }

// A part of a kept ring's edge that isn't border, since it has the same on both sides.
pub data Stretch { edge: Edge, from: Point, to: Point }
  where from < to and edge.has(from) and edge.has(to)

pub Discard is Shown {
  fn text(self) -> Text {
    match self {
      :covers_nothing(empty) => "ring {empty.ring} covers nothing"
      :copied_ring(twin) => "ring {twin.ring} copies ring {twin.original}"
      :stretch(Stretch { edge, from, to }) =>
        "the stretch from {from} to {to} was removed from {edge}"
    }
  }
}

// Returns a place to mark on a drawing. Only a ring with no points has none.
pub fn Discard.at(self) -> ExactPoint? {
  match self {
    :covers_nothing(empty) => ExactPoint.of(try empty.at)
    :copied_ring(twin) => ExactPoint.of(twin.at)
    :stretch(stretch) => ExactPoint.of(stretch.from)
  }
}
