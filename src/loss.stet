// What scaling left out or trimmed, and where. Every corner here is as it was before scaling.
import ./exact_point { ExactPoint }
import ./ring_corner { RingCorner }

pub type Loss =
  | left_out(RingCorner)  // The first corner of a ring that isn't in the scaled shape.
  | trimmed(RingCorner)   // A corner that landed on a removed tip, of a ring that was kept.

pub Loss is Shown {
  fn text(self) -> Text {
    match self {
      :left_out(RingCorner { source, corner }) => "ring {source} was left out, at {corner}"
      :trimmed(RingCorner { source, corner }) => "ring {source} was trimmed, at {corner}"
    }
  }
}

// Returns a place to mark on the original drawing.
pub fn Loss.at(self) -> ExactPoint {
  match self {
    :left_out(found) | :trimmed(found) => ExactPoint.of(found.corner)
  }
}

pub spec fn times_left_out(report: [Loss], source: Int) -> Int {
  report.count(loss => loss is :left_out(found) and found.source == source)
}
