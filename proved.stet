// Laws that compare two calls. This file is only here for its proofs, and users can't import it.
import ./src/outline
import ./src/point { Point }
import ./src/ring { Role, normalized }

pub fn reversing_changes_nothing(points: [Point], role: Role, point: Point) -> Bool {
  claim result

  proof outline.around_reversed(points, points.reversed(), :shoelace)
  proof outline.around_reversed(points, points.reversed(), :contacts(point))
  proof outline.around_reversed(points, points.reversed(), :ray_cuts(point))
  give_same_answers(points, points.reversed(), role, point)
}

pub fn restarting_changes_nothing(points: [Point], start: Size, role: Role, point: Point) -> Bool {
  require start < points.size
  claim result

  proof outline.around_restarted(points, start, :shoelace)
  proof outline.around_restarted(points, start, :contacts(point))
  proof outline.around_restarted(points, start, :ray_cuts(point))
  give_same_answers(points, points[start..] + points[..start], role, point)
}

fn give_same_answers(points: [Point], redrawn: [Point], role: Role, point: Point) -> Bool {
  (a, b) = (normalized(0, points, role), normalized(0, redrawn, role))
  a.twice_area == b.twice_area and a.locate(point) == b.locate(point)
}
