// Random rings that often run along each other and themselves, and seldom cross.
import polygons { Fault, Point }
import random { Rng }
import ./cover_model { Survey }
import ./refusals { faults_of }
import ./scenes { Grid, Spacing }

type Cell = (Int, Int)

fn any_cell(edit rng: Rng, size: Int) -> Cell { (rng.below(size + 1), rng.below(size + 1)) }

// Goes along the grid's lines, with a corner at each cell, so that it may pass through others.
fn steps(from: Cell, to: Cell) -> List<Cell> {
  var path: List<Cell> = [from], at = from
  while at != to {
    at = if at.0 != to.0 {
      (at.0 + (to.0 - at.0).sign(), at.1)
    } else {
      (at.0, at.1 + (to.1 - at.1).sign())
    }

    path.push(at)
  }

  path
}

fn segments_between(cells: [Cell]) -> List<(Cell, Cell)> {
  List.filled_by(cells.size, i => (cells[i], cells[(i + 1) % cells.size]))
}

// Returns a box, a diamond, a few points or a walk along the grid, in either direction.
fn figure(edit rng: Rng, size: Int) -> List<Cell> {
  (a, b) = (any_cell(edit rng, size), any_cell(edit rng, size))
  (x, y) = (a.0.clamp(1, size - 1), a.1.clamp(1, size - 1))
  match rng.below(12) {
    0..=3 => [a, (b.0, a.1), b, (a.0, b.1)]
    4 => [(x - 1, y), (x, y - 1), (x + 1, y), (x, y + 1)]
    5 => List.filled_by(1 + rng.below(4), _ => any_cell(edit rng, size))
    6 => [a, (b.0, a.1), b]
    7..=9 => [(x, y), (x + 1, y), (x + 1, y + 1), (x, y + 1)]
    10 => [(0, 0), (size, 0), (size, size), (0, size)]
    else => {
      c = any_cell(edit rng, size)
      steps(a, b) + steps(b, c) + steps(c, a)
    }
  }
}

// Adds a spike, another lap, or a detour around another figure.
fn doubled(edit rng: Rng, size: Int, cells: [Cell]) -> List<Cell> {
  start = rng.below(cells.size)
  ring = cells[start..] + cells[..start]
  if rng.chance(0.2) { return ring + ring }

  detour = if rng.chance(0.4) { [any_cell(edit rng, size)][..] } else { figure(edit rng, size)[..] }
  bridge = if rng.chance(0.7) { steps(ring[0], detour[0]) } else { [ring[0], detour[0]] }
  ring + bridge + detour + bridge.reversed()
}

pub fn crossings_of(scene: [List<Point>]) -> List<Fault> {
  faults_of(scene).filter(fault => fault is :crossing(_) | :corner_crossing(_))
}

pub data Growth { grid: Grid, accepted: List<List<Point>>, refused: List<List<List<Point>>> }

// Adds rings to a scene one at a time, and sets aside each scene that the model would refuse.
pub fn grow_scene(edit rng: Rng) -> Growth {
  spacings: List<Spacing> = [:tiny, :tiny, :stretched, :stretched, :nudged]
  grid = Grid { size: [3, 4, 5, 6, 9][rng.below(5)], spacing: spacings[rng.below(5)] }
  var growth = Growth { grid, accepted: [], refused: [] }, drawings = List<List<Cell>>()
  for _ in 0..rng.below(40) {
    is_variant = not drawings.is_empty() and rng.chance(0.2)
    var cells = if is_variant {
      drawings[rng.below(drawings.size)]
    } else {
      figure(edit rng, grid.size)
    }

    while cells.size < 30 and rng.chance(0.35) { cells = doubled(edit rng, grid.size, cells) }

    if rng.chance(0.2) {
      cells = segments_between(cells).flat_map(((a, b)) => steps(a, b))
    }

    scene = growth.accepted + [cells.map(((x, y)) => grid.point(edit rng, x, y))]
    if crossings_of(scene).is_empty() and not Survey.of(scene).has_tangle() {
      growth.accepted = scene
      drawings.push(cells)
    } else {
      growth.refused.push(scene)
    }
  }

  growth
}
