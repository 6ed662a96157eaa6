// Checks that regions are either apart or one within another, even where their sides are stacked.
//
// Going up the sweep line, the sides of such regions pair up like brackets, and a region always
// opens directly within the same other one. Stacked sides are ordered as if each region had shrunk
// slightly, and the smaller ones more. Only new neighbors are compared, so a deep stack isn't slow.
import ./cursor_list { CursorList }
import ./point { Point, sort_key, turn }

// Where a region meets what's outside it. A floor has its region above it, and any other side has
// it below. As in the sweep, a vertical side's left end is its bottom, and "above" is to its left.
pub data Side { left: Point, right: Point, is_floor: Bool }

// Two regions that share some area, where each has some that the other lacks. It's the same one
// twice if its own sides don't pair up. `at` is the corner where that came to light.
pub data Clash { first: Size, second: Size, at: Point }

// A side, with the position of its region among those that were given.
data RegionSide { left: Point, right: Point, region: Size, is_floor: Bool }

data End { at: Point, side: RegionSide }

// `outer` is the region that another lies directly within, and `depth` counts all those around it.
data Layer { outer: Size?, depth: Size }

type Layers {
  active: CursorList<RegionSide>,  // The sides that the line cuts, from bottom to top.
  layers: List<Layer?>,            // A region has none until the line reaches it.
}

// Returns how many others each region lies within. Each is given by its sides. The largest has to
// come first, and no two sides may cross.
pub fn depths_of(regions: [List<Side>]) -> List<Size> fails Clash {
  var ends = List<End>()
  for region, sides in regions {
    for Side { left, right, is_floor } in sides {
      side = RegionSide { left, right, region, is_floor }
      ends.extend([End { at: left, side }, End { at: right, side }])
    }
  }

  ends.sort_by_int(end => sort_key(end.at))

  var sweep = Layers { active: CursorList(), layers: List.filled(regions.size, none) }
  for here in ends.chunks_by(end => end.at) { sweep.pass(here[0].at, here) }
  List.filled_by(regions.size, region => sweep.layer_of(region).depth)
}

// Moves the line past a corner, and checks each side there that has a new neighbor below it. The
// sides above the corner needn't be checked, since they're within the same regions as before.
fn Layers.pass(edit self, at: Point, ends: [End]) {
  var unsettled = List<RegionSide>()
  for End { side, .. } in ends {
    if side.right != at { continue }

    @seek(side, at)
    _ = @active.remove_next_if(next => next == side) else panic("sides that don't cross keep order")
    if @next_through(at) is some(above) { unsettled.push(above) }
  }

  for End { side, .. } in ends {
    if side.left != at { continue }

    @seek(side, at)
    @active.insert(side)
    unsettled.push(side)
    if @next_through(at) is some(above) { unsettled.push(above) }
  }

  // A clash only names the right regions if all that's below it is sound.
  unsettled.sort_with((a, b) => is_below(a, b, at))
  for side in unsettled { @settle(side, at) }
}

fn Layers.seek(edit self, side: RegionSide, at: Point) {
  @active.seek(other => is_below(other, side, at))
}

// Returns the side after the cursor, if the point is on it and isn't one of its ends.
fn Layers.next_through(self, at: Point) -> RegionSide? {
  side = try @active.next()
  if side.left < at < side.right and turn(side.left, side.right, at) == 0 { side } else { none }
}

// Compares two sides just before `at` if `side` ends there, and otherwise just after.
fn is_below(other: RegionSide, side: RegionSide, at: Point) -> Bool {
  height = turn(other.left, other.right, at)
  if height != 0 { return height > 0 }

  far_height = turn(other.left, other.right, if side.right == at { side.left } else { side.right })
  if far_height != 0 { far_height > 0 } else { other.place_in_stack() < side.place_in_stack() }
}

// Going up through a stack, regions close from the smallest, and then open from the largest.
fn RegionSide.place_in_stack(self) -> Int {
  if @is_floor { @region } else { -1 - @region }
}

// Checks that a side opens or closes its region where it should.
fn Layers.settle(edit self, side: RegionSide, at: Point) {
  @seek(side, at)
  found = if @active.previous() is some(below) { @region_above(below) } else { none }
  if side.is_floor and @layers[side.region] is none {
    if found is some(smaller) and smaller > side.region {
      fail Clash { first: side.region, second: smaller, at }
    }

    depth = if found is some(outer) { @layer_of(outer).depth + 1 } else { 0 }
    @layers[side.region] = Layer { outer: found, depth }
  }

  expected = if side.is_floor { @layer_of(side.region).outer } else { side.region }
  if found == expected { return }

  // The smaller of the two has only a part of this region, or else sticks out of it.
  smaller = [found, expected].filter_map(region => region).max() else panic("they differ")
  fail Clash { first: side.region, second: smaller, at }
}

fn Layers.region_above(self, side: RegionSide) -> Size? {
  if side.is_floor { side.region } else { @layer_of(side.region).outer }
}

fn Layers.layer_of(self, region: Size) -> Layer {
  @layers[region] else panic("a region gets its layer at its first floor")
}
