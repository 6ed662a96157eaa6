# polygons

This Stet package turns loose outlines into checked polygons with holes. You give it *rings*, which are closed lists of corners, in any order and direction. It returns polygons that report their area, their centroid and where a point lies, or else it says what's wrong and where. It can also repair outlines that are doubled up, and scale a shape to other units. Coordinates are any `i32`, and every decision is made in exact arithmetic.

It's proved that each ring's area and locations are right, and that two edges that are said to cross really do. Which input is accepted, how rings are nested, and most of repairing are only tested. The last two sections have the details.

## Assembling rings
Add the package to your project with `stet add DIR local/polygons`, where DIR is this folder. Put this in src/main.stet, and run it with `stet run src/main.stet`. The comments show what it prints.

```stet
import local/polygons { Point }

fn main() {
  pond: List<Point> = [Point(1, 1), Point(4, 1), Point(4, 1), Point(1, 4)]
  field: List<Point> = [Point(0, 0), Point(0, 6), Point(6, 6), Point(6, 0)]

  shape = polygons.assemble([pond, field], max_faults: 100) catch invalid {
    for fault in invalid.faults { Console.print("{fault}") }
    return
  }

  polygon = shape.polygons[0]
  Console.print("{polygon.holes[0].corners}")  // [(1, 1), (1, 4), (4, 1)]
  Console.print("{polygon.twice_area()}")  // 63
  Console.print("{polygon.centroid()}")  // (22/7, 22/7)
  Console.print("{polygon.locate(Point(2, 3)).name}")  // border
}
```

`assemble` drops repeated corners, and works out which rings are shells, holes and islands. With y pointing up, shells run counterclockwise and holes clockwise. demo/main.stet is a longer example, which you can run here with `stet run demo/main.stet`.

| Type | What it offers |
|-|-|
| `Shape` | It has `polygons`, and for all of them together `twice_area()`, `area()`, `centroid()` and `locate(point)`. |
| `Polygon` | It has a `shell`, `holes`, `island_in` (the hole that it's in, if any), and the same four methods. |
| `Ring` | It has `corners`, a `source` (its position in your input), `twice_area` and `locate(point)`. |
| `Location` | It's `inside`, `border` or `outside`. |
| `Point` | Make one with `Point(x, y)`, or with `Point.of(x, y)`, which returns none if an Int is out of range. |
| `ExactPoint` | It holds a centroid or a crossing as fractions, and has `x()`, `y()` and `rounded()`. |

Different rings may touch at single points, but these are faults:

| Fault | What's wrong |
|-|-|
| `crossing` | Two edges pass through each other. |
| `corner_crossing` | An outline passes through itself or another, exactly at a corner. |
| `overlap` | Two edges share a stretch, as in a spike, a flat ring or a shared wall. |
| `self_touch` | A ring touches itself without crossing. |
| `duplicate_ring` | A ring repeats an earlier one, perhaps backward or from another corner. |
| `too_few_corners` | A ring has fewer than three corners. |

Every fault, report entry and failure prints as a sentence, and its `at()` is a place to mark on your drawing. Rings and edges are numbered from 0, as they are in your lists.

A scribble of n corners can cross itself about n² times, so pass `max_faults` for input that you don't trust. It has to be at least 1, or the call panics. `invalid.has_more` says whether the list was cut short.

## Repairing
`repair` takes the same arguments, and removes spikes, keyhole cuts, repeated rings and shared walls. It returns a shape, and a report of the rings that it dropped and the stretches of edges that are no longer border.

```stet
import local/polygons { Point }

fn main() {
  west: List<Point> = [Point(0, 0), Point(4, 2), Point(0, 4)]
  east: List<Point> = [Point(0, 4), Point(4, 2), Point(4, 6)]

  repaired = polygons.repair([west, east, west], max_faults: 100) catch invalid {
    for fault in invalid.faults { Console.print("{fault}") }
    return
  }

  Console.print("{repaired.shape.polygons[0].shell.corners}")  // [(0, 0), (4, 2), (4, 6), (0, 4)]
  Console.print("{repaired.report.size}")  // 2
  Console.print("{repaired.report[0]}")  // ring 2 copies ring 0
}
```

A ring *covers* the area that it winds around, in either direction, once or several times. One that covers nothing is dropped, and so is one that covers exactly what an earlier ring does. The shape is the area that an odd number of the kept rings cover, so neighbors merge, and a hole along its shell's side becomes a notch. Each polygon is one connected piece, and no ring touches itself.

`repair` still refuses crossings and corner crossings, and `max_faults` counts only those. If there are none, it refuses only a `tangle`. That's a ring that winds around two parts of its cover in opposite directions or different numbers of times, or two rings that share some area while each covers some that the other doesn't.

These may surprise you:
- A spike through another edge is removed only if it has a corner there both going out and coming back. Otherwise it's refused as a crossing.
- Repairing an outline together with the parcels that fill it leaves nothing, since all of it is covered twice.
- A ring that exactly fills a hole's ring counts as its copy, so the hole stays empty. To fill a hole, leave out both rings.
- Several repaired rings can have the same `source`.

## Scaling
`scale(shape, numerator, denominator)` multiplies a shape by a fraction, and returns a new shape and a report. Both numbers have to be from 1 to 2,147,483,647, or the call panics.

```stet
import local/polygons { Point }

fn main() {
  plate: List<Point> = [Point(0, 0), Point(104, 0), Point(104, 96), Point(0, 96)]
  slot: List<Point> = [Point(15, 25), Point(44, 25), Point(15, 55)]
  scratch: List<Point> = [Point(60, 10), Point(90, 10), Point(90, 13)]
  millimeters = polygons.assemble([plate, slot, scratch], max_faults: 100)

  centimeters = polygons.scale(millimeters, 1, 10) catch reason {
    Console.print("{reason}, so mark {reason.at()}")
    return
  }

  hole = centimeters.shape.polygons[0].holes[0]
  Console.print("{hole.corners}")  // [(2, 2), (2, 6), (4, 2)]
  Console.print("{hole.source}")  // 1
  for loss in centimeters.report {
    Console.print("{loss}")  // ring 2 was left out, at (60, 10)
  }
}
```

Each coordinate is multiplied exactly and rounded, with a half going to the even side. Neighboring corners that land together become one. *Tips*, where a ring now turns straight back, are trimmed until there are none, and a ring that's left with fewer than three corners is left out. The report lists each ring that was `trimmed` or `left_out`.

Unless the fraction is a whole number, rounding can spoil a shape wherever outlines come within about one new unit of each other. A scaling that fails gives the first of these reasons that applies. Each gives a `corner` of the original drawing, and the `source` of a ring that has it.

| Reason | What would go wrong |
|-|-|
| `out_of_range` | A corner wouldn't fit in an `i32`, even if it would have been trimmed. |
| `collision` | The ring would cross or overlap the `other` ring. If that's none, it would cross, overlap or touch itself. |
| `misplaced` | The ring would end up directly inside a different ring, or none. |

These may surprise you:
- A ring that's left out can be long, as a narrow slot is, so read the report.
- Trimming only removes tips, so a neck or a gap that closes is a collision. Even a sharp corner can round to a tiny loop behind a neck.
- Enlarging by a fraction, such as 3/2, can fail where rings touch.
- In a repaired shape, a collision's two rings can have the same source.
- Scaling can leave a repaired polygon cut in two, by a hole that comes to touch its shell twice. A second repair splits it.

NOTES.md has the finer rules, such as the order of the results.

## Speed
`assemble` takes about (n + k) log n steps, for n corners and k crossings. A million corners take about half a second. `repair` takes several times as long, and `scale` up to about twice as long.

`locate` uses indexes, and a million points take under half a second among 250,000 polygons. But in deep nests or spirals, and in crowds of long slanted slivers, a point can cost as much as a look at every edge. That's a few milliseconds for a million edges.

## What's proved
These hold for every call that returns an answer or a failure.

**In every shape, whether assembled, repaired or scaled:**
- A ring starts at its least corner, by x and then y, and never has the same corner twice in a row. No shell runs clockwise, and no hole counterclockwise. `island_in` names a hole of an earlier polygon.
- A ring's `twice_area` is exactly what the shoelace formula gives, without its sign. A polygon's is its shell's less its holes', and a shape's is the sum of its polygons'.
- A ring's `locate` says `border` on its edges, and follows the even-odd rule elsewhere. A point is inside a polygon exactly when it's inside the shell and outside every hole, and outside a shape exactly when it's outside every polygon. The indexes change no answer.

**When `assemble` accepts your rings:**
- Each comes back exactly once, with its position as its `source` and all its edges that have any length, and no other ring does. The shape only says `border` on one of your edges, and `inside` within one of your rings.
- Reversing a ring, starting it at another corner or repeating a corner changes neither its area nor where a point lies in it. The same goes for the whole shape, and for reordering its rings, provided that they're still accepted as the same shells and holes in the same order.

**When `assemble` or `repair` refuses them:**
- Each fault names your own rings or edges, by your numbers. A `crossing`'s edges really cross at its point, and an `overlap`'s stretch is exactly what its edges share. A `duplicate_ring` has the same edges as an earlier ring, and a `too_few_corners` has the outline of at most two corners. Those two kinds come first, in input order.
- There are at most `max_faults` faults, and `has_more` is only true if there are that many.
- `assemble` never lists a tangle. `repair` lists only crossings and corner crossings, or else one tangle.

**When you `scale` a shape:**
- Each new ring has the `source` of an original ring, and each of its corners is one of that ring's, multiplied and rounded as above. A whole number k multiplies a corner that stays in range exactly, and 1/k brings it back.
- For each source, the rings that are kept and those reported as left out add up to the original's.
- It fails with `out_of_range` exactly when a rounded corner wouldn't fit, and gives the least such corner. Every failure holds a corner of the original, and the source of a ring that has it.

## What's only tested
Everything else is only tested, mostly by comparing the package with slow, plain models on random rings. That includes:
- Rings that cross are always refused, and sound ones never are. The list of faults is complete and in order, and the strands of a `corner_crossing` cross while those of a `self_touch` don't.
- Each ring becomes the right shell, hole or island, in the right order, however it was drawn. A whole shape's area and locations depend on that.
- A repaired shape matches your rings, its sources and its report are right, and a tangle is real.
- Scaling keeps the right rings and corners, and the rest of its report is right. A `collision` or a `misplaced` ring is real. A whole number k multiplies the area by k², and 1/k brings the whole shape back.
- Centroids, floats, printed sentences and the places that `at()` returns are right.
- Calls end, don't panic, and stay quick on large inputs.

A few rules are also checked on every call, and would panic if a bug broke them. For example, a repaired shape has to pass `assemble`, and the point of a `corner_crossing`, a `self_touch` or a `tangle` has to be on what it names.

To run the proofs and the tests, use `stet prove` and `stet test --scripts`.
