# polygons

A Stet package of checked polygons with holes, on integer coordinates. Give it rings in any order and direction. It drops repeated corners, works out which rings are shells, holes and islands, and returns polygons that report their area, their centroid and where a point lies. If the rings are unsound, it says what's wrong and where. Every decision is made in exact arithmetic, for any `i32` coordinates.

## Using it
Add the package to your project with `stet add DIR local/polygons`, where DIR is this folder.

```stet
import local/polygons { Point }

fn main() {
  pond: List<Point> = [Point(1, 1), Point(4, 1), Point(4, 1), Point(1, 4)]
  field: List<Point> = [Point(0, 0), Point(0, 6), Point(6, 6), Point(6, 0)]

  shape = polygons.assemble([pond, field], max_faults: 100) catch invalid {
    for fault in invalid.faults { Console.print("{fault}") }
    return
  }

  polygon = shape.polygons[0]
  Console.print("{polygon.holes[0].corners}")  // [(1, 1), (1, 4), (4, 1)]
  Console.print("{polygon.twice_area()}")  // 63
  Console.print("{polygon.centroid()}")  // (22/7, 22/7)
  Console.print("{polygon.locate(Point(2, 3)).name}")  // border
}
```

demo/main.stet is a longer example. Build it with `stet build demo/main.stet -o tmp/demo`, and run tmp/demo.

| Type | What it offers |
|-|-|
| `Shape` | `polygons`, and for all of them together `twice_area()`, `area()`, `centroid()` and `locate(point)` |
| `Polygon` | `shell`, `holes`, `island_in` (the hole that it's in, if any), and the same four methods |
| `Ring` | `corners`, `source` (its position in your input), `twice_area` and `locate(point)` |
| `Location` | `inside`, `border` or `outside` |
| `Point` | `Point(x, y)`, or `Point.of(x, y)`, which returns none for an Int that's out of range |
| `ExactPoint` | A centroid or a crossing, as fractions. It has `x()` and `y()` as floats, and `rounded()` |

With y pointing up, shells run counterclockwise and holes clockwise. Different rings may touch at single points.

## Faults
A fault prints as a sentence, and its `at()` is a place to mark on a drawing. It numbers rings and edges from 0, as they are in your lists.

    ring 0 edge 0 (0, 0)-(5, 3) crosses ring 0 edge 2 (5, 0)-(0, 3) at (5/2, 3/2)

| Fault | What's wrong |
|-|-|
| `crossing` | Two edges pass through each other. |
| `corner_crossing` | An outline passes through itself or another, exactly at a corner. |
| `overlap` | Two edges share a stretch, as in a spike, a flat ring or a shared wall. |
| `self_touch` | A ring touches itself without crossing. |
| `duplicate_ring` | A ring repeats an earlier one, perhaps backward or from another corner. |
| `too_few_corners` | A ring has fewer than three corners. |

## Speed
`assemble` takes about (n + k) log n steps, for n corners and k pairs of edges that cross, however many touch or overlap. A million corners took about half a second, and a million crossings under two seconds, in about 200 MB. A scribble can cross itself about n² times, so pass `max_faults`, which has to be at least 1, for input that you don't trust. `invalid.has_more` then says whether the list was cut short.

`locate` has no index. It looks at each ring's bounding box, and at every edge of the rings whose boxes hold the point, which took about 6 ms for a million edges.

## What's proved
These hold for every call that returns or fails. They don't say which input is accepted, or that a call ends without a panic.

**When rings are accepted**
- Each of your rings comes back exactly once, as a shell or a hole, and no other ring does. It has the same edges as the list at its `source`, apart from those of no length.
- A ring's `twice_area` is exactly what the shoelace formula gives for that list, and its `locate` follows the even-odd rule for it. Reversing the list, starting it at another corner or repeating a corner changes neither.
- A ring starts at its least corner, and never has the same corner twice in a row. No shell runs clockwise, and no hole counterclockwise.
- A polygon's `twice_area()` is its shell's less its holes', and a shape's is the sum of its polygons'.
- A point is inside a polygon exactly when it's inside the shell and outside every hole, and outside a shape exactly when it's outside every polygon. A shape only says `border` on one of your edges, and `inside` within one of your rings.
- Reordering a whole set of rings, or redrawing them in those three ways, changes neither its area nor any point's location, **provided that both are accepted and give the same shells and holes in the same order.** That they always do is only tested.
- `island_in` names a hole that exists, in an earlier polygon. That it's the right one is only tested.
- Every one of your edges went through the check for faults at its left end, and none was found there. That the check finds all that's wrong is only tested.

**When they're refused**
- A fault that names edges names two different ones of yours, with your ring and edge numbers, in input order. Those of a `self_touch` are in the same ring.
- The edges of a `crossing` aren't parallel, and its point is strictly between the ends of both.
- The edges of an `overlap` both contain its stretch, which has some length and ends where they part.
- A `duplicate_ring` has the same edges as the earlier ring that it names. A `too_few_corners` ring has the same edges as the fewer than three corners that it lists. These two kinds come first, in input order.
- There are at most `max_faults` faults, and `has_more` is only true if there are that many.

## What's only tested or checked
These are compared with a slow model, on random rings from crowded little grids and from the whole range of coordinates, and on deep stacks of edges. Tall scenes, with over 256 edges on the sweep line, are compared too, for their nesting, order, locations and faults.
- Unsound rings are always refused, and sound ones never are.
- Each ring becomes the right shell, hole or island. So it's only tested that a whole shape's area and locations are right, and that redrawing its rings never changes them.
- Polygons and holes are in order, and each polygon's centroid is right, as is a shape's. An `ExactPoint` is in lowest terms, and `area()`, `x()`, `y()` and `rounded()` are close to the exact values.
- Each crossing, corner crossing, self-touch, overlapping edge, short ring and repeated ring is listed as NOTES.md says, whatever else is wrong. None is listed twice, and those between edges go from left to right.
- The strands of a `corner_crossing` do cross, and those of a `self_touch` don't.
- `max_faults` keeps the first faults, and `has_more` is true exactly when there are others.

test/large.stet runs six inputs of about 200,000 corners or crossings, whose answers are known or can be checked one by one. test/speed.stet compares times, to check that neither large coordinates nor crowds of touching or overlapping edges make each corner and fault much slower.

That a `corner_crossing` or a `self_touch` is on both of its edges is checked whenever one is made, and so is that a refusal has a fault. Overflow is checked at run time too, and would take billions of corners.
