# polygons

A Stet package of checked polygons with holes, on integer coordinates. Give it rings in any order and direction. It drops repeated corners, works out which rings are shells, holes and islands, and returns polygons that report their area, their centroid and where a point lies. If the rings are unsound, it says what's wrong and where, and `repair` can mend those that are only doubled up. `scale` converts a shape to other units, and reports what was too thin to keep. Every decision is made in exact arithmetic, for any `i32` coordinates.

## Using it
Add the package to your project with `stet add DIR local/polygons`, where DIR is this folder.

```stet
import local/polygons { Point }

fn main() {
  pond: List<Point> = [Point(1, 1), Point(4, 1), Point(4, 1), Point(1, 4)]
  field: List<Point> = [Point(0, 0), Point(0, 6), Point(6, 6), Point(6, 0)]

  shape = polygons.assemble([pond, field], max_faults: 100) catch invalid {
    for fault in invalid.faults { Console.print("{fault}") }
    return
  }

  polygon = shape.polygons[0]
  Console.print("{polygon.holes[0].corners}")  // [(1, 1), (1, 4), (4, 1)]
  Console.print("{polygon.twice_area()}")  // 63
  Console.print("{polygon.centroid()}")  // (22/7, 22/7)
  Console.print("{polygon.locate(Point(2, 3)).name}")  // border
}
```

demo/main.stet is a longer example. Build it with `stet build demo/main.stet -o tmp/demo`, and run tmp/demo.

| Type | What it offers |
|-|-|
| `Shape` | `polygons`, and for all of them together `twice_area()`, `area()`, `centroid()` and `locate(point)` |
| `Polygon` | `shell`, `holes`, `island_in` (the hole that it's in, if any), and the same four methods |
| `Ring` | `corners`, `source` (its position in your input), `twice_area` and `locate(point)` |
| `Location` | `inside`, `border` or `outside` |
| `Point` | `Point(x, y)`, or `Point.of(x, y)`, which returns none for an Int that's out of range |
| `ExactPoint` | A centroid or a crossing, as fractions. It has `x()` and `y()` as floats, and `rounded()` |

With y pointing up, shells run counterclockwise and holes clockwise. Different rings may touch at single points.

## Repairing
`assemble` refuses spikes, keyhole cuts, repeated rings and shared walls. `repair` takes the same arguments and removes them. It returns the usual `Shape`, and a report of what it threw away.

```stet
import local/polygons { Point }

fn main() {
  west: List<Point> = [Point(0, 0), Point(4, 2), Point(0, 4)]
  east: List<Point> = [Point(0, 4), Point(4, 2), Point(4, 6)]

  repaired = polygons.repair([west, east, west], max_faults: 100) catch invalid {
    for fault in invalid.faults { Console.print("{fault}") }
    return
  }

  Console.print("{repaired.shape.polygons[0].shell.corners}")  // [(0, 0), (4, 2), (4, 6), (0, 4)]
  Console.print("{repaired.report.size}")  // 2
  Console.print("{repaired.report[0]}")  // ring 2 copies ring 0
}
```

A ring *covers* the area that it winds around, in either direction, once or several times. One that covers nothing is dropped, and so is one that covers exactly what an earlier ring does. The shape is the area that an odd number of the kept rings cover, so neighbors merge, and a hole along its shell's side becomes a notch.

**A ring that exactly fills a hole's ring counts as its copy.** It's dropped, and the hole stays empty. To fill a hole, leave out both rings.

Each polygon is one connected piece, and no ring touches itself. Every corner is one of yours, and some may be in the middle of a straight side. A ring's `source` is the first kept ring whose cover has its boundary along some stretch of it, so several may have the same one. Spikes and cuts don't count.

The report is a list of `Discard`s: the dropped rings in input order, and then the stretches from left to right. Like a fault, each prints as a sentence and has an `at()`.

| Discard | What was thrown away |
|-|-|
| `covers_nothing` | A ring that winds around no area. |
| `copied_ring` | A ring that covers the same as `original`, which was kept. |
| `stretch` | The part of a kept ring's `edge` between `from` and `to`, which is no longer border. |

`repair` refuses with the crossings and corner crossings that `assemble` would list, and `max_faults` counts only those. If there are none, it refuses only a `tangle`, and lists just one.

## Scaling
`scale(shape, numerator, denominator)` multiplies an assembled or repaired shape by a fraction, and returns a new `Shape`, with a report of what was too thin to keep. The numerator and the denominator each have to be from 1 to 2,147,483,647, or the call panics.

```stet
import local/polygons { Point }

fn main() {
  plate: List<Point> = [Point(0, 0), Point(104, 0), Point(104, 96), Point(0, 96)]
  slot: List<Point> = [Point(15, 25), Point(44, 25), Point(15, 55)]
  scratch: List<Point> = [Point(60, 10), Point(90, 10), Point(90, 13)]
  millimeters = polygons.assemble([plate, slot, scratch], max_faults: 100)

  centimeters = polygons.scale(millimeters, 1, 10) catch reason {
    Console.print("{reason}, so mark {reason.at()}")
    return
  }

  hole = centimeters.shape.polygons[0].holes[0]
  Console.print("{hole.corners}")  // [(2, 2), (2, 6), (4, 2)]
  Console.print("{hole.source}")  // 1
  for loss in centimeters.report {
    Console.print("{loss}")  // ring 2 was left out, at (60, 10)
  }
}
```

Each coordinate is multiplied exactly and rounded, with a half going to the even side. Neighboring corners that land on the same point become one. A *tip* is a rounded corner where the ring turns straight back along the way it came, as it does at a sharp corner or in a thin finger. Tips are *trimmed* until there's none, and a ring that's left with fewer than three corners is left out. Every other ring keeps its `source`, and stays the shell, hole or island that it was. Order, first corners and direction follow the new corners.

The report is a list of `Loss`es, with one for each ring that was left out or trimmed. They're in the original shape's order: each polygon's shell, and then its holes. Each prints as a sentence, and holds the ring's `source` and a `corner` of the original drawing, which is also its `at()`. **A ring that's left out can be long, so read the report.** Merging neighbors alone isn't reported.

| Loss | What happened to the ring | Its corner |
|-|-|-|
| `left_out` | It isn't in the scaled shape. | The ring's first. |
| `trimmed` | It was kept, but lost some tips. | One that landed on a removed tip. |

**Rounding can spoil a sound shape, and then scaling fails.** That can happen wherever outlines touch or come within about one new unit of each other, and never with a whole number. **Trimming only removes tips.** A neck that closes between two wider parts has none, so it's still a collision, and so is a gap that closes between two rings. Even a sharp corner can round to a tiny loop behind such a neck, as it did in 2 of 200 equilateral triangles with a corner every 5 mm, in centimeters. Corners that are out of range are found before trimming, and collisions and misplaced rings after it.

A failure is an `Unscalable`, which prints as a sentence. It holds a `corner` of the original drawing, which is also its `at()`, and the `source` of a ring that has it.

| Unscalable | What would go wrong |
|-|-|
| `out_of_range` | Corners wouldn't fit in an `i32`. It gives the least, by x and then y. |
| `collision` | Near the corner, the ring would cross or overlap the `other` ring. If that's none, it would cross, overlap or touch itself, as it does when a neck closes. |
| `misplaced` | The ring would end up inside a different ring or none, since it jumped over an edge or the ring around it was left out. It gives the ring's first corner. |

Only one reason is given, and the first of these that applies.

## Faults
A fault prints as a sentence, and its `at()` is a place to mark on a drawing. It numbers rings and edges from 0, as they are in your lists.

    ring 0 edge 0 (0, 0)-(5, 3) crosses ring 0 edge 2 (5, 0)-(0, 3) at (5/2, 3/2)

| Fault | What's wrong |
|-|-|
| `crossing` | Two edges pass through each other. |
| `corner_crossing` | An outline passes through itself or another, exactly at a corner. |
| `overlap` | Two edges share a stretch, as in a spike, a flat ring or a shared wall. |
| `self_touch` | A ring touches itself without crossing. |
| `duplicate_ring` | A ring repeats an earlier one, perhaps backward or from another corner. |
| `too_few_corners` | A ring has fewer than three corners. |
| `tangle` | Only from `repair`. A ring winds around two parts of its cover in opposite directions, or different numbers of times. Or two rings share some area, and each covers some that the other doesn't. |

## Speed
`assemble` takes about (n + k) log n steps, for n corners and k pairs of edges that cross, however many touch or overlap. A million corners took about half a second, and a million crossings under two seconds, in about 200 MB. A scribble can cross itself about n² times, so pass `max_faults`, which has to be at least 1, for input that you don't trust. `invalid.has_more` then says whether the list was cut short.

`repair` grows in the same way, and takes several times as long. 250,000 adjoining parcels took about 2 seconds and 400 MB, and 50,000 nested rectangles on one baseline under a second.

`scale` assembles the new corners, which is nearly all of its time. A million took 10 to 30% longer than assembling the original, and twice as long where rounding made every corner touch another. A refusal stops at the first faults, however many there are.

`locate` uses indexes of bounding boxes, which every shape, polygon and ring gets as it's made. That adds up to about a quarter to the time of making it. A million points took under half a second among 250,000 polygons or holes, or in one ring of a million corners.

A point still costs a step for each ring whose box holds it, and for each short run of edges whose box does. So these shapes can be about as slow as a look at every edge, which is a few milliseconds a point for a million edges:
- Deep nests, such as thousands of rings around one another, or a spiral of thousands of turns.
- Crowds of long slanted slivers, whose boxes overlap. They may be separate rings, as in a fan, or parts of one, as in a star with long rays or a comb with slanted teeth. Slivers that are all level or all upright are quick.

## What's proved
The proofs are about what a call gives back. They leave these things to the tests:
- Which input is accepted. That includes the rule that rings that cross are always refused, and sound ones never are.
- Which rings become shells, holes and islands, and what each is in. A whole shape's area and locations depend on that.
- Centroids, the printed sentences, and the place that an `at()` returns. The points below are those in a fault's or a failure's fields.
- That a call ends, and doesn't panic.

**In every shape, whether assembled, repaired or scaled**
- A ring starts at its least corner, by x and then y, and never has the same corner twice in a row. No shell runs clockwise, and no hole counterclockwise.
- A ring's `twice_area` is exactly what the shoelace formula gives, without its sign. A polygon's is its shell's less its holes', and a shape's is the sum of its polygons'.
- A ring's `locate` says `border` on its edges, and follows the even-odd rule elsewhere.
- A point is inside a polygon exactly when it's inside the shell and outside every hole. It's outside a shape exactly when it's outside every polygon.
- The indexes change no location. Each answer is the one that a look at every edge of every ring, in order, would give.
- `island_in` names a hole that exists, in an earlier polygon.

**When `assemble` accepts your rings**
- Each comes back exactly once, with its position as its `source`, and no other ring does. It keeps its edges, apart from those of no length, and gains no corner.
- The shape only says `border` on one of your edges, and `inside` within one of your rings.
- Reversing a ring, starting it at another corner or repeating a corner changes neither that ring's area nor where a point lies in it.
- Those changes, and reordering the rings, don't change the whole shape's area or locations either, **provided that the rings are still accepted, as the same shells and holes in the same order.** That they always are is only tested.

**When `assemble` or `repair` refuses them**
- A fault that names edges names two different ones of yours, with your ring and edge numbers, in input order. Those of a `self_touch` are in the same ring.
- The edges of a `crossing` really cross: they aren't parallel, and its point is on both, strictly between their ends.
- The stretch of an `overlap` has some length, and is exactly what its two edges share.
- A `duplicate_ring` has the same edges as the earlier ring that it names. A `too_few_corners` lists at most two corners, and its ring has no edges but those between them. These two kinds come first, in input order.
- There are at most `max_faults` faults, and `has_more` is only true if there are that many.
- `assemble` never lists a tangle. `repair` lists only crossings and corner crossings, or else one tangle, which names your own rings in input order.

That a repaired shape matches the rings that you gave, and that its report is right, is only tested.

**When you `scale` a shape**
- Each new ring has the `source` of an original ring. Each of its corners is one of that ring's, multiplied exactly and rounded to the nearest, with a half going to the even side. That the right rings and corners are kept, in the right order, is only tested.
- No ring is lost without a word. For each source, the rings that are kept and those reported as left out add up to the original's. So where no two rings share a source, each is kept or reported as left out, and never both. The report's order, its corners and its `trimmed` entries are only tested.
- It fails with `out_of_range` exactly when a rounded corner wouldn't fit in an `i32`, and gives the least such corner.
- Every failure gives a corner of the original, and the source of a ring that has it. That a `collision` or a `misplaced` ring is real, and is at that corner, is only tested.
- A whole number k moves a corner that stays in range to exactly k times its coordinates, and 1/k brings it back. That a whole shape comes back, and that its area grows by k², is only tested.

## What's only tested or checked
These are compared with a slow model, on random rings from crowded little grids and from the whole range of coordinates, and on deep stacks of edges. Tall scenes, with over 256 edges on the sweep line, are compared too, for their nesting, order, locations and faults.
- Unsound rings are always refused, and sound ones never are.
- Each ring becomes the right shell, hole or island. So it's only tested that a whole shape's area and locations are right, and that redrawing its rings never changes them.
- Polygons and holes are in order, and each polygon's centroid is right, as is a shape's. An `ExactPoint` is in lowest terms, and `area()`, `x()`, `y()` and `rounded()` are close to the exact values.
- Each crossing, corner crossing, self-touch, overlapping edge, short ring and repeated ring is listed as NOTES.md says, whatever else is wrong. None is listed twice, and those between edges go from left to right.
- The strands of a `corner_crossing` do cross, and those of a `self_touch` don't.
- `max_faults` keeps the first faults, and `has_more` is true exactly when there are others.

`repair` is compared with another slow model, which counts windings beside every piece of every edge, on random rings with spikes, cuts, extra laps, copies and shared walls.
- It refuses just what it should, and a tangle's rings really are tangled.
- The border, the inside, the sources and the report are right, and each polygon is connected.
- Redrawing the rings changes neither whether they're accepted nor any corner. Sound rings come back as `assemble` gives them, unless they cut a polygon apart, and a second repair changes nothing.

`scale` is compared with a third slow model, on random assembled and repaired shapes, and on slivers and sharp triangles that rounding often spoils.
- It fails just when it should, and otherwise keeps the right rings and corners, with the right nesting, order, area, centroid, locations and report.
- Trimming leaves what some order of removing tips would. A ring that rounds flat never fails the rest of a drawing.
- A collision's rings do collide, and if there are two, its corner is within 5 new units of the other. A misplaced ring's nesting does change.
- Scaling by a whole number k succeeds within the range, and multiplies the area by k². Scaling that by 1/k gives back the same rings and sources.

test/large.stet assembles six inputs of about 200,000 corners or crossings, repairs three of up to a million corners, scales one of a million in five ways, and trims another. Their answers are known or can be checked one by one. test/speed.stet compares times, to check that neither large coordinates nor crowds of touching or overlapping edges make each corner and fault much slower, and that scaling takes at most three times as long as assembling. test/locating.stet locates a million points in three large shapes with known answers. For those, and for eight other layouts that are assembled, repaired and scaled, it checks that locating about a point for each corner takes at most ten times as long as making the shape.

That a `corner_crossing` or a `self_touch` is on both of its edges is checked whenever one is made, and so is that a refusal has a fault. Every repair checks that `assemble` accepts its rings, that each stretch has some length and is on its edge, and that a tangle's point is on its rings. Every scaling checks that `assemble` accepts its rings, and that each is directly inside the same ring as before. Overflow is checked at run time too, and would take billions of corners.
