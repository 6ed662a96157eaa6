# Notes

## Rules that must always hold
1. Reordering my rings, reversing them, starting them at another corner or repeating a corner never changes whether they're accepted, the area, or where any point lies.
2. Rings that cross are always refused, and sound rings never are.
3. A fault is real: the edges or rings that it names are mine, and they do what it says at the place that it gives.
4. Twice the area is an exact whole number, however large the coordinates are.
5. After assembling, a point is on the border exactly when it's on one of my edges, and otherwise inside exactly when an odd number of my rings surround it.
6. After assembling, every ring comes back once: as a counterclockwise shell, or as a clockwise hole of the shell directly around it.
7. Repair never moves an outline. A point on none of my edges is inside exactly when an odd number of kept rings cover it.
8. Assembling accepts the repaired rings, with the same area and locations. Repairing them again gives the same rings and an empty report.
9. Every corner of a scaled shape is a corner of the original, multiplied exactly and rounded to the nearest whole number, with a half going to the even side.
10. Scaling by a whole number k, where the corners stay in range, multiplies twice the area by exactly k times k. Scaling that by 1/k gives back the original rings, with their sources.
11. A scaled shape is as sound as an assembled one. Each ring that's kept has its source, and stays the shell, hole or island that it was.
12. Each ring of the original is either in the scaled shape or reported as left out, and never both.

## Other rules
- A coordinate is an `i32`, over its whole range.
- No rings at all make an empty shape, which has no centroid.
- Each ring starts at its least corner, by x and then y. Polygons and holes are in order of those corners, and from bottom to top if they share one, so only `source` depends on how the input was arranged.
- Every fault but a tangle is listed unless the caller passes `max_faults`. A value below 1 is the caller's bug, and panics.

Assembling:
- A whole ring that's given twice is refused, with a fault that names both. An empty ring is a fault, and the only one with no location.
- Different rings may touch at single points, even if a hole then cuts its polygon in two. A ring that touches itself is refused, and so are edges that share a stretch.
- Rings that cross exactly at a corner get a fault that names an edge of each strand, and that corner. Rings that only cross along a shared stretch get overlaps alone.
- A corner in the middle of a straight side is kept.
- Faults of whole rings come first, in input order, and those rings aren't checked further. The rest go from left to right, and at one point the overlaps that begin there come first.
- Apart from overlaps, a point gets at most one fault: a crossing, or else a corner crossing, or else a self-touch. A strand that overlaps another or itself at that point isn't checked for the last two. So mending one fault can uncover another at the same place.
- Where several edges are stacked, each is named in an overlap, and every stretch that two of them share is within one, but not every pair is listed. An edge that crosses the stack is named with any one of them.

Repair:
- If assembling would list crossings or corner crossings, repair refuses with those alone, in the same order, and `max_faults` counts only them. So a spike through another edge is removed only if it has a corner there both going out and coming back. A ring of two corners is dropped wherever it lies.
- Otherwise it refuses a tangle, and nothing else. It lists just one, with `has_more` false, so mending it can uncover another. A ring that's tangled with itself comes before any pair.
- A tangle has one point, which is on each ring that it names. Cuts and spikes count as part of a ring.
- A ring that covers nothing is dropped, and so is one that covers exactly what an earlier ring does. The shape is what an odd number of the rest cover.
- Each polygon is one connected piece, and no ring touches itself. Sound rings come back as assembling gives them, unless they cut a polygon apart.
- Every corner is one of mine. One in the middle of a straight side stays if an edge along that side ends there. A dropped copy's edges count too, so that it doesn't matter which copy came first.
- A ring's source is the first kept ring whose cover has its boundary along some stretch of it. Spikes and cuts don't count.
- The report lists the dropped rings in input order, and then the stretches of kept rings' edges that aren't border, by their left ends and then their right. No two overlap, and each names an edge of a kept ring that contains it.
- A dropped ring is marked at its first point, so an empty one has no place. A stretch is marked at its left end.

Scaling:
- The numerator and the denominator are each from 1 to 2,147,483,647. Anything else is the caller's bug, and panics.
- Neighboring corners that land on the same point become one. Then tips are trimmed, and a ring that's left with fewer than three corners is left out. A corner in the middle of a straight side stays, unless trimming makes it a tip. Where the order of trimming decides that, it goes along the ring from its first corner.
- A trimmed ring is marked at the first tip that was removed.
- Scaling never repairs. If rounding spoils the trimmed rings, or puts a hole in another shell or an island in another hole, it fails.
- Order, first corners and direction follow the new corners, so a thin ring that rounding turns over is kept. Rings may come to touch at single points, even if that cuts a repaired polygon in two.
- A failure gives one reason, with a corner of the original and the source of a ring that has it. It's the first of these that applies:
  1. Corners would be out of range once they're rounded, even those that trimming would remove. It gives the least of them.
  2. Assembling would refuse the rings that are left after trimming. It names the one or two rings of the first fault. The corner is whichever end of that fault's edges lands nearest to it, or a repeated ring's first in the original.
  3. A ring would no longer be directly inside the same ring, or outside them all. It gives that ring's first corner in the original.
