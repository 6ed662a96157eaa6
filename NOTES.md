# Notes

## Rules that must always hold
1. Reordering my rings, reversing them, starting them at another corner or repeating a corner never changes whether they're accepted, the area, or where any point lies.
2. Rings that cross are always refused, and sound rings never are.
3. A fault is real: the edges or rings that it names are mine, and they do what it says at the place that it gives.
4. Twice the area is an exact whole number, however large the coordinates are.
5. After assembling, a point is on the border exactly when it's on one of my edges, and otherwise inside exactly when an odd number of my rings surround it.
6. After assembling, every ring comes back once: as a counterclockwise shell, or as a clockwise hole of the shell directly around it.
7. Repair never moves an outline, and every corner is one of mine. A point on none of my edges is inside exactly when an odd number of kept rings cover it.
8. Assembling accepts the repaired rings, with the same area and locations. Repairing them again gives the same rings and an empty report.
9. Every corner of a scaled shape is a corner of the original, multiplied exactly and rounded to the nearest whole number, with a half going to the even side.
10. Scaling by a whole number k, where the corners stay in range, multiplies twice the area by exactly k times k. Scaling that by 1/k gives back the original rings, with their sources.
11. A scaled shape is as sound as an assembled one. Each ring of the original is either reported as left out or kept, and never both. One that's kept has its source, and stays the shell, hole or island that it was.

## Other rules
- No rings at all make an empty shape, which has no centroid.
- Polygons and holes are in order of their least corners, and from bottom to top if they share one, so only `source` depends on how the input was arranged. After scaling, order, first corners and direction follow the new corners, so a thin ring that rounding turns over is kept.
- A corner in the middle of a straight side is kept. Repair keeps it if an edge along that side ends there, even a dropped copy's, so that it doesn't matter which copy came first. Scaling keeps it unless trimming makes it a tip.
- Rings that touch at single points are accepted by assembling and scaling, even if a hole then cuts its polygon in two. Repair splits such a polygon, and otherwise gives sound rings back as assembling does.
- A ring that's refused or dropped as a whole is marked at its first point, so an empty one has no place. Everything else has one.
- An `ExactPoint` is in lowest terms.

Faults:
- Every fault but a tangle is listed, unless the caller passes `max_faults`, which keeps the first ones. Faults of whole rings come first, and those rings aren't checked further. The rest go from left to right, and at one point the overlaps that begin there come first. Repair's crossings are those that assembling would list, in the same order.
- A fault that names two edges or two tangled rings gives them in input order. A `duplicate_ring` names both rings.
- Rings that cross exactly at a corner get a fault that names an edge of each strand, and that corner. Rings that only cross along a shared stretch get overlaps alone.
- Apart from overlaps, a point gets at most one fault: a crossing, or else a corner crossing, or else a self-touch. A strand that overlaps another or itself at that point isn't checked for the last two. So mending one fault can uncover another at the same place.
- Where several edges are stacked, each is named in an overlap, and every stretch that two of them share is within one, but not every pair is listed. An edge that crosses the stack is named with any one of them.
- Only one tangle is listed, with `has_more` false, so mending it can uncover another. A ring that's tangled with itself comes before any pair. The tangle's point is on each ring that it names, where cuts and spikes count as part of a ring.

Repair:
- A ring of two corners is dropped wherever it lies, even across an edge.
- A ring's source is the first kept ring whose cover has its boundary along some stretch of it. Spikes and cuts don't count.
- The report first lists the dropped rings in input order, each as `covers_nothing`, or as a `copied_ring` that names the kept original. Then it lists each `stretch` of a kept ring's edge that isn't border, by left end and then right. No two stretches overlap. Each names an edge of a kept ring that contains it, and is marked at its left end.

Scaling:
- Where the order of trimming matters, it goes along the ring from its first corner.
- The report has one entry for a ring, in the original's order: each polygon's shell, and then its holes. Merging neighbors alone isn't reported. Each entry has the ring's source and a corner of the original: the first for a ring that's left out, and for a trimmed one, a corner that landed on the first tip that was removed.
- Scaling never repairs. A collision is the first fault that assembling would list in the trimmed rings, and names its one or two rings. Its corner is whichever end of that fault's edges lands nearest to it, or a repeated ring's first in the original.
- A ring is misplaced if it would no longer be directly inside the same ring, or outside them all, as when it jumps an edge or outlasts the ring around it. It's marked at its first corner in the original.
