# Notes

## Open questions about the spec
- **How large is a coordinate?** The spec says only "integer". It's an `i32`, over its whole range, since areas, centroids and crossings are then exact in an `i128`.
- **Does "doubled up" cover a whole ring that's given twice?** The copy could be a slip, or a hole that cancels its shell, so it's refused with a fault that names both rings. Only repeated corners are dropped.
- **May rings touch?** Different rings may touch at single points, even if a hole then cuts its polygon in two. A ring that touches itself is refused, since it hides a hole or a second shell. So are edges that share a stretch, since that stretch borders nothing.
- **Which edges "really do cross" when rings cross exactly at a corner?** No edge passes through the middle of another there. That's a fault of its own kind, which names an edge of each strand, and the corner where the two meet.
- **And when they cross along a shared stretch?** Two equal squares, one slid halfway over the other, have no two edges that cross. They're refused with overlaps alone, just as neighbors with a shared wall are. Telling those apart would take another kind of fault.

## Rules that must always hold
1. Reordering my rings, reversing them, starting them at another corner or repeating a corner never changes the area, or where any point lies.
2. Rings that cross are always refused, and sound rings never are.
3. A fault is real: the edges that it names are mine, and they do what it says at the place that it gives.
4. Twice the area is an exact whole number, however large the coordinates are.
5. A point is on the border exactly when it's on one of my edges, and otherwise inside exactly when an odd number of my rings surround it.
6. Every ring comes back once: as a counterclockwise shell, or as a clockwise hole of the shell directly around it.

## Other rules
- No rings at all make an empty shape, which has no centroid. An empty ring is a fault, and the only one with no location.
- A corner in the middle of a straight side is kept.
- Each ring starts at its least corner, by x and then y. Polygons and holes are in order of those corners, and from bottom to top if they share one, so only `source` depends on how the input was arranged.
- Faults of whole rings come first, in input order, and those rings aren't checked further. The rest go from left to right, and at one point the overlaps that begin there come first.
- Apart from overlaps, a point gets at most one fault: a crossing, or else a corner crossing, or else a self-touch. A strand that overlaps another or itself at that point isn't checked for the last two. So mending one fault can uncover another at the same place.
- Where several edges are stacked, each is named in an overlap, and every stretch that two of them share is within one, but not every pair is listed. An edge that crosses the stack is named with any one of them.
- Every fault is listed unless the caller passes `max_faults`. A value below 1 is the caller's bug, and panics.
