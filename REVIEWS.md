# Reviews

## 2027-01-06, at f02d1a3
**No bug found.**

### What was tried
Everything went through a separate program that imports the package.
- About 60,000 random scenes, against a new model in exact fractions that shares nothing with the project's. They had spikes, cuts, extra laps, copies, shared walls and repeated corners, on crowded grids, skewed, and stretched to both ends of the range. The model checked faults and their order, `max_faults`, nesting, order, areas, centroids, locations, repair's shape, sources and report, and scaling's shapes and reasons. Each scene was also redrawn, and each repair repaired again. Nothing differed or panicked.
- 30,000 slivers beside a slanted edge. About 20,000 were sound, and were scaled by 1/10 to provoke collisions and misplaced rings. The model agreed on all of them.
- 24 large runs, most with about a million corners: deep nests, fans at one point, copies, laps, spikes, a checkerboard, a polygon cut into 250,000 pieces, a scribble and a late tangle. These were timed, and not compared with the model. Assembling and scaling each took under a second, and repair under five.
- The gaps that README.md and NOTES.md name, by hand.

### For the owner to decide
Each of these follows README.md or NOTES.md, but could hurt a user. The likeliest come first. A box is given by two opposite corners.

1. **Scaling can refuse one large, plain ring, because of a sharp corner.** The triangle (0, 0), (10, 0), (1000, 0), (1000, 400), (10, 4), scaled by 1/10, fails with "ring 0 run into itself near (0, 0)", since its tip rounds to a spike. Of 200 equilateral triangles with sides of 1.7 m and a corner every 5 mm, 100 couldn't be scaled to centimeters. README.md's warning about outlines that come close covers this, but a reader may not expect it of one convex ring. The only way on is to convert by hand and repair, which the ticket wanted to avoid. Should scaling be able to remove such spikes?
2. **One speck can fail a whole drawing.** Beside the box from (0, 0) to (100, 100), the box from (200, 0) to (260, 3) is left out at 1/10, as the ticket's case 5 asks. Give it one more corner, at (230, 0), and the call fails with a collision, though it's the same outline. Repair leaves such corners behind. This is NOTES.md's second open question.
3. **Enlarging can fail too.** (0, 0), (6, 2), (0, 2) and (3, 1), (2, -4), (4, -4) touch at a point, and collide when scaled by 3/2.
4. **A reason can name the same ring twice.** Repair the keyhole (0, 0), (100, 0), (100, 100), (0, 100), (0, 50), (3, 50), (3, 70), (70, 70), (70, 30), (3, 30), (3, 50), (0, 50), and scale it by 1/10. It says "rounding would make ring 0 run into ring 0 near (3, 30)", since the shell and the hole share a source.
5. **Repair can succeed and leave nothing.** The box from (0, 0) to (100, 100), with its left and right halves as parcels, gives an empty shape. The report lists five removed stretches, and no dropped ring. That's the odd-number rule as asked, but an import of a district with its parcels could look just like this.
6. **Whether a spike is repaired depends on its corners.** Take (0, 0), (10, 0), (10, 5), (25, 5), (10, 5), (10, 10), (0, 10) and the box from (20, 0) to (30, 10). The spike is removed if it has a corner at (20, 5) both on its way out and on its way back. With none, or only one, it's refused as a crossing. NOTES.md says "one with a corner at that point is removed", and doesn't say that both are needed.

## 2027-01-06, at d6eda62
**No bug found.** This review looked where the one above didn't.

### What was tried
Everything went through a separate program that imports the package.
- Every small scene, in place of random ones. On a grid of 3 by 3 points, that's each ring of 3 to 8 corners, each pair of different rings of 3 or 4, and each three different triangles: 1.9 million scenes. A new model agreed on what `assemble` and `repair` accept, on which rings a tangle names, and on what's inside.
- Large repairs with known answers, which the last review only timed. 1,500 maps of up to 34,000 corners were grown from a mesh of triangles, with nested parcels, cuts, spikes, laps and copies. They were moved to the ends of the range, and most were skewed. In 1,267, the borders, polygons, islands, sources, areas, centroids, locations and reports were right, and assembling, repairing or scaling the result by 1 changed no corner. The other 233 had one tangled ring planted in them, and were refused with a real pair and a point on both. Tangles and reports were read from their printed sentences and `at()`.
- 6,000 random scenes built as JavaScript, most with huge coordinates. The shapes, faults, reports and scalings were those of the native build. Wasm wasn't tried, as the caller couldn't run that way here.
- 26 more large inputs, for time alone: coordinates that are multiples of a power of two, 200,000 edges through one point, 100,000 near copies, stacks that are crossed or touched, a million empty rings, and slivers that scaling gathers into a fan. Up to a million corners, assembling and scaling each took under a second, and repair under four. A million long triangles took 3 seconds to assemble and 15 to repair.
- The edges of the interface. `max_faults` works up to the largest Int, and limits and fractions that are out of range panic, even for an empty shape. Five ways for an importer to change or forge a shape didn't compile.

### For the owner to decide
None of these breaks the documents, but each could hurt a user. The likeliest come first. A box is given by two opposite corners.

1. **Scaling leaves out long rings too, and doesn't say so.** The box from (0, 0) to (100000, 100), with a slot from (10, 35) to (99990, 45), comes back solid at 1/10, since 3.5 and 4.5 both round to 4. The slot was a whole new unit wide, and a tenth of the area. That's the ticket's rule, but unlike repair, scaling has no report. Should it list the rings that it left out?
2. **Locating many points is slow.** Among 250,000 separate boxes, 10,000 points took 8 seconds, so a million would take about 13 minutes. In one ring of a million corners, 1,000 points took 1.5 seconds. README.md says that `locate` has no index. Should it have one?
3. **Whether a hole is filled depends on how its filling is drawn.** Repair the box from (0, 0) to (10, 10), a hole from (3, 3) to (7, 7), and an enclave that fills the hole. As one ring, the enclave is dropped as a copy, and (4, 4) is outside. As two halves, it's kept, and (4, 4) is inside. The repair ticket asked for this, and README.md warns of the first.
4. **A neighbor's spike can take a polygon's source.** Repair (0, 0), (21, 0), (10, 0), (10, 10), (0, 10) and the box from (20, 0) to (30, 10). Both polygons have source 0, though the second is just what ring 1 covers. A caller who looks up a parcel's name by its source gets the neighbor's. NOTES.md says that spikes count.
5. **Scaling can undo a repair's promise of connected polygons.** Repair the box from (0, 0) to (100, 100) with the hole (3, 50), (50, 30), (97, 50), (50, 70), and scale it by 1/10. The result is one polygon whose hole cuts it in two, though the repair ticket says that GIS tools demand one piece. A second repair splits it. NOTES.md allows this, but README.md doesn't mention it.
6. **An importer can't compare shapes.** `shape == polygons.scale(shape, 1, 1)` doesn't compile, nor does `==` on two rings, though it does on reports. To check that a shape came back from scaling, a caller has to compare each ring's corners and source.
