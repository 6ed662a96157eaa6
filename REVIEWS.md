# Reviews

## 2027-01-06, at f02d1a3
**No bug found.**

### What was tried
Everything went through a separate program that imports the package.
- About 60,000 random scenes, against a new model in exact fractions that shares nothing with the project's. They had spikes, cuts, extra laps, copies, shared walls and repeated corners, on crowded grids, skewed, and stretched to both ends of the range. The model checked faults and their order, `max_faults`, nesting, order, areas, centroids, locations, repair's shape, sources and report, and scaling's shapes and reasons. Each scene was also redrawn, and each repair repaired again. Nothing differed or panicked.
- 30,000 slivers beside a slanted edge. About 20,000 were sound, and were scaled by 1/10 to provoke collisions and misplaced rings. The model agreed on all of them.
- 24 large runs, most with about a million corners: deep nests, fans at one point, copies, laps, spikes, a checkerboard, a polygon cut into 250,000 pieces, a scribble and a late tangle. These were timed, and not compared with the model. Assembling and scaling each took under a second, and repair under five.
- The gaps that README.md and NOTES.md name, by hand.

### For the owner to decide
Each of these follows README.md or NOTES.md, but could hurt a user. The likeliest come first. A box is given by two opposite corners.

1. **Scaling can refuse one large, plain ring, because of a sharp corner.** The triangle (0, 0), (10, 0), (1000, 0), (1000, 400), (10, 4), scaled by 1/10, fails with "ring 0 run into itself near (0, 0)", since its tip rounds to a spike. Of 200 equilateral triangles with sides of 1.7 m and a corner every 5 mm, 100 couldn't be scaled to centimeters. README.md's warning about outlines that come close covers this, but a reader may not expect it of one convex ring. The only way on is to convert by hand and repair, which the ticket wanted to avoid. Should scaling be able to remove such spikes?
2. **One speck can fail a whole drawing.** Beside the box from (0, 0) to (100, 100), the box from (200, 0) to (260, 3) is left out at 1/10, as the ticket's case 5 asks. Give it one more corner, at (230, 0), and the call fails with a collision, though it's the same outline. Repair leaves such corners behind. This is NOTES.md's second open question.
3. **Enlarging can fail too.** (0, 0), (6, 2), (0, 2) and (3, 1), (2, -4), (4, -4) touch at a point, and collide when scaled by 3/2.
4. **A reason can name the same ring twice.** Repair the keyhole (0, 0), (100, 0), (100, 100), (0, 100), (0, 50), (3, 50), (3, 70), (70, 70), (70, 30), (3, 30), (3, 50), (0, 50), and scale it by 1/10. It says "rounding would make ring 0 run into ring 0 near (3, 30)", since the shell and the hole share a source.
5. **Repair can succeed and leave nothing.** The box from (0, 0) to (100, 100), with its left and right halves as parcels, gives an empty shape. The report lists five removed stretches, and no dropped ring. That's the odd-number rule as asked, but an import of a district with its parcels could look just like this.
6. **Whether a spike is repaired depends on its corners.** Take (0, 0), (10, 0), (10, 5), (25, 5), (10, 5), (10, 10), (0, 10) and the box from (20, 0) to (30, 10). The spike is removed if it has a corner at (20, 5) both on its way out and on its way back. With none, or only one, it's refused as a crossing. NOTES.md says "one with a corner at that point is removed", and doesn't say that both are needed.
