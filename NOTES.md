# Notes

## Open questions
SPEC.md is silent on these. Each has the answer that the package gives today.
- **Does a blade that crosses itself cut out the loop?** Yes. The loop separates something, so it becomes a piece, and leaves a hole in the piece around it.
- **Is a slit that separates nothing kept anywhere?** Only in the blade's stretches. That includes a slit from the outline to a hole, so two drags that would only separate a piece together don't separate it.
- **Who made an edge that the blade runs along?** The shape, since the edge was there before the cut.
- **Is touching the border at one point a stretch?** No. A stretch has some length, unless the whole blade has none.
- **May three or more of a polygon's edges pass through one point?** Yes, if the areas around it are in and out by turns, as with a hole shaped like a clover. It counts as touching, since there's no doubt what's inside.
- **Does `cut` have to stay fast on any blade?** No, and it has no limit. 20,000 strokes that saw along one line take about 11 s and 3.8 GB, and a scribble of 4,000 long strokes takes 4 s and 650 MB even if it misses the polygon. Skipping such strokes would take a second sweep, and wouldn't help with a scribble inside, whose crossings each make a piece. So a caller has to limit blades that it doesn't trust. The alternative is a limit on `cut` itself, which could then fail.

## Rules that must always hold
1. The pieces' areas add up exactly to the original's.
2. No two pieces overlap, and no piece reaches outside the original.
3. Two spots end up in the same piece exactly when the blade didn't separate them. So a blade that separates nothing leaves the polygon whole.
4. Every edge of a piece lies on the edge of the shape, or the segment of the blade, that it names as its origin.
5. The blade's stretches, joined in order, give back the whole blade, and each one is wholly where it says: inside, outside or on the border.
6. Nothing is rounded, however large or fine the coordinates are.
7. Every piece is a valid polygon, which can be cut again.
8. Fractions are in lowest terms, so `==` on fractions and points compares their values.
9. No polygon or blade makes a call panic or run forever.

## Other rules
- Where the blade goes over the same line more than once, the edge's origin is the earliest of those segments.
- A piece's ring has a corner wherever the origin changes, even on a straight line, and nowhere else. So one piece's corner may lie partway along its neighbor's edge.
- Areas that meet only at a point are separate pieces.
- When there are several pieces, none of their rings passes a point twice. A border that touches itself becomes an outline and a hole, or two holes, that touch.
- Pieces come in order of their leftmost corners, from left to right and then from bottom to top. When there are several, each ring starts at its leftmost corner.
- The blade's repeated points stay in its stretches. An empty blade has no stretches, and one that never moves has one.
- A refusal names one fault, which is really there. So the point in `:edges_cross` is one where rings cross, and don't just touch.
