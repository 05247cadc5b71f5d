# Notes

## Open questions
None.

## Rules that must always hold
1. The pieces' areas add up exactly to the original's.
2. No two pieces overlap, and no piece reaches outside the original.
3. Two spots end up in the same piece exactly when the blade didn't separate them. So a blade that separates nothing leaves the polygon whole.
4. Every edge of a piece lies on the edge of the shape, or the segment of the blade, that it names as its origin.
5. The blade's stretches, joined in order, give back the whole blade, and each one is wholly where it says: inside, outside or on the border.
6. Nothing is rounded, however large or fine the coordinates are, except a copy that's asked for on a grid. Its piece and board stay exact. So does an area, however long that takes.
7. Every piece is a valid polygon, which can be cut again.
8. Fractions are in lowest terms, so `==` on fractions and points compares their values.
9. No polygon, blade or step makes a call panic or run forever.

On a board, those hold for each shape and all the blades so far, and so do these:

10. No drag is forgotten: every length of blade inside a shape lies along an edge of its pieces or on exactly one of their slits, never both.
11. The same lines separate the same areas, whatever their order and direction, and however they're shared among blades.
12. After every addition, each shape's pieces add up exactly to it without overlapping, and each lies within its parent.

For a copy of a piece on a grid:

13. Each corner goes to the nearest grid point, found exactly, and from halfway to the greater multiple. So none moves by more than half a step along either axis, and one that's already on the grid doesn't move.
14. It has the piece's rings in the same order, each with the same number of points, so its edges are numbered as the piece's are.
15. It's a valid polygon, which can be used like any other. It's refused, with the reason, just if it wouldn't be, or if the step is zero or less. That holds even if one pinhole is to blame, or no finer step helps.

For a polygon or a copy that's refused:

16. The refusal names one fault, which is really there. So the point in `:edges_cross` is one where rings cross, and don't just touch. `:disconnected` is only given when every hole is within the outline, and clear of the other holes' insides.

## Other rules
- A blade that crosses itself cuts out the loop, which becomes a piece and leaves a hole in the piece around it.
- `cut` forgets a slit that separates nothing, even one from the outline to a hole. It's only in the blade's stretches. A board remembers it.
- Adding no blades at all to a board is an addition. It takes no number, and each piece becomes its own parent, as after a blade that misses.
- An edge that a blade runs along keeps the shape as its origin.
- Touching the border at one point isn't a stretch. A stretch has some length, unless the whole blade has none.
- Three or more of a polygon's edges may pass through one point, if the areas around it are in and out by turns. So a hole shaped like a clover is valid.
- Cutting has no limit, by `cut` or on a board, so a caller has to limit blades that it doesn't trust. 20,000 strokes that saw along one line take `cut` about 11 s and 3.8 GB, and a scribble of 4,000 long strokes takes it 4 s and 650 MB even if it misses the polygon.
- Where the blade goes over the same line more than once, the edge's origin is the earliest of those segments.
- A piece's ring has a corner wherever the origin changes, even on a straight line, and nowhere else. So one piece's corner may lie partway along its neighbor's edge.
- Areas that meet only at a point are separate pieces.
- When there are several pieces, none of their rings passes a point twice. A border that touches itself becomes an outline and a hole, or two holes, that touch.
- Pieces come in order of their leftmost corners, from left to right and then from bottom to top. When there are several, each ring starts at its leftmost corner.
- The blade's repeated points stay in its stretches. An empty blade has no stretches, and one that never moves has one.
- A hole that crosses itself just where it leaves the outline, or enters another hole, is refused because edges cross.
- Rounding can turn a thin piece over. If the copy is still valid, it's given, and its `is_clockwise` says which way it runs now.
- A drag across thousands of thin pieces, or a small scribble among nested ones, takes under a second.
- An addition takes at most about twice as long in any order of its blades as when they're sorted by place.
- Dividing a track that lingers takes at most about twice as long by a border of 10,000 corners as by one of 4.
