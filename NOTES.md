# Notes

## Open questions
None.

## Rules that must always hold
On a board, the rules for a cut hold after every addition, for each shape and all the blades so far.

1. The pieces fill the original exactly: none overlaps another or reaches outside it, and their areas add up to its area. On a board, each also lies within its parent.
2. Two spots end up in the same piece exactly when no blade separated them, whatever the lines' order and direction, and however they're shared among blades. So a blade that separates nothing leaves the polygon whole.
3. Every piece is a valid polygon, which can be cut again.
4. Every edge of a piece lies on the edge of the shape, or the segment of the blade, that it names as its origin.
5. The blade's stretches, joined in order, give back the whole blade, and each one is wholly where it says: inside, outside or on the border.
6. A board forgets no drag. Every length of blade inside a shape lies along an edge of its pieces or on exactly one of their slits, never both.
7. Every coordinate and area is an exact fraction in lowest terms, however large or fine, so `==` compares values. Only a copy that's asked for on a grid is rounded, and its piece and board stay exact.
8. A copy on a grid has the piece's rings and points in the same order, so its edges are numbered as the piece's are. Each corner goes to the nearest grid point, found exactly, and from halfway to the greater multiple. So none moves by more than half a step along either axis, and one that's already on the grid doesn't move.
9. A copy on a grid is a valid polygon, which can be used like any other. It's refused just if it wouldn't be, or if the step is zero or less.
10. When a polygon or a copy is refused, the refusal names one fault, which is really there. So the point in `:edges_cross` is one where rings cross, and don't just touch. `:disconnected` is only given when every hole is within the outline, and clear of the other holes' insides.
11. No polygon, blade or step makes a call panic or run forever.
12. The same blades, in the same order, give the same pieces, ring for ring and slit for slit, however they're grouped into additions. Only the parents may differ.
13. The order of a piece's holes depends only on where they lie, unless the shape is whole. They come in order of their leftmost corners, from left to right and then from bottom to top, and of holes that share that corner, the lower comes first. That holds whichever way the outline runs, and whatever the holes touch. A shape with nothing separated keeps its holes in their given order.

## Other rules
**Polygons**
- Three or more of a polygon's edges may pass through one point, if the areas around it are in and out by turns. So a hole shaped like a clover is valid.
- A hole that crosses itself just where it leaves the outline, or enters another hole, is refused because edges cross.

**Pieces**
- A blade that crosses itself cuts out the loop, which becomes a piece and leaves a hole in the piece around it.
- Areas that meet only at a point are separate pieces.
- Pieces come in order of their leftmost corners, from left to right and then from bottom to top.
- When there are several pieces, each ring starts at its leftmost corner, and passes no point twice. A border that touches itself becomes an outline and a hole, or two holes, that touch.
- A piece's ring has a corner wherever the origin changes, even on a straight line, and nowhere else. So one piece's corner may lie partway along its neighbor's edge.
- `cut` forgets a slit that separates nothing, even one from the outline to a hole. It's only in the blade's stretches.

**Stretches**
- Touching the border at one point isn't a stretch.
- The blade's repeated points stay in its stretches. An empty blade has no stretches, and one that never moves has one.

**Boards and grids**
- Adding no blades at all to a board is an addition. It takes no number, and each piece becomes its own parent, as after a blade that misses.
- Rounding can turn a thin piece over. If the copy is still valid, it's given, and its `is_clockwise` says which way it runs now.

**Speed**
- A drag across thousands of thin pieces, or a small scribble among nested ones, takes under a second.
- An addition takes at most about twice as long in any order of its blades as when they're sorted by place.
- Dividing a polyline that lingers in one place takes at most about twice as long by a border of 10,000 corners as by one of 4.
