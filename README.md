# knife

This is a Stet package for an editor's knife tool. It cuts a polygon with holes along a polyline, the *blade*, which may enter and leave many times, run along edges and cross itself. You get the separate pieces, with exact fractional corners and the origin of each edge. You also get the blade's *stretches* inside the polygon, outside it and on its border.

## Making a cut

Add the package to your project with `stet add PATH/TO/knife local/knife`. That can take a few minutes, since it proves again that nothing panics. You can ignore its note that some loops "may not terminate", because `stet prove` proves that they all end. Then save this program as src/main.stet, and run it with `stet run src/main.stet`:

```stet
import local/knife { Point, Polygon }

fn main() {
  square = Polygon([Point(0, 0), Point(9, 0), Point(9, 9), Point(0, 9)])
  cut = knife.cut(square, [Point(-1, 1), Point(11, 5)])

  for piece in cut.pieces { Console.print("area {piece.polygon().area()}") }
  for edge in cut.pieces[0].outline { Console.print("{edge.start} to {edge.end}: {edge.origin}") }
  for stretch in cut.stretches { Console.print("{stretch.place.name}: {stretch.points}") }
}
```
```text
area 51/2
area 111/2
(0, 0) to (9, 0): edge 0 of the outline
(9, 0) to (9, 13/3): edge 1 of the outline
(9, 13/3) to (0, 4/3): segment 0 of the blade
(0, 4/3) to (0, 0): edge 3 of the outline
outside: [(-1, 1), (0, 4/3)]
inside: [(0, 4/3), (9, 13/3)]
outside: [(9, 13/3), (11, 5)]
```

**Points.** `Point(x, y)` takes integers, `Point.from_floats(x, y)` takes floats' exact values, and `Point { x: Fraction(1, 3), y: Fraction(2) }` takes fractions of any size. To draw a point, use `point.x.to_float()`.

**Polygons.** In `Polygon(outline, holes)`, a ring may run either way and repeat a point, and rings may touch at single points. The call fails with an `InvalidPolygon` if a ring has fewer than three corners, edges cross or overlap, a hole is outside the outline or in another hole, or the area isn't connected. A polygon has an `area()` and its `edges()`, and `locate(point)` gives `:inside`, `:outside` or `:border`. A point in a hole is outside.

**Pieces.** Any list of points is a blade. If it separates nothing, the one piece is the polygon just as you gave it. Otherwise each piece's `outline` runs the same way as the original's, and its `holes` run the other way. The holes come in order of their leftmost corners, from left to right and then from bottom to top, and of those that share that corner, the lower comes first. `piece.polygon()` gives a polygon to measure or cut again, whose edges are numbered as the piece's are.

**Origins.** An edge's origin is `:shape(:outline, n)`, `:shape(:hole(h), n)` or `:blade(n)`, where edge `n` runs from your point `n` to the next, counting from 0. Where several lie along one line, the shape wins, and then the blade's earliest segment.

**Stretches.** The edge from a stretch's point `n` lies on the blade's segment `first_segment + n`. If you only need the stretches, call `knife.divide(polygon, blade)`.

To see a winding cut through a plate with holes, run `stet build demo/main.stet -o tmp/demo && tmp/demo tmp/cut.svg` in this folder, and open the picture. NOTES.md has the finer rules, and AGENTS.md has a map of the code.

## Cutting again and again

A *board* holds several shapes, and remembers every blade. The shapes may overlap, since each is cut on its own. Its pieces are the areas that all the blades so far separate together. Here a letter O is slit on the left, and falls in two when it's slit on the right:

```stet
import local/knife { Board, Point, Polygon }

fn main() {
  hole = [Point(3, 3), Point(7, 3), Point(7, 7), Point(3, 7)]
  letter = Polygon([Point(0, 0), Point(10, 0), Point(10, 10), Point(0, 10)], [hole])
  var board = Board([letter])

  board.add([Point(-1, 5), Point(4, 5)])
  for slit in board.pieces[0].slits { Console.print("{slit.start} to {slit.end}: {slit.origin}") }

  board.add([Point(11, 5), Point(6, 5)])
  for piece in board.pieces {
    Console.print("shape {piece.shape}, parent {piece.parent}, area {piece.polygon().area()}")
  }
}
```
```text
(0, 5) to (3, 5): segment 0 of blade 0
shape 0, parent 0, area 42
shape 0, parent 0, area 42
```

`board.add(blade)` and `board.add_all(blades)` each make one *addition*. Every blade takes a number in `board.blades`, even an empty one. `board.pieces` lists the pieces shape by shape, and within a shape their order, rings and corners follow a single cut's rules. The same blades in the same order give the same pieces, apart from their parents, however you group them into additions. So you can restore a board by adding its saved blades all at once.

- A piece's `shape` is its shape's number in `board.shapes`. Its `parent` is the position, before the latest addition, of the piece that it came from, even if it's unchanged. On a new board, each piece is its own parent.
- An origin always names your input, so `:blade(b, n)` is segment `n` of blade `b`. The shape wins a shared line, then the earliest blade, and then its earliest segment.
- A piece's `slits` are its unfinished cuts, which are the parts of the blades that lie inside it and not along its edges. Each runs the way its segment does, and is as long as it can be within its piece and origin. They come in order of blade, segment and distance along it. A line that's drawn twice is listed once, and slits add no corners. `piece.polygon()` leaves them out.

## Saving a piece on a grid

Keep the exact corners for the next cut, since rounding can make a thin piece invalid. To save a piece from a cut or a board, call `piece.on_grid(step)`. It gives a polygon with each coordinate moved to the nearest multiple of the step, or from halfway to the greater one.

```stet
import local/knife { Fraction, Point, Polygon }

fn main() {
  square = Polygon([Point(0, 0), Point(9, 0), Point(9, 9), Point(0, 9)])
  piece = knife.cut(square, [Point(-1, 1), Point(11, 5)]).pieces[0]

  for step in [Fraction(1), Fraction(1, 2), Fraction(10), Fraction(0)] {
    rounded = piece.on_grid(step) catch refusal {
      Console.print("{refusal}")
      continue
    }

    Console.print("{rounded.outline}, area {rounded.area()}")
  }
}
```
```text
[(0, 0), (9, 0), (9, 4), (0, 1)], area 45/2
[(0, 0), (9, 0), (9, 9/2), (0, 3/2)], area 27
the piece isn't a valid polygon on this grid: the outline has fewer than three corners
a grid's step has to be greater than zero, and 0 isn't
```

The copy has the piece's rings and points in the same order, even where neighbors land on one grid point, and it has no slits. Each piece is rounded on its own, so the copies needn't fit together or keep their areas.

The call fails with `:step_not_positive(step)` if the step is zero or less, and with `:invalid_polygon(problem)` if `Polygon` would refuse the rounded rings. That can happen wherever rings touch, or a piece or a hole is thinner than about a step, and one pinhole is enough. You can try a finer step, but **a finer step may never help** where rings touch, so be ready to keep the exact piece.

## Speed

A cut takes about 0.1 s for 10,000 points and crossings, and a second or two for 100,000. A drag on a board of 2,000 letters takes a few milliseconds, since it only cuts the pieces that it reaches. `on_grid` costs about what making a `Polygon` does. The scripts in test/ print more times.

These things are slow:
- **`area()` can take far longer than the cut,** since it's exact. After a cut through a zigzag of 100,000 float points, it takes minutes.
- **A blade that crosses or retraces itself very often** can take time and memory that grow with the square of its length, even if it misses the polygon. 20,000 strokes that saw along one line take about 11 s and 4 GB. Cutting has no limit, so limit any blade that you don't trust. `divide` skips most of that work, though it slows a little where long strokes pass close to much of a detailed border.
- **A cut slows down** once one vertical line meets some 100,000 edges.
- **A scribble of long strokes over many of a board's pieces** can take seconds. Giving all the blades to a new board at once is several times quicker.
- **An addition to a very large board** can take from tenths of a second to seconds. That means tens of thousands of pieces, or of slits, corners or new strokes in one piece.
- **A board is slower with coordinates that floats can't handle.** Those are beyond about 10^150, all within 10^-150, or too close for floats to tell apart.

## What's proved

These hold for every input, with coordinates of any size. They don't show that anything gets cut, since they'd also hold if a blade were ignored, a slit left out or a piece wrongly refused on a grid.

- **Pieces.** Each point of the polygon is in just one piece, and no other point is in any. Every ring closes, and every edge lies on the edge or segment that it names. If a cut gives only one piece, that's the polygon as you gave it.
- **Stretches.** Joined in order, they give back the blade with all of its points, and add only the points where two of them meet. Each has a different place from the one before, and has some length unless the blade has none. Each is wholly where it says, except that one that's inside or outside may touch the border at single points.
- **Boards.** After any additions, each point of a shape is in just one of its pieces, and no other point is in any of them. Each piece lies within its parent, its rings close, and its edges lie on the input that they name. Every slit has some length, lies on the segment that it names, and runs the same way. A new board's pieces are its shapes, and the shapes and blades are kept as you gave them.
- **Grids.** If a copy is given, it has the piece's rings and points in order, each rounded as described above. The call fails with `:step_not_positive` exactly when the step is zero or less.
- **Numbers.** Points and polygons hold just what you gave them. Adding, subtracting, multiplying and comparing fractions is exact, and they're always in lowest terms. `area` is what the shoelace formula gives for the outline, less what it gives for the holes. `locate` says where the point really is.
- **No call panics or runs forever,** given enough memory and stack. The one exception is a caller's own mistake, `Fraction(n, 0)`.

In these claims, a point is inside if an odd number of edges pass below it. Except in `locate`, a point on an edge counts with the area just below it, or for a vertical edge, just to its right.

## What's only tested

The tests in tests/ check these on random and exhaustive cases, mostly against a separate, plain model:
- The pieces are just the areas that the blades separate, whatever the lines' order and direction, and however they're shared among blades and additions.
- Each piece is a valid polygon whose rings run the right way, and the pieces' `area()`s add up to the original's. The proof is only about the points that they cover.
- A board forgets no drag, and each slit is in the right piece, in order, and as long as it can be. That rests on a search for the strokes that reach each piece, which is only tested.
- A board leaves a shape as you gave it until something is separated, and with one blade it has the pieces that `cut` gives.
- The order of the pieces and of their holes, their corners, and the origin that wins a shared line are as described.
- Blades give the same rings and slits, in the same order, whether they're added in turn or at once.
- A polygon is accepted exactly when it's valid, and what a refusal says is true.
- A copy on a grid is refused just when its rounded rings are invalid, and otherwise can be cut like any polygon. Its validity is checked on every call, as `Polygon` does.

Converting numbers to and from floats, printing them, and speed are only tested too. To check everything, run `stet prove --thorough` and then `stet test --thorough --scripts`.
