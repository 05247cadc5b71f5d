# knife

A Stet package for an editor's knife tool. It cuts a polygon with holes along a polyline, the *blade*, which may enter and leave many times, run along edges and cross itself. You get the separate pieces, with exact fractional corners and the origin of each edge, and the blade's stretches inside, outside and on the border. To cut several shapes, again and again, use a *board*, which remembers every drag. To save a piece in whole units, ask for it *on a grid*.

Add it to your project with `stet add PATH/TO/knife local/knife`, and then:

```stet
import local/knife { Point, Polygon }

fn main() {
  square = Polygon([Point(0, 0), Point(9, 0), Point(9, 9), Point(0, 9)])
  cut = knife.cut(square, [Point(-1, 1), Point(11, 5)])

  for piece in cut.pieces { Console.print("area {piece.polygon().area()}") }
  for edge in cut.pieces[0].outline { Console.print("{edge.start} to {edge.end}: {edge.origin}") }
  for stretch in cut.stretches { Console.print("{stretch.place.name}: {stretch.points}") }
}
```
```text
area 51/2
area 111/2
(0, 0) to (9, 0): edge 0 of the outline
(9, 0) to (9, 13/3): edge 1 of the outline
(9, 13/3) to (0, 4/3): segment 0 of the blade
(0, 4/3) to (0, 0): edge 3 of the outline
outside: [(-1, 1), (0, 4/3)]
inside: [(0, 4/3), (9, 13/3)]
outside: [(9, 13/3), (11, 5)]
```

demo/main.stet makes a winding cut through a plate with holes, and draws it: `stet build demo/main.stet -o tmp/demo && tmp/demo tmp/cut.svg`.

## Calls

| Call | What it gives |
|-|-|
| `Point(x, y)`, `Point.from_floats(x, y)`, `Point { x: Fraction(1, 3), y: Fraction(2) }` | A point from integers, from floats' exact values, or from fractions of any size. To draw one, use `point.x.to_float()`. |
| `Polygon(outline, holes = [])` | A polygon. It fails with an `InvalidPolygon` that says what's wrong. |
| `knife.cut(polygon, blade)` | Its `pieces`, and the blade's `stretches`. Any list of points is a blade. |
| `knife.divide(polygon, blade)` | Just the stretches, to split a polyline by a polygon. |
| `piece.outline`, `piece.holes` | Rings of edges, each with a `start`, an `end` and an `origin`. |
| `piece.polygon()` | The piece as a polygon, to cut again. Its edges are numbered as the piece's are. |
| `piece.on_grid(step)` | That polygon with its corners rounded to a grid. It fails with a `GridRefusal` that says what's wrong. |
| `polygon.area()`, `polygon.edges()` | The exact area, and all the edges. |
| `polygon.locate(point)` | `:inside`, `:outside` or `:border`. A hole is outside. |

**Polygons.** A ring may run either way and repeat a point, and rings may touch at single points. A polygon is refused if a ring has fewer than three corners, edges cross or overlap, a hole is outside it or in another hole, or it isn't one connected area.

**Pieces.** If the blade separates nothing, the one piece is the polygon just as you gave it. Otherwise each outline runs the same way as the original's, and each hole runs the other way. Keep the exact corners for the next cut, since rounding them can make a thin piece invalid.

**Origins** are `:shape(:outline, n)`, `:shape(:hole(h), n)` and `:blade(n)`. Edge `n` runs from your point `n` to the next one, counting from 0. Where several lie along one line, the shape wins, and then the blade's earliest segment.

**Stretches** have a `place`, their `points` and a `first_segment`. The edge from a stretch's point `n` lies on the blade's segment `first_segment + n`.

**Speed.** A cut's time depends on the number of points and crossings, including the blade's with itself. One with 10,000 takes about 0.1 s, and one with 100,000 takes 0.5 to 2 s. It grows faster than that once a single vertical line meets some 100,000 edges: a comb with 400,000 takes about 20 s.

Cutting has no limit, by `cut` or on a board, so limit any blade that you don't trust. A scribble of 4,000 long strokes takes 4 s and 650 MB, even if it misses the polygon.

A blade that saws back and forth along one line is slower, since each stroke is split at the end of every other. If each ends a little short of the last, time and memory grow with the square of their number: 1,000 points take about 0.02 s, 4,000 take 0.3 s and 150 MB, and 10,000 take 2.5 s and 1 GB.

If you only need the stretches, call `divide`, which skips most of a tangled polyline's crossings with itself. Dividing a scribble of 100,000 integer points by a square takes about 1 s. A detailed border adds little: a tracker at rest takes about 0.35 s for 5,000 float points and 1.5 s for 20,000, whether the polygon has 4 corners or 10,000. Long strokes that cross the border or pass close to much of it take about twice that, and a tangle of 40,000 down a spiral corridor takes 1.3 s.

`area()` is exact, so it can take far longer than the cut. After a cut through a zigzag of 10,000 float points, one piece's area takes 2 s, and with 100,000 it takes minutes.

## Boards

A board's pieces are the areas that all of its blades so far separate together. Here a letter O is slit on the left, and falls in two when it's slit on the right:

```stet
import local/knife { Board, Point, Polygon }

fn main() {
  hole = [Point(3, 3), Point(7, 3), Point(7, 7), Point(3, 7)]
  letter = Polygon([Point(0, 0), Point(10, 0), Point(10, 10), Point(0, 10)], [hole])
  var board = Board([letter])

  board.add([Point(-1, 5), Point(4, 5)])
  for slit in board.pieces[0].slits { Console.print("{slit.start} to {slit.end}: {slit.origin}") }

  board.add([Point(11, 5), Point(6, 5)])
  for piece in board.pieces {
    Console.print("shape {piece.shape}, parent {piece.parent}, area {piece.polygon().area()}")
  }
}
```
```text
(0, 5) to (3, 5): segment 0 of blade 0
shape 0, parent 0, area 42
shape 0, parent 0, area 42
```

| Call | What it gives |
|-|-|
| `Board(shapes)` | A board with one whole piece for each polygon. They may touch or overlap, and each is cut on its own. |
| `board.add(blade)`, `board.add_all(blades)` | One addition, of one blade or several. Any list of points is a blade and takes a number, even an empty one. Adding no blades is an addition too. |
| `board.shapes`, `board.blades` | What you gave it, numbered from 0. |
| `board.pieces` | The `BoardPiece`s, shape by shape. Within a shape, their order, rings and corners are as in a single cut. |
| `piece.shape` | The number of its shape. |
| `piece.parent` | The position, in `board.pieces` before the latest addition, of the piece that it came from, even if it's unchanged. On a new board, it's the piece's own. |
| `piece.outline`, `piece.holes`, `piece.slits` | `BoardEdge`s, each with a `start`, an `end` and an `origin`. |
| `piece.polygon()` | The piece as a polygon, without its slits. |
| `piece.on_grid(step)` | That polygon with its corners rounded to a grid, as for a single cut's piece. |

**Origins** on a board always name your input. A `BoardOrigin` is `:shape(:outline, n)` or `:shape(:hole(h), n)` for edge `n` of the original shape, or `:blade(b, n)` for segment `n` of blade `b`. Where several lie along one line, the shape wins, then the earliest blade, then its earliest segment.

**Slits** are the unfinished cuts: the parts of the blades' segments that lie inside a piece, and not along its edges. Each runs the way its segment does, and is as long as it can be within its piece and origin. A line that's drawn twice is listed once. They come in order of blade, then segment, then distance along it, and add no corners to a piece.

**Speed.** test/page.stet adds 300 drags of 200 points to a page of 2,000 letter Os, of 50 points each. Adding a drag and reading the pieces takes:

| Coordinates | Median | The last drag | Slowest |
|-|-|-|-|
| Integers | 1 ms | 1.5 ms | 3 ms |
| Floats that use all of their digits | 4 ms | 6 ms | 10 ms |

An addition cuts just the pieces that it's in or touches, each with its own slits and the strokes that reach it. So it hardly matters if the pieces are thin, slanted or nested, or what order the blades come in:

| Addition | Time |
|-|-|
| A wave of 2,000 points across 2,000 slanted strips | 0.06 s |
| A circle of 2,000 points across 3,600 wedges | 0.3 s |
| A scribble of 200 points, which makes 6,500 pieces at the center of 1,000 rings | 0.25 s |
| That scribble inside 300 nested frames, which it doesn't touch | 1 ms |
| 40,000 short blades on 40,000 tiles, in any order | 0.5 s |

It's still slower in these cases:
- **A scribble of long strokes over many pieces,** since the crossings of the strokes that reach a piece are worked out again for each. 300 strokes over 300 thin, slanted strips take 1 s, 200 over 50 nested rings take 6 s, and 950 over 94,000 pieces take 12 s. Giving all the blades to a new board at once takes 0.1 s, 0.6 s and 2 s for those three.
- **Very many pieces.** If all 300 drags cross the same five letters, and leave 25,000 to 75,000 pieces, the last takes about 0.02 s, or 0.3 s with floats.
- **Very many slits or corners in one piece.** If the page is one rectangle, so that the drags leave tens of thousands of slits in it, the last takes 0.1 s, or 0.6 s with floats. Even a short drag in a piece with 100,000 corners takes 0.35 s.
- **Many long strokes on one large piece** take longer than `cut` does. 300 across a disc with 50,000 corners take 0.7 s, and 50,000 down a spiral corridor take 2 s.
- **Coordinates that floats can't handle:** those beyond about 10^150 or all within 10^-150, and points so far out that floats can't tell them apart. The wave across the strips then takes 1 to 2.5 s.

## A piece on a grid

`piece.on_grid(step)` gives a copy of a piece, from a single cut or a board, with each corner moved to the nearest grid point. The step is any positive fraction, and the grid's points are those whose coordinates are both whole multiples of it.

```stet
import local/knife { Fraction, Point, Polygon }

fn main() {
  square = Polygon([Point(0, 0), Point(9, 0), Point(9, 9), Point(0, 9)])
  piece = knife.cut(square, [Point(-1, 1), Point(11, 5)]).pieces[0]

  for step in [Fraction(1), Fraction(1, 2), Fraction(10), Fraction(0)] {
    rounded = piece.on_grid(step) catch refusal {
      Console.print("{refusal}")
      continue
    }

    Console.print("{rounded.outline}, area {rounded.area()}")
  }
}
```
```text
[(0, 0), (9, 0), (9, 4), (0, 1)], area 45/2
[(0, 0), (9, 0), (9, 9/2), (0, 3/2)], area 27
the piece isn't a valid polygon on this grid: the outline has fewer than three corners
a grid's step has to be greater than zero, and 0 isn't
```

A coordinate that's exactly halfway goes to the greater multiple, so with step 1, 5/2 becomes 3 and -5/2 becomes -2. The copy has the piece's rings in the same order, each with the same number of points, so you can look up its edges' origins in the piece. Neighboring corners that land on one grid point both stay, and slits are left out.

Only the copy is rounded, and the piece and its board stay exact. Each piece is rounded on its own, so the copies needn't fit together or keep their areas, and a thin one may run the other way.

The copy is a valid polygon, which you can cut or put on a board like any other. A `GridRefusal` is one of these:
- `:step_not_positive(step)`, if the step is zero or less.
- `:invalid_polygon(problem)`, if `Polygon` would refuse the rounded rings, with the `InvalidPolygon` that says why. That can happen wherever rings touch, or a piece or a hole is thinner than about a step: a sliver collapses, or edges cross or land on each other. One pinhole is enough. Try a finer step, or keep the exact piece, since no finer step may help where rings touch. With step 1, it happens to under 1% of the pieces on test/page.stet's page with integers, and 5% of those with floats.

**Speed.** It costs about what making a `Polygon` does. A piece with 20,000 points takes under 0.1 s, and one with a million takes about 3 s.

## What's proved

These hold for every input, with coordinates of any size. They don't show that anything gets cut: they'd also hold if a blade were ignored, a slit left out or a piece wrongly refused on a grid. That those don't happen is [only tested](#whats-only-tested).

A point counts as inside a polygon or a piece if an odd number of its edges pass below the point. Except in `locate`, a point on an edge counts with the area just below it, or for a vertical edge, just to its right.

**Pieces**
- Each point of the polygon is in just one piece, and no other point is in any. So no area is lost or added, and no two pieces overlap.
- Every ring closes.
- Every edge lies on the edge of the shape, or the segment of the blade, that it names as its origin.
- If there's only one piece, it's the polygon as you gave it, with the same points and the same numbers for its edges.

**Stretches**
- Joined in order, they give back the blade, with all of its points. The only points that are added are those where two stretches meet, which lie on the blade, in order.
- Each begins where the one before it ended, and has a different `place`.
- Each has some length, unless the blade has none.
- Each is wholly where it says. One on the border runs along the polygon's edges all the way. One that's inside or outside never runs along an edge, and is in that place everywhere except at points where it touches the border.

**Boards,** after any additions
- Each point of a shape is in just one of that shape's pieces, and no other point is in any of them.
- Each piece lies within its parent, and has the same shape's number. On a new board, each is its shape just as you gave it, with no slits, and is its own parent.
- Every ring closes, and every edge lies on the edge of the original shape, or the segment of the blade, that it names.
- Every slit has some length, lies on the segment that it names, and runs the same way.
- The shapes and the blades are kept just as you gave them, in order.

**A piece on a grid,** from a single cut or a board
- If a copy is given, it has the piece's rings in the same order, each with the same number of points.
- Each coordinate in the copy has gone to the nearest whole multiple of the step, or from halfway, the greater one. So none moves by more than half a step, and one that's already on the grid doesn't move.
- The call fails with `:step_not_positive` exactly when the step is zero or less.

**Numbers and measures**
- `Point(x, y)` and `Polygon(outline, holes)` hold just what you gave them, and `numerator()` and `denominator()` give a fraction's exact value.
- Adding, subtracting, multiplying and comparing fractions is exact. They're always in lowest terms, so two are `==` exactly when they're the same number.
- The test for which side of a line a point is on is exact, and so is the point where two lines cross.
- `area` is exactly what the shoelace formula gives for the outline, less what it gives for each hole.
- `locate` gives `:border` just for a point on an edge, and otherwise says whether the point is inside.

**No call panics or runs forever,** given enough memory and stack. The one exception is a caller's own mistake, `Fraction(n, 0)`. Nothing is proved about how long a call takes.

`stet add` can take three or four minutes, since it proves again that nothing panics. You can ignore its note that 7 loops "may not terminate": `stet prove` proves that all seven end.

## What's only tested

These are checked on random and exhaustive cases on small grids, mostly against a separate, plain model (tests/). The cases include second cuts through the first one's fractional corners and along its edges.
- **The pieces are just the areas that the blade separates.**
- **Each piece is a valid polygon:** its outline is the outer ring, and its rings run the right way.
- **The pieces' `area()`s add up to the original's.** The proof is about the points that they cover, and the shoelace formula only measures those if the rings are valid. The model measures each piece and the original by trapezoids, and test/large.stet adds up the areas of large cuts.
- A polygon is accepted exactly when it's valid, and what a refusal says is true. It's only refused as split into separate parts if every hole is within the outline, and clear of the others.
- Which origin an edge gets where several overlap, where the corners are, and the order of the pieces.

For a board, these are tested with blades that aim at earlier corners and run along earlier edges and slits:
- **A board's pieces are just the areas that all of its blades separate,** whatever the lines' order and direction, and however they're shared among blades and additions. Each is a valid polygon, and their `area()`s add up to their shape's.
- **No drag is forgotten.** Every length of blade inside a shape lies along an edge or on exactly one slit, never both. Each slit is in the right piece, in order, and as long as it can be.
- A piece is cut with just the strokes that are in it or touch it. That search tries floats first, and falls back on fractions wherever they could be wrong.
- A shape with nothing separated stays as you gave it, and one shape with one blade has the pieces that `cut` gives.
- The order of a board's pieces, their corners, and which origin wins.

On a grid, every call checks that its copy is a valid polygon, as `Polygon` does. These are only tested:
- **A piece is refused as invalid just when its rounded rings are,** and the reason is true.
- A copy can be cut like any other polygon.

Converting numbers to and from floats, and printing them, are only tested too. So is speed, by the scripts in test/.
