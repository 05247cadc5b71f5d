# knife

A Stet package for an editor's knife tool. It cuts a polygon with holes along a polyline, the *blade*, which may enter and leave many times, run along edges and cross itself. You get the separate pieces, with exact fractional corners and the origin of each edge, and the blade's stretches inside, outside and on the border.

Add it to your project with `stet add PATH/TO/knife local/knife`, and then:

```stet
import local/knife { Point, Polygon }

fn main() {
  square = Polygon([Point(0, 0), Point(9, 0), Point(9, 9), Point(0, 9)])
  cut = knife.cut(square, [Point(-1, 1), Point(11, 5)])

  for piece in cut.pieces { Console.print("area {piece.polygon().area()}") }
  for edge in cut.pieces[0].outline { Console.print("{edge.start} to {edge.end}: {edge.origin}") }
  for stretch in cut.stretches { Console.print("{stretch.place.name}: {stretch.points}") }
}
```
```text
area 51/2
area 111/2
(0, 0) to (9, 0): edge 0 of the outline
(9, 0) to (9, 13/3): edge 1 of the outline
(9, 13/3) to (0, 4/3): segment 0 of the blade
(0, 4/3) to (0, 0): edge 3 of the outline
outside: [(-1, 1), (0, 4/3)]
inside: [(0, 4/3), (9, 13/3)]
outside: [(9, 13/3), (11, 5)]
```

demo/main.stet makes a winding cut through a plate with holes, and draws it: `stet build demo/main.stet -o tmp/demo && tmp/demo tmp/cut.svg`.

## Calls

| Call | What it gives |
|-|-|
| `Point(x, y)`, `Point.from_floats(x, y)`, `Point { x: Fraction(1, 3), y: Fraction(2) }` | A point from integers, from floats' exact values, or from fractions of any size. To draw one, use `point.x.to_float()`. |
| `Polygon(outline, holes = [])` | A polygon. It fails with an `InvalidPolygon` that says what's wrong. |
| `knife.cut(polygon, blade)` | Its `pieces`, and the blade's `stretches`. Any list of points is a blade. |
| `knife.divide(polygon, blade)` | Just the stretches, to split a polyline by a polygon. |
| `piece.outline`, `piece.holes` | Rings of edges, each with a `start`, an `end` and an `origin`. |
| `piece.polygon()` | The piece as a polygon, to cut again. Its edges are numbered as the piece's are. |
| `polygon.area()`, `polygon.edges()` | The exact area, and all the edges. |
| `polygon.locate(point)` | `:inside`, `:outside` or `:border`. A hole is outside. |

**Polygons.** A ring may run either way and repeat a point, and rings may touch at single points. A polygon is refused if a ring has fewer than three corners, edges cross or overlap, a hole is outside it or in another hole, or it isn't one connected area.

**Pieces.** If the blade separates nothing, the one piece is the polygon just as you gave it. Otherwise each outline runs the same way as the original's, and each hole runs the other way. Keep the exact corners for the next cut, since rounding them can make a thin piece invalid.

**Origins** are `:shape(:outline, n)`, `:shape(:hole(h), n)` and `:blade(n)`. Edge `n` runs from your point `n` to the next one, counting from 0.

**Stretches** have a `place`, their `points` and a `first_segment`. The edge from a stretch's point `n` lies on the blade's segment `first_segment + n`.

**Speed** depends on the number of points and crossings, including the blade's with itself. A cut with 10,000 takes about 0.1 s, and one with 100,000 takes 0.5 to 2 s. It grows faster than that once a single vertical line meets some 100,000 edges: a comb with 400,000 takes about 20 s.

## What's proved

These hold for every call that returns.
- The stretches lead from the blade's first point to its last, through all of its points in order. Each begins where the one before it ended, and has a different place. Those joints are the only points that are added.
- Adding, subtracting, multiplying and comparing fractions is exact at any size. So are the test for which side of a line a point is on, and the point where two lines cross.

Reducing a fraction checks, on every call, that its division leaves no remainder.

## What's only tested

Everything about the pieces is tested, and not proved. These are checked on random and exhaustive cases on small grids, mostly against a separate, plain model (tests/):
- The pieces' areas add up exactly, and the pieces cover the original without overlapping.
- The pieces are just the areas that the blade separates, and each is a valid polygon.
- Each edge lies on its origin.
- The joints between stretches lie on the blade, in order, and each stretch is where it says.
- A polygon is accepted exactly when it's valid.

Other tests cover floats, lowest terms, and huge and tiny coordinates. test/large.stet checks the areas of large cuts. That a cut always finishes, without a panic, is also only tested.
