import knife { Edge, Fraction, Piece, Place, Point, Polygon, Stretch }
import ./helpers/shapes { box, frame, path }

fn square() -> Polygon { Polygon(box(0, 0, 9, 9)) }

fn pieces(shape: Polygon, blade: [(Int, Int)]) -> List<Piece> {
  knife.cut(shape, path(blade)).pieces
}

// Each piece's area, and how many holes it has.
fn summary(shape: Polygon, blade: [(Int, Int)]) -> Text {
  "{pieces(shape, blade).map(piece => (piece.polygon().area(), piece.holes.size))}"
}

fn described(ring: [Edge]) -> List<Text> { ring.map(edge => "{edge.start} {edge.origin}") }

test "a straight cut gives exact corners, and each edge's origin" {
  [lower, upper] = pieces(square(), [(-1, 1), (11, 5)]) else panic("there should be two pieces")
  expect described(lower.outline) == [
    "(0, 0) edge 0 of the outline",
    "(9, 0) edge 1 of the outline",
    "(9, 13/3) segment 0 of the blade",
    "(0, 4/3) edge 3 of the outline",
  ]

  expect lower.polygon().area() == Fraction(51, 2) and upper.polygon().area() == Fraction(111, 2)
}

test "pieces of a clockwise polygon run clockwise, and keep its edges' numbers" {
  shape = Polygon(box(0, 0, 9, 9).reversed(), [box(3, 3, 6, 6)])
  expect described(pieces(shape, [(0, 0), (4, 4), (9, 9)])[0].outline) == [
    "(0, 0) segment 0 of the blade",
    "(3, 3) edge 0 of hole 0",
    "(6, 3) edge 1 of hole 0",
    "(6, 6) segment 1 of the blade",
    "(9, 9) edge 1 of the outline",
    "(9, 0) edge 2 of the outline",
  ]
}

test "a blade that separates nothing leaves the polygon whole" {
  blades: List<List<(Int, Int)>> = [
    [],
    [(1, 1)],
    [(-5, 0), (-5, 9)],          // It misses.
    [(-1, 1), (2, 2)],           // It stops inside.
    [(1, 1), (8, 2), (8, 8)],    // It never leaves.
    [(-1, 4), (4, 4)],           // It reaches the hole.
    [(-1, 4), (8, 4)],           // It passes through the hole, and stops.
    [(-1, 0), (9, 0), (9, 10)],  // It runs along two edges.
    [(-1, 1), (2, 1), (-1, 1)],  // It backs out.
  ]

  for blade in blades {
    [piece] = pieces(frame(), blade) else panic("there should be one piece")
    expect piece.polygon() == frame()
    expect piece.outline + piece.holes[0] == frame().edges()
  }
}

test "a closed blade that separates nothing is one stretch, and leaves the polygon whole" {
  (ring, place) = each(
    (box(-1, -1, 10, 10), Place.outside),
    (box(4, 4, 5, 5), Place.outside),
    (box(3, 3, 6, 6), Place.border),
  )

  blade = ring + ring[..1]
  cut = knife.cut(frame(), blade)
  expect cut.pieces.map(Piece.polygon) == [frame()]
  expect cut.stretches == [Stretch { place, points: blade, first_segment: 0 }]
}

test "a winding blade makes a piece each time that it crosses" {
  blade = [(1, -1), (1, 10), (3, 10), (3, -1), (6, -1), (6, 10)]
  expect summary(square(), blade) == "[(9, 0), (18, 0), (27, 0), (27, 0)]"
}

test "a hole stays with the piece around it" {
  expect summary(frame(), [(1, 0), (1, 9), (8, 9), (8, 0)]) == "[(9, 0), (54, 1), (9, 0)]"
}

test "a blade from a hole and back into it widens the hole" {
  expect summary(frame(), [(4, 4), (4, 1), (5, 1), (5, 4)]) == "[(70, 1), (2, 0)]"
}

test "a blade that crosses itself cuts out its loop, with any hole that's in it" {
  expect summary(frame(), [(-1, 2), (7, 2), (7, 7), (2, 7), (2, 1)]) == "[(56, 1), (16, 1)]"
}

test "a figure of eight cuts out two pieces, and leaves two holes that touch" {
  blade = path([(2, 2), (6, 6), (6, 2), (2, 6), (2, 2)])
  cut = knife.cut(Polygon(box(0, 0, 8, 8)), blade)
  [rest, left, right] = cut.pieces.map(Piece.polygon) else panic("there should be three pieces")
  expect "{[rest, left, right].map(Polygon.area)}" == "[56, 4, 4]"
  expect rest.holes.size == 2 and rest.holes.all(hole => hole.has(Point(4, 4)))
  expect left.outline == path([(2, 2), (4, 4), (2, 6)])
  expect right.outline == path([(4, 4), (6, 2), (6, 6)])
  expect cut.stretches == [Stretch { place: :inside, points: blade, first_segment: 0 }]
}

test "a loop that touches the outline leaves a hole that touches it" {
  blade = [(4, 0), (6, 2), (2, 2), (4, 0)]
  expect summary(square(), blade) == "[(77, 1), (4, 0)]"
  expect pieces(square(), blade)[0].outline == square().edges()
}

test "a slit leaves no mark on a piece" {
  expect pieces(square(), [(4, -1), (4, 10), (7, 5)]) == pieces(square(), [(4, -1), (4, 10)])
}

test "a slit into a hole doesn't change the order of the holes" {
  shape = Polygon(box(0, 0, 9, 9), [box(2, 1, 3, 2), box(5, 4, 6, 5)])
  expect pieces(shape, [(8, -1), (8, 10), (-1, 10), (-1, 4), (5, 4)])
    == pieces(shape, [(8, -1), (8, 10)])
}

test "an edge belongs to the shape before the blade, and to the blade's first pass before its second" {
  expect described(pieces(square(), [(0, 0), (9, 0), (0, 9), (9, 0)])[0].outline) == [
    "(0, 0) edge 0 of the outline",
    "(9, 0) segment 1 of the blade",
    "(0, 9) edge 3 of the outline",
  ]
}

test "a piece can be cut again, and its edges traced back through both cuts" {
  lower = pieces(square(), [(-1, 1), (11, 5)])[0]
  left = pieces(lower.polygon(), [(1, -1), (2, 9)])[0]
  expect described(left.outline)[2] == "(37/29, 51/29) edge 2 of the outline"
  expect lower.outline[2].origin == :blade(0)
}

test "pieces that share a corner give the same key for it, even with huge numbers" {
  far = Int.max_value()
  halves = pieces(Polygon(box(-far, -far, far, far - 1)), [(-3, Int.min_value()), (far - 8, far)])
  corners = halves.flat_map(piece => piece.polygon().outline)
  expect corners.size == 8 and Set.of(corners).size == 6
}
