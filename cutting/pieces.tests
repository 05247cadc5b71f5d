import ../exact/fraction { Fraction }

test "nothing joins one stroke to the next" {
  square = Polygon([Point(0, 0), Point(9, 0), Point(9, 9), Point(0, 9)])
  strokes = [2, 5].map(x => Segment { start: Point(x, 0), end: Point(x, 9) })
  found = dissect(square, strokes).pieces
  expect found.map(piece => piece.polygon().area()) == [Fraction(18), Fraction(27), Fraction(36)]
  expect found[1].outline[1].origin == :blade(1) and found[1].outline[3].origin == :blade(0)
}
