import ./sweep { Sweep }

fn arranged(segments: [(Int, Int, Int, Int)]) -> Arrangement {
  Sweep(segments.map(((a, b, c, d)) => Segment { start: Point(a, b), end: Point(c, d) })).finish().0
}

fn Arrangement.described(self) -> List<Text> {
  List.filled_by(@links.size, link => {
    dart = Dart.rightward(link)
    "{@vertices[@start_of(dart)]} {@vertices[@end_of(dart)]} {@links[link].segments}"
  })
}

expect arranged([]).vertices.is_empty()
expect arranged([(1, 1, 1, 1)]).vertices.is_empty()

test "segments are split where they cross" {
  expect arranged([(0, 0, 1, 1), (1, 0, 0, 1)]).described() == [
    "(0, 0) (1/2, 1/2) [0]",
    "(0, 1) (1/2, 1/2) [1]",
    "(1/2, 1/2) (1, 0) [1]",
    "(1/2, 1/2) (1, 1) [0]",
  ]
}

test "segments that overlap share a link, and a segment that ends on them splits it" {
  expect arranged([(0, 4, 0, 1), (0, 0, 0, 3), (0, 2, 5, 2)]).described() == [
    "(0, 0) (0, 1) [1]",
    "(0, 1) (0, 2) [0, 1]",
    "(0, 2) (5, 2) [2]",
    "(0, 2) (0, 3) [0, 1]",
    "(0, 3) (0, 4) [0]",
  ]
}

test "a crossing is found once the segment between has ended" {
  expect arranged([(0, 0, 8, 8), (0, 8, 8, 0), (0, 4, 1, 4)]).vertices.has(Point(4, 4))
}

test "a link knows the one beneath it" {
  expect arranged([(0, 0, 4, 0), (1, 5, 9, 5), (2, 2, 3, 2), (5, 2, 6, 2)]).links
      .map(link => link.beneath)
    == [none, 0, 0, none]
}

test "where three segments cross, the next dart is the sharpest left turn" {
  star = arranged([(-2, 0, 2, 0), (0, -2, 0, 2), (-1, 1, 1, -1)])
  from_west = Dart.rightward(0)
  expect star.vertices[star.end_of(star.next(from_west))] == Point(-1, 1)
  expect star.next(from_west.reversed()) == from_west
}
