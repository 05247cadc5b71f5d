import ../../exact/plane { Point }
import ../../exact/shapes { Segment }
import ../pieces { dissect }
import ../polygon { Polygon }

// Describes the slits in each piece of a square.
fn slits_of(ends: [(Int, Int, Int, Int)]) -> List<Text> {
  square = Polygon([Point(0, 0), Point(9, 0), Point(9, 9), Point(0, 9)])
  strokes = ends.map(((a, b, c, d)) => Segment { start: Point(a, b), end: Point(c, d) })
  cut = dissect(square, strokes)
  found = find_slits(cut.overlay, cut.faces)
  cut.labels.map(label => found[label].map(slit => "{slit.start}{slit.end}").join(" "))
}

test "a stroke that's outside, on the border or between pieces isn't a slit" {
  expect slits_of([(-1, 0, -1, 9), (-1, 0, 10, 0), (4, -1, 4, 10), (2, 2, 2, 2)]) == ["", ""]
}

test "a slit runs its stroke's way, and breaks where it enters another piece" {
  expect slits_of([(4, 0, 4, 9), (6, 5, 2, 5)]) == ["(4, 5)(2, 5)", "(6, 5)(4, 5)"]
}

test "slits that cross don't break" {
  expect slits_of([(4, 8, 4, 1), (-1, 5, 6, 5)]) == ["(4, 8)(4, 1) (0, 5)(6, 5)"]
}

test "a line that's drawn twice is a slit of the earlier stroke" {
  expect slits_of([(5, 5, 3, 3), (1, 1, 7, 7)]) == ["(5, 5)(3, 3) (1, 1)(3, 3) (5, 5)(7, 7)"]
}
