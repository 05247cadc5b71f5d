import ../overlay { Overlay }
import ../routes { find_legs }

// `divide` only places the strokes of a tangled blade, so short ones are tried here.
test "placing gives the overlay's legs, for every three-point blade on a small shape" {
  outline = [
    Point(0, 0),
    Point(1, 0),
    Point(3, 0),
    Point(3, 0),
    Point(2, 2),
    Point(3, 3),
    Point(0, 3),
  ]
  shape = Polygon(each(outline, outline.reversed()), [[Point(0, 1), Point(1, 1), Point(1, 2)]])
  grid = List.filled_by(25, at => Point(at / 5 - 1, at % 5))
  for a in grid {
    for b in grid {
      for c in grid {
        expect place_strokes(shape, [a, b, c]) == find_legs(Overlay(shape, list_strokes([a, b, c])))
      }
    }
  }
}
