// Checks that one addition of many blades takes about as long in any order.

import knife { Board, Fraction, Point, Polygon }
import ./figures { box, check, timed_add }

const columns = 200
const tile_count = 40_000

// The aim is twice as long. This leaves room for a busy machine.
const slack = 4

fn corner_of(tile: Int) -> (Int, Int) { (10 * (tile % columns), 10 * (tile / columns)) }

fn tiles() -> List<Polygon> {
  List.filled_by(tile_count, corner_of).map(((x, y)) => Polygon(box(x, y, x + 8, y + 8)))
}

fn blade_of(tile: Int) -> List<Point> {
  (x, y) = corner_of(tile)
  [Point(x + 4, y - 1), Point(x + 4, y + 9)]
}

fn check_saved_cuts() {
  var in_order = Board(tiles()), mixed = Board(tiles())
  usual = timed_add(edit in_order, List.filled_by(tile_count, blade_of))
  time = timed_add(edit mixed, List.filled_by(tile_count, at => blade_of(7919 * at % tile_count)))
  Console.print("saved cuts: in order {usual}, mixed {time}")

  check(mixed.pieces.size == 2 * tile_count, "each tile is in two")
  check(mixed.pieces.all(piece => piece.polygon().area() == Fraction(32)), "each piece is a half")
  check(mixed.pieces[2 * 7919].outline[1].origin == :blade(1, 0), "a cut names its blade")
  check(time < usual * slack, "a mixed order takes about as long")
}

fn main() { check_saved_cuts() }
