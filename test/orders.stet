// Checks that one addition of many blades takes about as long in any order.

import knife { Board, Fraction, Point, Polygon }
import random
import ./figures { box, check, timed_add }

const columns = 200
const tile_count = 40_000

// The aim is twice as long. This leaves room for a busy machine.
const slack = 4

fn corner_of(tile: Int) -> (Int, Int) { (10 * (tile % columns), 10 * (tile / columns)) }

fn tile_at(corner: (Int, Int)) -> Polygon {
  (x, y) = corner
  Polygon(box(x, y, x + 8, y + 8))
}

fn blade_at(corner: (Int, Int)) -> List<Point> {
  (x, y) = corner
  [Point(x + 4, y - 1), Point(x + 4, y + 9)]
}

fn check_saved_cuts() {
  corners = List.filled_by(tile_count, corner_of)
  blades = corners.map(blade_at)
  var in_order = Board(corners.map(tile_at)), mixed = copy in_order
  usual = timed_add(edit in_order, blades)
  time =
    timed_add(edit mixed, List.filled_by(tile_count, at => copy blades[7919 * at % tile_count]))
  Console.print("saved cuts: in order {usual}, mixed {time}")

  check(mixed.pieces.size == 2 * tile_count, "each tile is in two")
  check(mixed.pieces.all(piece => piece.polygon().area() == Fraction(32)), "each piece is a half")
  check(mixed.pieces[2 * 7919].outline[1].origin == :blade(1, 0), "a cut names its blade")
  check(time < usual * slack, "a mixed order takes about as long")
}

type Layout = row | column | diagonal | scattered | far_out | ever_wider

fn Layout.corner_of(self, tile: Int) -> (Int, Int) {
  (x, y) = corner_of(tile)
  match self {
    :row => (10 * tile, tile % 7)
    :column => (tile % 7, 10 * tile)
    :diagonal => (10 * tile, -10 * tile)
    :scattered => (x * 1000 + tile * tile % 9973, y * 1000 + tile * tile % 9967)
    :far_out => (x + (1 << 62), y - (1 << 62))  // Floats can hardly tell these apart.
    :ever_wider => (x * x * x, y * y * y)
  }
}

// Each blade meets only its own tile, so the whole should cost about what its parts do.
fn check_shuffled(layout: Layout) {
  var corners = List.filled_by(tile_count / 2, tile => layout.corner_of(tile)), parts = 0s
  for part in corners.chunks(10) {
    var small = Board(part.map(tile_at))
    parts += timed_add(edit small, part.map(blade_at))
  }

  var board = Board(corners.map(tile_at)), rng = random.new(1)
  rng.shuffle(edit corners)
  whole = timed_add(edit board, corners.map(blade_at))
  Console.print("{layout.name}: parts {parts}, shuffled whole {whole}")

  check(board.pieces.size == 2 * corners.size, "each tile is in two")
  check(whole < parts * slack + 250ms, "the whole takes about as long as its parts")
}

fn main() {
  for layout in Layout.all { check_shuffled(layout) }
  check_saved_cuts()
}
