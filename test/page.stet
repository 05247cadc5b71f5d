// Times drags on a page of 2,000 letter Os, and checks that each letter's pieces add up to it.

import knife { Board, Fraction, Point, Polygon }
import math { tau }
import random { Rng }
import ./figures { check, exactly }

const rows = 40
const columns = 50
const pitch = 100.0  // From one letter to the next.
const drag_count = 300
const drag_size = 200
const drag_width = 5  // In letters.

// Nine in ten of the last drags have to meet this. A busy machine may hold up the others.
const time_limit = 100ms
const last_count = 50

// With floats, each coordinate uses all of its digits.
type Grid = integers | floats

fn Grid.point(self, x: F64, y: F64) -> Point {
  match self {
    :integers => exactly((x * pitch).round(), (y * pitch).round())
    :floats => exactly(x * pitch, y * pitch)
  }
}

fn oval(grid: Grid, letter: Int, radius: F64, size: Int) -> List<Point> {
  (x, y) = (F64(letter % columns) + 0.5, F64(letter / columns) + 0.5)
  List.filled_by(size, at => {
    angle = tau * F64(at) / F64(size)
    grid.point(x + 0.9 * radius * angle.cos(), y + radius * angle.sin())
  })
}

// It wavers along one row.
fn drag(grid: Grid, edit rng: Rng) -> List<Point> {
  x = rng.float() * F64(columns - drag_width)
  y = F64(rng.below(rows)) + 0.3 + 0.4 * rng.float()
  phase = tau * rng.float()
  List.filled_by(drag_size, at => {
    along = F64(drag_width * at) / F64(drag_size - 1)
    grid.point(x + along, y + 0.2 * (phase + 3.0 * along).sin())
  })
}

fn check_areas(board: Board) {
  var totals = List.filled(board.shapes.size, Fraction(0))
  for piece in board.pieces {
    totals[piece.shape] = totals[piece.shape].add(piece.polygon().area())
  }

  check(totals == board.shapes.map(Polygon.area), "the areas add up")
}

fn run(grid: Grid) {
  letters = List.filled_by(rows * columns, at => Polygon(oval(grid, at, 0.45, 30), [
    oval(grid, at, 0.25, 20),
  ]))
  var board = Board(letters), rng = random.new(1), times = List<Duration>(), corners = 0
  for _ in 0..drag_count {
    (blade, count) = (drag(grid, edit rng), board.pieces.size)
    started = Clock.monotonic()
    board.add(blade)
    corners = board.pieces.sum(piece => piece.outline.size)
    times.push(Clock.monotonic() - started)
    check(board.pieces.size >= count + drag_width - 1, "the drag misses no letter")
  }

  check_areas(board)
  (all, last) = (times.sorted(), times.last_items(last_count).sorted())
  Console.print(
    "{grid.name}: median {all[drag_count / 2]}, slowest {all[drag_count - 1]}, last {times[drag_count - 1]}, {board.pieces.size} pieces, {corners} corners"
  )

  check(last[last_count * 9 / 10] <= time_limit, "the last drags are quick")
}

fn main() {
  for grid in Grid.all { run(grid) }
}
