// Checks that a drag costs about what a single sweep of the whole drawing does, among pieces that
// fill little of their bounding boxes. They're tried as pieces of one shape, and as separate
// shapes.

import knife { Board, Fraction, Point, Polygon }
import random
import ./figures { check, circle, exactly, scribble, square, timed_add }

const line_count = 400

// This leaves room for a busy machine. Cutting each piece with all that's in its box costs far
// more.
const usual_slack = 8

// Where floats can't tell the points apart, each test is exact, and a drag costs some six sweeps.
const exact_slack = 24

// Each leaves the area within 2 of the origin in one piece.
type Pattern = strips | diamonds | chevrons | contours | arcs

fn Pattern.line(self, number: Int) -> List<Point> {
  size = 3 + 2 * number
  match self {
    :strips => {
      shift = size * (number % 2 * 2 - 1)
      [Point(shift - 999, -999), Point(shift + 999, 999)]
    }
    :diamonds => [Point(size, 0), Point(0, size), Point(-size, 0), Point(0, -size), Point(size, 0)]
    :chevrons => [Point(999, size), Point(-size, size), Point(-size, -999)]
    :contours => circle(F64(size), 60) + [Point(size, 0)]
    :arcs => List.filled_by(21, at => Point(100 * at - 1000, size + (at - 10) * (at - 10) * 5))
  }
}

type Drag = scribble | wave | dashes

fn Drag.blades(self) -> List<List<Point>> {
  wave = List.filled_by(2000, at => exactly(0.3 * F64(at) - 300.0, 300.0 * (F64(at) / 300.0).sin()))
  match self {
    :scribble => [scribble(100)]
    :wave => [wave]
    :dashes => {
      var dashes = wave.chunks(2).map(dash => copy dash), rng = random.new(1)
      rng.shuffle(edit dashes)
      dashes
    }
  }
}

fn far_out(point: Point) -> Point {
  offset = Fraction(1 << 62).mul(Fraction(1 << 10))
  Point { x: point.x.add(offset), y: point.y.sub(offset) }
}

fn run(
  name: Str,
  outline: List<Point>,
  lines: List<List<Point>>,
  drag: List<List<Point>>,
  slack: Int,
) {
  var board = Board([Polygon(copy outline)]), fresh = copy board
  usual = timed_add(edit fresh, lines + drag)
  board.add_all(copy lines)
  var apart = Board(board.pieces.map(piece => piece.polygon()))
  times = [timed_add(edit board, copy drag), timed_add(edit apart, copy drag)]
  Console.print("{name}: new board {usual}, pieces {times[0]}, shapes {times[1]}")

  areas = [fresh, board, apart].map(each => each.pieces.size)
  slits = [fresh, board, apart].map(each => each.pieces.sum(piece => piece.slits.size))
  check(Set.of(areas).size == 1 and Set.of(slits).size == 1, "each has as many pieces and slits")
  check(times.all(time => time < usual * slack + 100ms), "the drag costs about one sweep")
}

fn main() {
  for pattern in Pattern.all {
    lines = List.filled_by(line_count, number => pattern.line(number))
    for drag in Drag.all {
      run("{pattern.name}, {drag.name}", square(990), lines, drag.blades(), usual_slack)
    }
  }

  lines = List.filled_by(line_count, number => Pattern.diamonds.line(number).map(far_out))
  for drag in Drag.all {
    blades = drag.blades().map(blade => blade.map(far_out))
    run("diamonds far out, {drag.name}", square(990).map(far_out), lines, blades, exact_slack)
  }
}
