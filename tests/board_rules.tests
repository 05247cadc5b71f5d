// Checks a board's rules against the model, and against the single cut.

import knife { Board, BoardEdge, Edge, Point, Polygon }
import random { Rng }
import ./helpers/board_checks { checked_add, expect_same_at_once, lines_of, rings_of }
import ./helpers/generators { aimed_stroke, distorted, random_blade, random_shape }
import ./helpers/model { Spot, Wall }
import ./helpers/shapes { box, notched_square, path }

// It's either a short random blade, or a stroke that's aimed at an edge or a slit.
fn next_blade(edit rng: Rng, board: Board, grid: Int) -> List<Point> {
  if rng.chance(0.5) {
    return copy random_blade(edit rng, grid).first_items(rng.between(2, 4))
  }

  lines = board.pieces.flat_map(lines_of)
  line = lines[rng.below(lines.size)]
  aimed_stroke(edit rng, (line.start, line.end), lines.map(one => one.start), grid)
}

fn random_board(edit rng: Rng, blade_count: Int) -> Board {
  grid = rng.between(2, 7)
  var board = Board(List.filled_by(2, _ => random_shape(edit rng, grid)))
  for _ in 0..blade_count { board.add(next_blade(edit rng, board, grid)) }
  board
}

test "the rules hold after each addition to a random board" (seed: u64) {
  var rng = random.new(seed)
  grid = rng.between(2, 7)
  var board = Board(List.filled_by(rng.between(1, 2), _ => random_shape(edit rng, grid)))
  for _ in 0..4 {
    blades = List.filled_by(rng.between(1, 2), _ => next_blade(edit rng, board, grid))
    checked_add(edit board, blades)
  }
}

test "the rules hold for every last stroke on a small shape that has a cut and a slit" {
  set_time_limit(120s)
  shape = notched_square()
  var start = Board([Polygon(each(shape.outline, shape.outline.reversed()), shape.holes)])
  start.add_all([path([(2, 0), (1, 3)]), path([(0, 3), (1, 2)])])
  grid = List.filled_by(16, at => Point(at / 4, at % 4))
  for a in grid {
    for b in grid {
      var board = copy start
      checked_add(edit board, [[a, b]])
    }
  }
}

test "the rules hold for blades through the middle of a clover-shaped hole" {
  clover = path([(-4, 0), (4, 0), (2, 4), (-2, -4), (2, -4), (-2, 4)])
  var board = Board([Polygon(path([(-9, -9), (9, -9), (9, 9), (-9, 9)]), [clover])])
  checked_add(edit board, [path([(0, 9), (0, -9)])])
  checked_add(edit board, [path([(-9, -3), (9, 3)])])
}

test "the rules hold for a stroke that ends on one of two holes that touch" {
  holes = [path([(3, 3), (4, 5), (5, 3)]), path([(4, 1), (5, 3), (5, 2)])]
  var board = Board([Polygon(box(0, 0, 9, 9), holes)])
  checked_add(edit board, [path([(8, -1), (8, 10)])])
  checked_add(edit board, [path([(4, 4), (4, 3)])])
}

test "many blades give the same pieces in turn as at once" (seed: u64) {
  var rng = random.new(seed)
  expect_same_at_once(random_board(edit rng, rng.below(25)))
}

// Names the edge as a single cut does, if the blades were its whole blade or its segments.
fn as_cut(edge: BoardEdge) -> Edge {
  Edge {
    start: edge.start,
    end: edge.end,
    origin: match edge.origin {
      :shape(ring, at) => :shape(ring, at)
      :blade(blade, segment) => :blade(blade + segment)
    },
  }
}

test "one blade gives the single cut's pieces, even a segment at a time" (seed: u64) {
  var rng = random.new(seed)
  grid = rng.between(2, 7)
  (shape, blade) = (random_shape(edit rng, grid), random_blade(edit rng, grid))
  var whole = Board([shape]), in_segments = Board([shape])
  whole.add(blade)
  for at in 1..blade.size { in_segments.add([blade[at - 1], blade[at]]) }

  expected = knife.cut(shape, blade).pieces.map(piece => [piece.outline] + piece.holes)
  for board in [whole, in_segments] {
    expect board.pieces.map(piece => rings_of(piece).map(ring => ring.map(as_cut))) == expected
  }
}

test "a long, winding blade gives the single cut's pieces, in additions of any size" (seed: u64) {
  var rng = random.new(seed)
  var x = 3, y = 3
  blade = List.filled_by(100, _ => {
    (x, y) = ((x + rng.between(-2, 2)).clamp(-1, 8), (y + rng.between(-2, 2)).clamp(-1, 8))
    Point(x, y)
  })

  (shape, size) = (random_shape(edit rng, 7), rng.between(10, 60))
  var board = Board([shape])
  for first in 0..blade.size by size {
    board.add(copy blade[first..].first_items(size + 1))
    board.add_all(List.filled(size - 1, List<Point>()))  // The next blade's number is its start's.
  }

  expect board.pieces.map(piece => rings_of(piece).map(ring => ring.map(as_cut)))
    == knife.cut(shape, blade).pieces.map(piece => [piece.outline] + piece.holes)
}

// Leaves out the corners where only the origin changes.
fn turns(ring: [BoardEdge]) -> List<Point> {
  var corners = List<Point>()
  for at, edge in ring {
    shortcut = Wall { start: Spot.of(edge.start), end: Spot.of(ring[(at + 1) % ring.size].end) }
    if not shortcut.has(Spot.of(edge.end)) { corners.push(edge.end) }
  }

  corners
}

test "the same lines separate the same areas, in any order, direction and blades" (seed: u64) {
  var rng = random.new(seed)
  board = random_board(edit rng, 8)
  var halves = List<List<Point>>()
  for wall in board.blades.flat_map(blade => model.walls_along(blade)) {
    for end in [wall.start, wall.end] { halves.push([wall.middle().point(), end.point()]) }
  }

  rng.shuffle(edit halves)
  var shuffled = Board(copy board.shapes)
  for half in halves {
    shuffled.add(if rng.chance(0.5) { half.reversed() } else { half })
  }

  expect shuffled.pieces.map(piece => rings_of(piece).map(ring => turns(ring)))
    == board.pieces.map(piece => rings_of(piece).map(ring => turns(ring)))
}

test "huge and tiny coordinates give the same board, to scale" (seed: u64) {
  var rng = random.new(seed)
  plain = random_board(edit rng, 4)
  var scaled = Board(plain.shapes.map(shape => {
    Polygon(shape.outline.map(distorted), shape.holes.map(hole => hole.map(distorted)))
  }))

  for blade in plain.blades { scaled.add(blade.map(distorted)) }

  expect scaled.pieces.map(lines_of) == plain.pieces.map(piece => {
    lines_of(piece)
      .map(line => BoardEdge { ..line, start: distorted(line.start), end: distorted(line.end) })
  })
}
