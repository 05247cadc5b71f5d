// Checks a board's rules against the model, and against the single cut.

import knife { Board, BoardEdge, BoardOrigin, BoardPiece, Edge, Fraction, Point, Polygon }
import random { Rng }
import ./model { Spot, Wall }
import ./rules {
  border_of, distorted, expect_one_piece_per_room, random_blade, random_shape, toward,
}
import ./shapes { path }

fn wall_of(edge: BoardEdge) -> Wall { Wall { start: Spot.of(edge.start), end: Spot.of(edge.end) } }
fn rings_of(piece: BoardPiece) -> List<List<BoardEdge>> { [piece.outline] + piece.holes }
fn lines_of(piece: BoardPiece) -> List<BoardEdge> { rings_of(piece).join([]) + piece.slits }

data Input { wall: Wall, origin: BoardOrigin }

// Returns a shape's edges and the blades' segments, in the order in which they win an origin.
fn inputs_of(shape: Polygon, blades: [List<Point>]) -> List<Input> {
  var inputs = List<Input>()
  for ring, points in [shape.outline] + shape.holes {
    for at, wall in model.walls_around(points) {
      inputs.push(Input {
        wall,
        origin: :shape(if ring == 0 { :outline } else { :hole(ring - 1) }, at),
      })
    }
  }

  for blade, points in blades {
    for at, wall in model.walls_along(points) {
      inputs.push(Input { wall, origin: :blade(blade, at) })
    }
  }

  inputs
}

fn origin_at(spot: Spot, inputs: [Input]) -> BoardOrigin? {
  inputs.first_where(input => input.wall.has(spot))?.origin
}

fn expect_true_origins(piece: BoardPiece, inputs: [Input]) {
  for line in lines_of(piece) {
    for part in wall_of(line).parts(inputs.map(input => input.wall)) {
      expect origin_at(part.middle(), inputs) == line.origin
    }
  }
}

// Returns the parts of the blades, in order, without those that an earlier input runs along.
fn drawn_parts(inputs: [Input]) -> List<Input> {
  walls = inputs.map(input => input.wall)
  inputs
    .filter(input => input.origin is :blade(_, _))
    .flat_map(input => input.wall.parts(walls).map(wall => Input { wall, origin: input.origin }))
    .filter(part => origin_at(part.wall.middle(), inputs) == part.origin)
}

// The slits are just the parts that are inside the piece, and so not along its edges.
fn expect_true_slits(piece: BoardPiece, parts: [Input]) {
  border = border_of(piece.polygon())
  var slits = List<Input>()
  for part in parts {
    if model.place_of(border, part.wall.middle()) != :inside { continue }
    if edit slits.last() is some(last)
        and last.origin == part.origin
        and last.wall.end == part.wall.start {
      last.wall.end = part.wall.end
    } else {
      slits.push(part)
    }
  }

  expect piece.slits.map(slit => Input { wall: wall_of(slit), origin: slit.origin }) == slits
}

fn expect_within_parents(pieces: [BoardPiece], before: [BoardPiece], inputs: [Input]) {
  cells = model.cells_between(inputs.map(input => input.wall))
  for piece in pieces {
    expect before[piece.parent].shape == piece.shape
    (inner, outer) = (border_of(piece.polygon()), border_of(before[piece.parent].polygon()))
    for cell in cells {
      if model.encloses(inner, cell.center) { expect model.encloses(outer, cell.center) }
    }
  }
}

pub fn checked_add(edit board: Board, take blades: List<List<Point>>) {
  before = copy board.pieces
  board.add_all(blades)
  expect board.pieces.map(piece => piece.shape).is_sorted()

  strokes = board.blades.flat_map(blade => model.walls_along(blade))
  for number, shape in board.shapes {
    pieces = board.pieces.filter(piece => piece.shape == number)
    inputs = inputs_of(shape, board.blades)
    parts = drawn_parts(inputs)
    expect_one_piece_per_room(shape, strokes, pieces.map(BoardPiece.polygon))
    expect_within_parents(pieces, before, inputs)
    for piece in pieces {
      expect_true_origins(piece, inputs)
      expect_true_slits(piece, parts)
      polygon = piece.polygon()
      expect polygon
        == if pieces.size == 1 { shape } else { Polygon(polygon.outline, polygon.holes) }
    }
  }

  expect_same_at_once(board)
}

// Only the parents depend on how the blades were grouped into additions.
fn expect_same_at_once(board: Board) {
  var at_once = Board(copy board.shapes)
  at_once.add_all(copy board.blades)
  expect board.pieces.map(piece => (piece.shape, rings_of(piece), piece.slits))
    == at_once.pieces.map(piece => (piece.parent, rings_of(piece), piece.slits))
}

// Each stroke runs along an edge or a slit, or aims at its end. It may fall short, stop there
// exactly or go past.
fn next_blade(edit rng: Rng, board: Board, grid: Int) -> List<Point> {
  if rng.chance(0.5) {
    return copy random_blade(edit rng, grid).first_items(rng.between(2, 4))
  }

  lines = board.pieces.flat_map(lines_of)
  line = lines[rng.below(lines.size)]
  source = if rng.chance(0.5) { line.start } else { lines[rng.below(lines.size)].start }
  blade = [rng.between(-1, 1), rng.between(2, 4)].map(
    thirds => toward(source, line.end, Fraction(thirds, 3))
  )
  if rng.chance(0.5) { blade.reversed() } else { blade }
}

fn random_board(edit rng: Rng, blade_count: Int) -> Board {
  grid = rng.between(2, 7)
  var board = Board(List.filled_by(2, _ => random_shape(edit rng, grid)))
  for _ in 0..blade_count { board.add(next_blade(edit rng, board, grid)) }
  board
}

test "the rules hold after each addition to a random board" (seed: u64) {
  var rng = random.new(seed)
  grid = rng.between(2, 7)
  var board = Board(List.filled_by(rng.between(1, 2), _ => random_shape(edit rng, grid)))
  for _ in 0..4 {
    blades = List.filled_by(rng.between(1, 2), _ => next_blade(edit rng, board, grid))
    checked_add(edit board, blades)
  }
}

test "the rules hold for every last stroke on a small shape that has a cut and a slit" {
  set_time_limit(120s)
  outline = path([(0, 0), (3, 0), (2, 2), (3, 3), (0, 3)])
  var start = Board([Polygon(each(outline, outline.reversed()), [path([(0, 1), (1, 1), (1, 2)])])])
  start.add_all([path([(2, 0), (1, 3)]), path([(0, 3), (1, 2)])])
  grid = List.filled_by(16, at => Point(at / 4, at % 4))
  for a in grid {
    for b in grid {
      var board = copy start
      checked_add(edit board, [[a, b]])
    }
  }
}

test "the rules hold for blades through the middle of a clover-shaped hole" {
  clover = path([(-4, 0), (4, 0), (2, 4), (-2, -4), (2, -4), (-2, 4)])
  var board = Board([Polygon(path([(-9, -9), (9, -9), (9, 9), (-9, 9)]), [clover])])
  checked_add(edit board, [path([(0, 9), (0, -9)])])
  checked_add(edit board, [path([(-9, -3), (9, 3)])])
}

test "many blades give the same pieces in turn as at once" (seed: u64) {
  var rng = random.new(seed)
  expect_same_at_once(random_board(edit rng, rng.below(25)))
}

// Names the edge as a single cut does, if the blades were its whole blade or its segments.
fn as_cut(edge: BoardEdge) -> Edge {
  Edge {
    start: edge.start,
    end: edge.end,
    origin: match edge.origin {
      :shape(ring, at) => :shape(ring, at)
      :blade(blade, segment) => :blade(blade + segment)
    },
  }
}

test "one blade gives the single cut's pieces, even a segment at a time" (seed: u64) {
  var rng = random.new(seed)
  grid = rng.between(2, 7)
  (shape, blade) = (random_shape(edit rng, grid), random_blade(edit rng, grid))
  var whole = Board([shape]), in_segments = Board([shape])
  whole.add(blade)
  for at in 1..blade.size { in_segments.add([blade[at - 1], blade[at]]) }

  expected = knife.cut(shape, blade).pieces.map(piece => [piece.outline] + piece.holes)
  for board in [whole, in_segments] {
    expect board.pieces.map(piece => rings_of(piece).map(ring => ring.map(as_cut))) == expected
  }
}

test "a long, winding blade gives the single cut's pieces, in additions of any size" (seed: u64) {
  var rng = random.new(seed)
  var x = 3, y = 3
  blade = List.filled_by(100, _ => {
    (x, y) = ((x + rng.between(-2, 2)).clamp(-1, 8), (y + rng.between(-2, 2)).clamp(-1, 8))
    Point(x, y)
  })

  (shape, size) = (random_shape(edit rng, 7), rng.between(10, 60))
  var board = Board([shape])
  for first in 0..blade.size by size {
    board.add(copy blade[first..].first_items(size + 1))
    board.add_all(List.filled(size - 1, List<Point>()))  // The next blade's number is its start's.
  }

  expect board.pieces.map(piece => rings_of(piece).map(ring => ring.map(as_cut)))
    == knife.cut(shape, blade).pieces.map(piece => [piece.outline] + piece.holes)
}

// Leaves out the corners where only the origin changes.
fn turns(ring: [BoardEdge]) -> List<Point> {
  var corners = List<Point>()
  for at, edge in ring {
    shortcut = Wall { start: Spot.of(edge.start), end: Spot.of(ring[(at + 1) % ring.size].end) }
    if not shortcut.has(Spot.of(edge.end)) { corners.push(edge.end) }
  }

  corners
}

test "the same lines separate the same areas, in any order, direction and blades" (seed: u64) {
  var rng = random.new(seed)
  board = random_board(edit rng, 8)
  var halves = List<List<Point>>()
  for wall in board.blades.flat_map(blade => model.walls_along(blade)) {
    for end in [wall.start, wall.end] { halves.push([wall.middle().point(), end.point()]) }
  }

  rng.shuffle(edit halves)
  var shuffled = Board(copy board.shapes)
  for half in halves {
    shuffled.add(if rng.chance(0.5) { half.reversed() } else { half })
  }

  expect shuffled.pieces.map(piece => rings_of(piece).map(ring => turns(ring)))
    == board.pieces.map(piece => rings_of(piece).map(ring => turns(ring)))
}

test "huge and tiny coordinates give the same board, to scale" (seed: u64) {
  var rng = random.new(seed)
  plain = random_board(edit rng, 4)
  var scaled = Board(plain.shapes.map(shape => {
    Polygon(shape.outline.map(distorted), shape.holes.map(hole => hole.map(distorted)))
  }))

  for blade in plain.blades { scaled.add(blade.map(distorted)) }

  expect scaled.pieces.map(lines_of) == plain.pieces.map(piece => {
    lines_of(piece)
      .map(line => BoardEdge { ..line, start: distorted(line.start), end: distorted(line.end) })
  })
}
