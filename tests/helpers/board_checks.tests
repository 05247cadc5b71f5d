// Checks a board against the model.

import knife { Board, BoardEdge, BoardOrigin, BoardPiece, Point, Polygon }
import ./cut_checks { expect_holes_in_order, expect_one_piece_per_room }
import ./model { Spot, Wall, border_of }

fn wall_of(edge: BoardEdge) -> Wall { Wall { start: Spot.of(edge.start), end: Spot.of(edge.end) } }
pub fn rings_of(piece: BoardPiece) -> List<List<BoardEdge>> { [piece.outline] + piece.holes }
pub fn lines_of(piece: BoardPiece) -> List<BoardEdge> { rings_of(piece).join([]) + piece.slits }

data Input { wall: Wall, origin: BoardOrigin }

// Returns a shape's edges and the blades' segments, in the order in which they win an origin.
fn inputs_of(shape: Polygon, blades: [List<Point>]) -> List<Input> {
  var inputs = List<Input>()
  for ring, points in [shape.outline] + shape.holes {
    for at, wall in model.walls_around(points) {
      inputs.push(Input {
        wall,
        origin: :shape(if ring == 0 { :outline } else { :hole(ring - 1) }, at),
      })
    }
  }

  for blade, points in blades {
    for at, wall in model.walls_along(points) {
      inputs.push(Input { wall, origin: :blade(blade, at) })
    }
  }

  inputs
}

fn origin_at(spot: Spot, inputs: [Input]) -> BoardOrigin? {
  inputs.first_where(input => input.wall.has(spot))?.origin
}

fn expect_true_origins(piece: BoardPiece, inputs: [Input]) {
  for line in lines_of(piece) {
    for part in wall_of(line).parts(inputs.map(input => input.wall)) {
      expect origin_at(part.middle(), inputs) == line.origin
    }
  }
}

// Returns the parts of the blades, in order, without those that an earlier input runs along.
fn drawn_parts(inputs: [Input]) -> List<Input> {
  walls = inputs.map(input => input.wall)
  inputs
    .filter(input => input.origin is :blade(_, _))
    .flat_map(input => input.wall.parts(walls).map(wall => Input { wall, origin: input.origin }))
    .filter(part => origin_at(part.wall.middle(), inputs) == part.origin)
}

// The slits are just the parts that are inside the piece, and so not along its edges.
fn expect_true_slits(piece: BoardPiece, parts: [Input]) {
  border = border_of(piece.polygon())
  var slits = List<Input>()
  for part in parts {
    if model.place_of(border, part.wall.middle()) != :inside { continue }
    if edit slits.last() is some(last)
        and last.origin == part.origin
        and last.wall.end == part.wall.start {
      last.wall.end = part.wall.end
    } else {
      slits.push(part)
    }
  }

  expect piece.slits.map(slit => Input { wall: wall_of(slit), origin: slit.origin }) == slits
}

fn expect_within_parents(pieces: [BoardPiece], before: [BoardPiece], inputs: [Input]) {
  cells = model.cells_between(inputs.map(input => input.wall))
  for piece in pieces {
    expect before[piece.parent].shape == piece.shape
    (inner, outer) = (border_of(piece.polygon()), border_of(before[piece.parent].polygon()))
    for cell in cells {
      if model.encloses(inner, cell.center) { expect model.encloses(outer, cell.center) }
    }
  }
}

// Makes an addition, and expects every rule to hold after it.
pub fn checked_add(edit board: Board, take blades: List<List<Point>>) {
  before = copy board.pieces
  board.add_all(blades)
  expect board.pieces.map(piece => piece.shape).is_sorted()

  strokes = board.blades.flat_map(blade => model.walls_along(blade))
  for number, shape in board.shapes {
    pieces = board.pieces.filter(piece => piece.shape == number)
    inputs = inputs_of(shape, board.blades)
    parts = drawn_parts(inputs)
    expect_one_piece_per_room(shape, strokes, pieces.map(BoardPiece.polygon))
    expect_within_parents(pieces, before, inputs)
    for piece in pieces {
      expect_true_origins(piece, inputs)
      expect_true_slits(piece, parts)
      polygon = piece.polygon()
      expect polygon
        == if pieces.size == 1 { shape } else { Polygon(polygon.outline, polygon.holes) }
      if pieces.size > 1 { expect_holes_in_order(polygon) }
    }
  }

  expect_same_at_once(board)
}

// Only the parents depend on how the blades were grouped into additions.
pub fn expect_same_at_once(board: Board) {
  var at_once = Board(copy board.shapes)
  at_once.add_all(copy board.blades)
  expect board.pieces.map(piece => (piece.shape, rings_of(piece), piece.slits))
    == at_once.pieces.map(piece => (piece.parent, rings_of(piece), piece.slits))
}
