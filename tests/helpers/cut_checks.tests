// Checks a single cut against the model.

import knife { Cut, Edge, Fraction, Origin, Piece, Point, Polygon, Stretch }
import ./model { Ratio, Spot, Wall, border_of }

pub fn edges_of(piece: Piece) -> List<Edge> {
  piece.outline + piece.holes.flat_map(hole => copy hole)
}

pub fn expect_same_area(shape: Polygon, pieces: [Piece]) {
  var total = Fraction(0)
  for piece in pieces { total = total.add(piece.polygon().area()) }
  expect total == shape.area()
}

// No piece's edge passes through a cell, so what's true of the cells' centers is true everywhere.
pub fn expect_one_piece_per_room(shape: Polygon, strokes: [Wall], pieces: [Polygon]) {
  border = border_of(shape)
  walls = border + strokes
  piece_borders = pieces.map(border_of)
  var inside = List<model.Cell>(), owners = List<Int>()
  for cell in model.cells_between(walls) {
    is_inside = model.encloses(border, cell.center)
    expect piece_borders.count(each => model.encloses(each, cell.center)) == Int(is_inside)
    owners.push(piece_borders.find_where(each => model.encloses(each, cell.center)) else continue)
    inside.push(cell)
  }

  rooms = model.rooms(inside, walls)
  for at, room in rooms { expect owners[at] == owners[room] }
  expect Set.of(rooms).size == pieces.size and Set.of(owners).size == pieces.size

  expect Ratio.of(shape.area()) == model.area_of(inside)
  for at, piece in pieces {
    cells = inside.filter(cell => model.encloses(piece_borders[at], cell.center))
    expect Ratio.of(piece.area()) == model.area_of(cells)
  }
}

// A hole's first cell is at its leftmost corner, and lies below those of any higher hole that
// shares the corner. So the holes are in order just if their first cells are.
pub fn expect_holes_in_order(piece: Polygon) {
  borders = piece.holes.map(hole => model.walls_around(hole))
  cells = model.cells_between(borders.join([]))
  firsts = borders.map(border => {
    cells.find_where(cell => model.encloses(border, cell.center)) else panic("a hole has some area")
  })

  expect firsts == firsts.sorted()
}

fn source_of(origin: Origin, shape: Polygon, blade: [Point]) -> Wall {
  match origin {
    :shape(:outline, edge) => model.walls_around(shape.outline)[edge]
    :shape(:hole(hole), edge) => model.walls_around(shape.holes[hole])[edge]
    :blade(segment) => model.walls_along(blade)[segment]
  }
}

fn expect_true_origin(shape: Polygon, blade: [Point], edge: Edge) {
  wall = Wall { start: Spot.of(edge.start), end: Spot.of(edge.end) }
  source = source_of(edge.origin, shape, blade)
  expect source.has(wall.start) and source.has(wall.end)

  if edge.origin is :blade(segment) {
    earlier = border_of(shape) + model.walls_along(blade)[..segment]
    for spot in wall.samples(border_of(shape) + model.walls_along(blade)) {
      expect not earlier.any(other => other.start != other.end and other.has(spot))
    }
  }
}

fn expect_valid(shape: Polygon, piece: Piece) {
  polygon = piece.polygon()
  expect Polygon(polygon.outline, polygon.holes) == polygon
  expect polygon.edges().map(edge => edge.end) == edges_of(piece).map(edge => edge.end)
  expect polygon.is_clockwise == shape.is_clockwise
}

fn is_in_order(a: Point, b: Point) -> Bool { (a.x.compare(b.x), a.y.compare(b.y)) <= (0, 0) }

// Holes are in order, and run the other way. Each ring starts at its leftmost corner, doesn't touch
// itself, and changes origin at every corner.
fn expect_tidy(piece: Piece) {
  polygon = piece.polygon()
  expect_holes_in_order(polygon)
  for hole in polygon.holes { expect Polygon(hole).is_clockwise != polygon.is_clockwise }
  for ring in [piece.outline] + piece.holes {
    for at, edge in ring {
      expect is_in_order(ring[0].start, edge.start)
      expect ring.count(other => other.start == edge.start) == 1
      expect edge.origin != ring[(at + 1) % ring.size].origin
    }
  }
}

// Walks along the blade, and expects each edge of each stretch to be the walk's next step.
pub fn expect_true_stretches(shape: Polygon, blade: [Point], stretches: [Stretch]) {
  border = border_of(shape)
  var remaining = model.walls_along(blade)
  for stretch in stretches {
    walls = model.walls_along(stretch.points)
    expect stretches.size == 1 or walls.any(wall => wall.start != wall.end)
    for at, wall in walls {
      edit rest = remaining[stretch.first_segment + at]
      expect wall.start == rest.start and rest.has(wall.end)
      rest.start = wall.end
      for spot in wall.samples(border) {
        expect model.place_of(border, spot) == stretch.place
        expect shape.locate(spot.point()) == stretch.place
      }
    }
  }

  expect remaining.all(rest => rest.start == rest.end)
}

// Makes a cut, and expects every rule to hold for it.
pub fn checked_cut(shape: Polygon, blade: [Point]) -> Cut {
  cut = knife.cut(shape, blade)
  expect_same_area(shape, cut.pieces)
  expect_one_piece_per_room(shape, model.walls_along(blade), cut.pieces.map(Piece.polygon))
  for piece in cut.pieces {
    for edge in edges_of(piece) { expect_true_origin(shape, blade, edge) }
    expect_valid(shape, piece)
    if cut.pieces.size == 1 { expect piece.polygon() == shape } else { expect_tidy(piece) }
  }

  for at in 1..cut.pieces.size {
    expect is_in_order(cut.pieces[at - 1].outline[0].start, cut.pieces[at].outline[0].start)
  }

  expect_true_stretches(shape, blade, cut.stretches)
  expect knife.divide(shape, blade) == cut.stretches
  cut
}
