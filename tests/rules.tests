// Checks the rules in NOTES.md against the model, on many shapes and blades.

import knife { Cut, Edge, Fraction, Origin, Piece, Point, Polygon, Stretch }
import random { Rng }
import ./model { Ratio, Spot, Wall }
import ./shapes { box, path, random_path }

pub fn border_of(shape: Polygon) -> List<Wall> {
  model.walls_around(shape.outline) + shape.holes.flat_map(hole => model.walls_around(hole))
}

fn edges_of(piece: Piece) -> List<Edge> { piece.outline + piece.holes.flat_map(hole => copy hole) }

fn expect_same_area(shape: Polygon, pieces: [Piece]) {
  var total = Fraction(0)
  for piece in pieces { total = total.add(piece.polygon().area()) }
  expect total == shape.area()
}

// No piece's edge passes through a cell, so what's true of the cells' centers is true everywhere.
pub fn expect_one_piece_per_room(shape: Polygon, strokes: [Wall], pieces: [Polygon]) {
  border = border_of(shape)
  walls = border + strokes
  piece_borders = pieces.map(border_of)
  var inside = List<model.Cell>(), owners = List<Int>()
  for cell in model.cells_between(walls) {
    is_inside = model.encloses(border, cell.center)
    expect piece_borders.count(each => model.encloses(each, cell.center)) == Int(is_inside)
    owners.push(piece_borders.find_where(each => model.encloses(each, cell.center)) else continue)
    inside.push(cell)
  }

  rooms = model.rooms(inside, walls)
  for at, room in rooms { expect owners[at] == owners[room] }
  expect Set.of(rooms).size == pieces.size and Set.of(owners).size == pieces.size

  expect Ratio.of(shape.area()) == model.area_of(inside)
  for at, piece in pieces {
    cells = inside.filter(cell => model.encloses(piece_borders[at], cell.center))
    expect Ratio.of(piece.area()) == model.area_of(cells)
  }
}

fn source_of(origin: Origin, shape: Polygon, blade: [Point]) -> Wall {
  match origin {
    :shape(:outline, edge) => model.walls_around(shape.outline)[edge]
    :shape(:hole(hole), edge) => model.walls_around(shape.holes[hole])[edge]
    :blade(segment) => model.walls_along(blade)[segment]
  }
}

fn expect_true_origin(shape: Polygon, blade: [Point], edge: Edge) {
  wall = Wall { start: Spot.of(edge.start), end: Spot.of(edge.end) }
  source = source_of(edge.origin, shape, blade)
  expect source.has(wall.start) and source.has(wall.end)

  if edge.origin is :blade(segment) {
    earlier = border_of(shape) + model.walls_along(blade)[..segment]
    for spot in wall.samples(border_of(shape) + model.walls_along(blade)) {
      expect not earlier.any(other => other.start != other.end and other.has(spot))
    }
  }
}

fn expect_valid(shape: Polygon, piece: Piece) {
  polygon = piece.polygon()
  expect Polygon(polygon.outline, polygon.holes) == polygon
  expect polygon.edges().map(edge => edge.end) == edges_of(piece).map(edge => edge.end)
  expect polygon.is_clockwise == shape.is_clockwise
}

fn is_in_order(a: Point, b: Point) -> Bool { (a.x.compare(b.x), a.y.compare(b.y)) <= (0, 0) }

// Holes run the other way. Each ring starts at its leftmost corner, doesn't touch itself, and
// changes origin at every corner.
fn expect_tidy(piece: Piece) {
  polygon = piece.polygon()
  for hole in polygon.holes { expect Polygon(hole).is_clockwise != polygon.is_clockwise }
  for ring in [piece.outline] + piece.holes {
    for at, edge in ring {
      expect is_in_order(ring[0].start, edge.start)
      expect ring.count(other => other.start == edge.start) == 1
      expect edge.origin != ring[(at + 1) % ring.size].origin
    }
  }
}

// Walks along the blade, and expects each edge of each stretch to be the walk's next step.
fn expect_true_stretches(shape: Polygon, blade: [Point], stretches: [Stretch]) {
  border = border_of(shape)
  var remaining = model.walls_along(blade)
  for stretch in stretches {
    walls = model.walls_along(stretch.points)
    expect stretches.size == 1 or walls.any(wall => wall.start != wall.end)
    for at, wall in walls {
      edit rest = remaining[stretch.first_segment + at]
      expect wall.start == rest.start and rest.has(wall.end)
      rest.start = wall.end
      for spot in wall.samples(border) {
        expect model.place_of(border, spot) == stretch.place
        expect shape.locate(spot.point()) == stretch.place
      }
    }
  }

  expect remaining.all(rest => rest.start == rest.end)
}

pub fn checked_cut(shape: Polygon, blade: [Point]) -> Cut {
  cut = knife.cut(shape, blade)
  expect_same_area(shape, cut.pieces)
  expect_one_piece_per_room(shape, model.walls_along(blade), cut.pieces.map(Piece.polygon))
  for piece in cut.pieces {
    for edge in edges_of(piece) { expect_true_origin(shape, blade, edge) }
    expect_valid(shape, piece)
    if cut.pieces.size == 1 { expect piece.polygon() == shape } else { expect_tidy(piece) }
  }

  for at in 1..cut.pieces.size {
    expect is_in_order(cut.pieces[at - 1].outline[0].start, cut.pieces[at].outline[0].start)
  }

  expect_true_stretches(shape, blade, cut.stretches)
  expect knife.divide(shape, blade) == cut.stretches
  cut
}

// Dents a square and punches holes in it, and keeps each change that leaves it valid.
pub fn random_shape(edit rng: Rng, grid: Int) -> Polygon {
  square = box(0, 0, grid, grid)
  var shape = Polygon(if rng.chance(0.5) { square.reversed() } else { square })
  for _ in 0..rng.below(14) {
    var outline = copy shape.outline, holes = copy shape.holes
    if rng.chance(0.3) {
      outline.insert(rng.below(outline.size), random_path(edit rng, 1, grid)[0])
    } else {
      corner = random_path(edit rng, 1, grid - 2)[0]
      holes.push(random_path(edit rng, rng.between(3, 4), 2)
        .map(point => Point { x: point.x.add(corner.x), y: point.y.add(corner.y) }))
    }

    shape = Polygon(outline, holes) catch _ { continue }
  }

  shape
}

// It may reach just outside the grid.
pub fn random_blade(edit rng: Rng, grid: Int) -> List<Point> {
  List.filled_by(rng.below(10), _ => Point(rng.between(-1, grid + 1), rng.between(-1, grid + 1)))
}

test "the rules hold for a random cut, and for a second cut of one of its pieces" (seed: u64) {
  var rng = random.new(seed)
  grid = rng.between(2, 7)
  shape = random_shape(edit rng, grid)
  pieces = checked_cut(shape, random_blade(edit rng, grid)).pieces
  piece = pieces[rng.below(pieces.size)]
  _ = checked_cut(piece.polygon(), random_blade(edit rng, grid))
}

// Returns the point that's this share of the way from start to end.
pub fn toward(start: Point, end: Point, share: Fraction) -> Point {
  Point {
    x: start.x.add(end.x.sub(start.x).mul(share)),
    y: start.y.add(end.y.sub(start.y).mul(share)),
  }
}

// Each stroke runs along an edge that the first cut made, or aims at a corner that it made. It may
// fall short, stop there exactly or go past.
fn aimed_blade(edit rng: Rng, piece: Piece, grid: Int) -> List<Point> {
  edges = edges_of(piece)
  made = edges.filter(edge => edge.origin is :blade(_))
  var blade = List<Point>()
  for _ in 0..rng.between(1, 3) {
    edge = made[rng.below(made.size)]
    (target, other_end) = if rng.chance(0.5) {
      (edge.start, edge.end)
    } else {
      (edge.end, edge.start)
    }

    source = match rng.below(3) {
      0 => other_end
      1 => edges[rng.below(edges.size)].start
      else => random_path(edit rng, 1, grid)[0]
    }

    blade.push(toward(source, target, Fraction(rng.between(-1, 1), 3)))
    blade.push(toward(source, target, Fraction(rng.between(2, 4), 3)))
  }

  blade
}

test "the rules hold for a second cut through the corners and along the edges of the first" (
  seed: u64,
) {
  var rng = random.new(seed)
  grid = rng.between(2, 7)
  shape = random_shape(edit rng, grid)
  var pieces = List<Piece>()
  while pieces.size < 2 {
    pieces = knife.cut(shape, random_blade(edit rng, grid)).pieces
  }

  piece = pieces[rng.below(pieces.size)]
  _ = checked_cut(piece.polygon(), aimed_blade(edit rng, piece, grid))
}

test "the same blade again leaves each of its pieces whole" (seed: u64) {
  var rng = random.new(seed)
  (shape, blade) = (random_shape(edit rng, 6), random_blade(edit rng, 6))
  for piece in knife.cut(shape, blade).pieces {
    expect knife.cut(piece.polygon(), blade).pieces.map(each => each.polygon()) == [piece.polygon()]
  }
}

test "the rules hold for every three-point blade on a small shape whose hole touches its outline" {
  set_time_limit(120s)
  shape = Polygon(path([(0, 0), (3, 0), (2, 2), (3, 3), (0, 3)]), [path([(0, 1), (1, 1), (1, 2)])])
  grid = List.filled_by(16, at => Point(at / 4, at % 4))
  for a in grid {
    for b in grid {
      for c in grid { _ = checked_cut(shape, [a, b, c]) }
    }
  }
}

// Stretches and shifts the plane by amounts that are far beyond an Int, and the model.
pub fn distorted(point: Point) -> Point {
  huge = Fraction(Int.max_value(), 7).mul(Fraction(Int.max_value() - 2, 11))
  tiny = Fraction(3, Int.max_value()).mul(Fraction(5, Int.max_value() - 24))
  Point { x: point.x.mul(huge).add(tiny), y: point.y.mul(tiny).sub(huge) }
}

test "huge and tiny coordinates give the same cut, to scale" (seed: u64) {
  var rng = random.new(seed)
  (shape, blade) = (random_shape(edit rng, 6), random_blade(edit rng, 6))
  plain = knife.cut(shape, blade)
  scaled_shape = Polygon(shape.outline.map(distorted), shape.holes.map(hole => hole.map(distorted)))
  scaled = knife.cut(scaled_shape, blade.map(distorted))

  expect_same_area(scaled_shape, scaled.pieces)
  expect scaled.stretches
    == plain.stretches.map(each => Stretch { ..each, points: each.points.map(distorted) })
  expect scaled.pieces.map(edges_of) == plain.pieces.map(piece => {
    edges_of(piece)
      .map(edge => Edge { ..edge, start: distorted(edge.start), end: distorted(edge.end) })
  })
}

test "a long, tangled polyline has the same stretches stroke by stroke as all at once" (seed: u64) {
  var rng = random.new(seed)
  grid = rng.between(2, 7)
  shape = random_shape(edit rng, grid)

  // It may rest for a long time, even at its start.
  blade = random_path(edit rng, rng.between(30, 80), grid + 1)
    .flat_map(point => List.filled(if rng.chance(0.2) { rng.between(2, 40) } else { 1 }, point))
  stretches = knife.divide(shape, blade)
  expect_true_stretches(shape, blade, stretches)
  expect stretches == knife.cut(shape, blade).stretches
}
