// Says by the model whether rings make a valid polygon, and whether a refusal of them is true.

import knife { InvalidPolygon, Origin, Point, Ring }
import ./model { Spot, Wall }

// No edges overlap, each ring winds once and one way, the holes are inside the outline and outside
// each other, and what's left is connected.
pub fn is_valid(rings: [List<Point>]) -> Bool {
  borders = rings.map(ring => model.walls_around(ring))
  walls = borders.flat_map(border => border.filter(wall => wall.start != wall.end))
  for wall in walls {
    if wall.samples(walls).any(spot => walls.count(other => other.has(spot)) > 1) { return false }
  }

  cells = model.cells_between(walls)
  for border in borders {
    windings =
      Set.of(cells.map(cell => model.winding(border, cell.center)).filter(turns => turns != 0))
    if windings.keys() is not ([1] | [-1]) { return false }
  }

  if cells.any(cell => has_stray_hole(cell.center, borders)) { return false }

  inside = cells.filter(cell => model.encloses(walls, cell.center))
  model.rooms(inside, walls).all(room => room == 0)
}

fn walls_of(ring: Ring, rings: [List<Point>]) -> List<Wall> {
  model.walls_around(rings[if ring is :hole(hole) { hole + 1 } else { 0 }])
}

fn wall_of(origin: Origin, rings: [List<Point>]) -> Wall {
  :shape(ring, edge) = origin else panic("a polygon has no blade")
  walls_of(ring, rings)[edge]
}

pub fn is_true_of(problem: InvalidPolygon, rings: [List<Point>]) -> Bool {
  borders = rings.map(ring => model.walls_around(ring))
  walls = borders.flat_map(border => copy border)
  match problem {
    :too_few_corners(ring) => walls_of(ring, rings).count(wall => wall.start != wall.end) < 3
    :edges_overlap(first, second) => {
      (a, b) = (wall_of(first, rings), wall_of(second, rings))
      on_both = [a.start, a.end, b.start, b.end].filter(spot => a.has(spot) and b.has(spot))
      first != second and Set.of(on_both).size > 1
    }
    :edges_cross(point) => model.cross_at(borders, Spot.of(point))
    :misplaced_hole(hole) => model.cells_between(walls).any(cell => {
      model.encloses(borders[hole + 1], cell.center) and has_stray_hole(cell.center, borders)
    })
    :disconnected => {
      cells = model.cells_between(walls)
      inside = cells.filter(cell => model.encloses(walls, cell.center))
      model.rooms(inside, walls).any(room => room != 0)
        and not cells.any(cell => has_stray_hole(cell.center, borders))
    }
  }
}

// Whether the spot is in two holes, or in a hole and outside the outline.
fn has_stray_hole(spot: Spot, borders: [List<Wall>]) -> Bool {
  borders[1..].count(hole => model.encloses(hole, spot)) > Int(model.encloses(borders[0], spot))
}
