// Slow, plain geometry. It shares no code or method with the package: it slices the plane into
// vertical strips, so that each strip is a stack of trapezoids.

import big { Integer }
import knife

pub data Ratio { top: Integer, bottom: Integer }

fn Ratio.new(top: Integer, bottom: Integer) -> Ratio {
  factor = top.magnitude.gcd(bottom.magnitude).to_integer().mul_int(bottom.sign())
  Ratio { top: quotient(top, factor), bottom: quotient(bottom, factor) }
}

fn quotient(a: Integer, b: Integer) -> Integer {
  a.div_rem_floor(b)?.quotient else panic("the model divided by 0")
}

fn Ratio.whole(number: Int) -> Ratio {
  Ratio { top: Integer.from_int(number), bottom: Integer.from_int(1) }
}

// It isn't reduced, so it only equals one of the model's numbers if it came in lowest terms.
pub fn Ratio.of(number: knife.Fraction) -> Ratio {
  Ratio { top: number.numerator(), bottom: number.denominator() }
}

fn Ratio.fraction(self) -> knife.Fraction {
  knife.Fraction.from_big(@top, @bottom) else panic("a denominator isn't 0")
}

fn Ratio.sign(self) -> Int { @top.sign() }

fn Ratio.add(self, other: Ratio) -> Ratio {
  Ratio(@top.mul(other.bottom).add(other.top.mul(@bottom)), @bottom.mul(other.bottom))
}

fn Ratio.sub(self, other: Ratio) -> Ratio { @add(Ratio { ..other, top: other.top.neg() }) }
fn Ratio.mul(self, other: Ratio) -> Ratio { Ratio(@top.mul(other.top), @bottom.mul(other.bottom)) }
fn Ratio.div(self, other: Ratio) -> Ratio { Ratio(@top.mul(other.bottom), @bottom.mul(other.top)) }
fn is_less(a: Ratio, b: Ratio) -> Bool { a.top.mul(b.bottom).compare(b.top.mul(a.bottom)) < 0 }
fn mean(a: Ratio, b: Ratio) -> Ratio { a.add(b).div(Ratio.whole(2)) }

// Returns the gaps between these numbers, in order.
fn gaps(take numbers: List<Ratio>) -> List<(Ratio, Ratio)> {
  numbers.sort_with(is_less)
  numbers.dedup()
  List.filled_by(max(numbers.size - 1, 0), at => (numbers[at], numbers[at + 1]))
}

// Walks up through the step's multiples from below the number, for as long as that's no further
// off.
fn nearest_multiple(number: Ratio, step: Ratio) -> Ratio {
  var multiple = Ratio.whole(0)
  while is_less(number, multiple) { multiple = multiple.sub(step) }
  while not is_less(number.sub(multiple), multiple.add(step).sub(number)) {
    multiple = multiple.add(step)
  }

  multiple
}

pub data Spot { x: Ratio, y: Ratio }

pub fn Spot.of(point: knife.Point) -> Spot { Spot { x: Ratio.of(point.x), y: Ratio.of(point.y) } }

pub fn Spot.point(self) -> knife.Point { knife.Point { x: @x.fraction(), y: @y.fraction() } }

pub fn Spot.on_grid(self, step: Ratio) -> Spot {
  Spot { x: nearest_multiple(@x, step), y: nearest_multiple(@y, step) }
}

fn Spot.sub(self, other: Spot) -> Spot { Spot { x: @x.sub(other.x), y: @y.sub(other.y) } }
fn cross(a: Spot, b: Spot) -> Ratio { a.x.mul(b.y).sub(a.y.mul(b.x)) }
fn dot(a: Spot, b: Spot) -> Ratio { a.x.mul(b.x).add(a.y.mul(b.y)) }

pub data Wall { start: Spot, end: Spot }

pub fn walls_along(points: [knife.Point]) -> List<Wall> {
  spots = points.map(Spot.of)
  List.filled_by(max(spots.size - 1, 0), at => Wall { start: spots[at], end: spots[at + 1] })
}

pub fn walls_around(ring: [knife.Point]) -> List<Wall> { walls_along(ring + ring.first_items(1)) }

pub fn border_of(shape: knife.Polygon) -> List<Wall> {
  walls_around(shape.outline) + shape.holes.flat_map(hole => walls_around(hole))
}

fn Wall.direction(self) -> Spot { @end.sub(@start) }

// Returns the spot that's this share of the way along.
fn Wall.at(self, share: Ratio) -> Spot {
  Spot { x: @start.x.add(@direction().x.mul(share)), y: @start.y.add(@direction().y.mul(share)) }
}

fn Wall.height_at(self, x: Ratio) -> Ratio { @at(x.sub(@start.x).div(@direction().x)).y }
fn Wall.spans(self, x: Ratio) -> Bool { is_less(x, @start.x) != is_less(x, @end.x) }

pub fn Wall.has(self, spot: Spot) -> Bool {
  (back, ahead) = (@start.sub(spot), @end.sub(spot))
  cross(back, ahead).sign() == 0 and dot(back, ahead).sign() <= 0
}

// Returns the shares of the way along at which it ends, or crosses another wall.
fn Wall.breaks(self, others: [Wall]) -> List<Ratio> {
  var shares: List<Ratio> = [Ratio.whole(0), Ratio.whole(1)]
  for other in others {
    turn = cross(@direction(), other.direction())
    if turn.sign() == 0 { continue }
    share = cross(other.start.sub(@start), other.direction()).div(turn)
    if share.sign() > 0 and is_less(share, Ratio.whole(1)) and other.has(@at(share)) {
      shares.push(share)
    }
  }

  shares
}

// Returns a spot from each of the parts that these closed rings' walls divide it into.
pub fn Wall.samples(self, border: [Wall]) -> List<Spot> {
  if @start == @end { return [] }
  gaps(@breaks(border)).map(((low, high)) => @at(mean(low, high)))
}

// Returns its parts in order, split wherever another wall crosses it or ends on it.
pub fn Wall.parts(self, others: [Wall]) -> List<Wall> {
  if @start == @end { return [] }

  ends = (others.map(other => other.start) + others.map(other => other.end))
    .filter(spot => @has(spot))
    .map(spot => dot(spot.sub(@start), @direction()).div(dot(@direction(), @direction())))
  gaps(@breaks(others) + ends).map(((low, high)) => Wall { start: @at(low), end: @at(high) })
}

pub fn Wall.middle(self) -> Spot {
  Spot { x: mean(@start.x, @end.x), y: mean(@start.y, @end.y) }
}

// How many times closed rings wind counterclockwise around a spot that isn't on them.
pub fn winding(border: [Wall], spot: Spot) -> Int {
  below = border.filter(wall => wall.spans(spot.x) and is_less(wall.height_at(spot.x), spot.y))
  below.sum(wall => wall.direction().x.sign())
}

pub fn encloses(border: [Wall], spot: Spot) -> Bool { winding(border, spot) % 2 != 0 }

pub fn place_of(border: [Wall], spot: Spot) -> knife.Place {
  if border.any(wall => wall.has(spot)) { return :border }
  if encloses(border, spot) { :inside } else { :outside }
}

// Orders directions by their angles. Those that point down come after those that point up.
fn is_sooner(a: Spot, b: Spot) -> Bool {
  halves = [a, b].map(way => (way.y.sign(), way.x.sign()) < (0, 0))
  if halves[0] == halves[1] { cross(a, b).sign() > 0 } else { halves[1] }
}

// Whether a ring goes through the spot from one side to the other of a ring, which may be itself.
pub fn cross_at(rings: [List<Wall>], spot: Spot) -> Bool {
  var passes = List<(Spot, Spot)>()  // The directions back and ahead.
  for ring in rings {
    walls = ring.filter(wall => wall.start != wall.end)
    for at, wall in walls {
      if wall.start == spot or not wall.has(spot) { continue }
      ahead = if wall.end == spot { walls[(at + 1) % walls.size].end } else { wall.end }
      passes.push((wall.start.sub(spot), ahead.sub(spot)))
    }
  }

  passes.any(((a, b)) => passes.any(((c, d)) => { is_within(a, c, b) and is_within(b, d, a) }))
}

// Whether turning counterclockwise from one direction to another passes the middle one.
fn is_within(from: Spot, middle: Spot, to: Spot) -> Bool {
  Int(is_sooner(from, middle)) + Int(is_sooner(middle, to)) + Int(is_sooner(to, from)) == 2
}

// A trapezoid that no wall passes through.
pub data Cell { left: Ratio, right: Ratio, floor: Wall, ceiling: Wall, center: Spot }

// They come strip by strip from left to right, and within a strip from bottom to top.
pub fn cells_between(walls: [Wall]) -> List<Cell> {
  var cells = List<Cell>()
  for (left, right) in gaps(
    walls.flat_map(wall => wall.breaks(walls).map(share => wall.at(share).x))
  ) {
    x = mean(left, right)
    by_height = Map.of(walls.filter(wall => wall.spans(x)), wall => (wall.height_at(x), wall))
    for (low, high) in gaps(by_height.keys()) {
      cells.push(Cell {
        left,
        right,
        floor: by_height[low],
        ceiling: by_height[high],
        center: Spot { x, y: mean(low, high) },
      })
    }
  }

  cells
}

// A trapezoid's area is its width times its height in the middle.
pub fn area_of(cells: [Cell]) -> Ratio {
  var area = Ratio.whole(0)
  for cell in cells {
    height = cell.ceiling.height_at(cell.center.x).sub(cell.floor.height_at(cell.center.x))
    area = area.add(cell.right.sub(cell.left).mul(height))
  }

  area
}

// Whether one can step out of the right side of one cell into the other.
fn opens_into(first: Cell, second: Cell, walls: [Wall]) -> Bool {
  x = first.right
  if x != second.left { return false }

  upright = walls.filter(wall => wall.start.x == x and wall.end.x == x)
  floors = [first, second].map(cell => cell.floor.height_at(x))
  ceilings = [first, second].map(cell => cell.ceiling.height_at(x))
  heights = floors + ceilings + upright.map(wall => wall.start.y) + upright.map(wall => wall.end.y)
  gaps(heights).any(((low, high)) => {
    y = mean(low, high)
    floors.all(floor => is_less(floor, y))
      and ceilings.all(ceiling => is_less(y, ceiling))
      and not upright.any(wall => wall.has(Spot { x, y }))
  })
}

// Labels each cell with the first cell that can be reached from it without passing a wall.
pub fn rooms(cells: [Cell], walls: [Wall]) -> List<Int> {
  var labels = List.filled_by(cells.size, at => at)
  for later, second in cells {
    for earlier, first in cells[..later] {
      if not opens_into(first, second, walls) { continue }
      (a, b) = (labels[earlier], labels[later])
      for edit label in labels {
        if label == max(a, b) { label = min(a, b) }
      }
    }
  }

  labels
}
