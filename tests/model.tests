// Slow, plain geometry for small coordinates. It shares no arithmetic or method with the package:
// it slices the plane into vertical strips, so that each strip is a stack of trapezoids.

import knife

pub data Ratio { top: i128, bottom: i128 }

fn Ratio.new(top: i128, bottom: i128 = 1) -> Ratio {
  var common = top.abs(), rest = bottom.abs()
  while rest != 0 { (common, rest) = (rest, common % rest) }
  factor = common * bottom.sign()
  Ratio { top: top / factor, bottom: bottom / factor }
}

fn Ratio.of(number: knife.Fraction) -> Ratio {
  (some(top), some(bottom)) = (number.numerator().to_int(), number.denominator().to_int())
    else panic("too large for the model")
  Ratio { top, bottom }
}

fn Ratio.fraction(self) -> knife.Fraction { knife.Fraction(Int(@top), Int(@bottom)) }

fn Ratio.add(self, other: Ratio) -> Ratio {
  Ratio(@top * other.bottom + other.top * @bottom, @bottom * other.bottom)
}

fn Ratio.sub(self, other: Ratio) -> Ratio { @add(Ratio { ..other, top: -other.top }) }
fn Ratio.mul(self, other: Ratio) -> Ratio { Ratio(@top * other.top, @bottom * other.bottom) }
fn Ratio.div(self, other: Ratio) -> Ratio { Ratio(@top * other.bottom, @bottom * other.top) }
fn is_less(a: Ratio, b: Ratio) -> Bool { a.top * b.bottom < b.top * a.bottom }
fn mean(a: Ratio, b: Ratio) -> Ratio { a.add(b).div(Ratio(2)) }

// Returns the gaps between these numbers, in order.
fn gaps(take numbers: List<Ratio>) -> List<(Ratio, Ratio)> {
  numbers.sort_with(is_less)
  numbers.dedup()
  List.filled_by(max(numbers.size - 1, 0), at => (numbers[at], numbers[at + 1]))
}

pub data Spot { x: Ratio, y: Ratio }

pub fn Spot.of(point: knife.Point) -> Spot { Spot { x: Ratio.of(point.x), y: Ratio.of(point.y) } }

pub fn Spot.point(self) -> knife.Point { knife.Point { x: @x.fraction(), y: @y.fraction() } }

fn Spot.sub(self, other: Spot) -> Spot { Spot { x: @x.sub(other.x), y: @y.sub(other.y) } }
fn cross(a: Spot, b: Spot) -> Ratio { a.x.mul(b.y).sub(a.y.mul(b.x)) }
fn dot(a: Spot, b: Spot) -> Ratio { a.x.mul(b.x).add(a.y.mul(b.y)) }

pub data Wall { start: Spot, end: Spot }

pub fn walls_along(points: [knife.Point]) -> List<Wall> {
  spots = points.map(Spot.of)
  List.filled_by(max(spots.size - 1, 0), at => Wall { start: spots[at], end: spots[at + 1] })
}

pub fn walls_around(ring: [knife.Point]) -> List<Wall> { walls_along(ring + ring.first_items(1)) }

fn Wall.direction(self) -> Spot { @end.sub(@start) }

// Returns the spot that's this share of the way along.
fn Wall.at(self, share: Ratio) -> Spot {
  Spot { x: @start.x.add(@direction().x.mul(share)), y: @start.y.add(@direction().y.mul(share)) }
}

fn Wall.height_at(self, x: Ratio) -> Ratio { @at(x.sub(@start.x).div(@direction().x)).y }
fn Wall.spans(self, x: Ratio) -> Bool { is_less(x, @start.x) != is_less(x, @end.x) }

pub fn Wall.has(self, spot: Spot) -> Bool {
  (back, ahead) = (@start.sub(spot), @end.sub(spot))
  cross(back, ahead).top == 0 and dot(back, ahead).top <= 0
}

// Returns the shares of the way along at which it ends, or crosses another wall.
fn Wall.breaks(self, others: [Wall]) -> List<Ratio> {
  var shares: List<Ratio> = [Ratio(0), Ratio(1)]
  for other in others {
    turn = cross(@direction(), other.direction())
    if turn.top == 0 { continue }
    share = cross(other.start.sub(@start), other.direction()).div(turn)
    if 0 < share.top < share.bottom and other.has(@at(share)) { shares.push(share) }
  }

  shares
}

// Returns a spot from each of the parts that these closed rings' walls divide it into.
pub fn Wall.samples(self, border: [Wall]) -> List<Spot> {
  if @start == @end { return [] }
  gaps(@breaks(border)).map(((low, high)) => @at(mean(low, high)))
}

// How many times closed rings wind counterclockwise around a spot that isn't on them.
pub fn winding(border: [Wall], spot: Spot) -> Int {
  below = border.filter(wall => wall.spans(spot.x) and is_less(wall.height_at(spot.x), spot.y))
  below.sum(wall => Int(wall.direction().x.top.sign()))
}

pub fn encloses(border: [Wall], spot: Spot) -> Bool { winding(border, spot) % 2 != 0 }

pub fn place_of(border: [Wall], spot: Spot) -> knife.Place {
  if border.any(wall => wall.has(spot)) { return :border }
  if encloses(border, spot) { :inside } else { :outside }
}

// A trapezoid that no wall passes through.
pub data Cell { left: Ratio, right: Ratio, floor: Wall, ceiling: Wall, center: Spot }

pub fn cells_between(walls: [Wall]) -> List<Cell> {
  var cells = List<Cell>()
  for (left, right) in gaps(
    walls.flat_map(wall => wall.breaks(walls).map(share => wall.at(share).x))
  ) {
    x = mean(left, right)
    by_height = Map.of(walls.filter(wall => wall.spans(x)), wall => (wall.height_at(x), wall))
    for (low, high) in gaps(by_height.keys()) {
      cells.push(Cell {
        left,
        right,
        floor: by_height[low],
        ceiling: by_height[high],
        center: Spot { x, y: mean(low, high) },
      })
    }
  }

  cells
}

// Whether one can step out of the right side of one cell into the other.
fn opens_into(first: Cell, second: Cell, walls: [Wall]) -> Bool {
  x = first.right
  if x != second.left { return false }

  upright = walls.filter(wall => wall.start.x == x and wall.end.x == x)
  floors = [first, second].map(cell => cell.floor.height_at(x))
  ceilings = [first, second].map(cell => cell.ceiling.height_at(x))
  heights = floors + ceilings + upright.map(wall => wall.start.y) + upright.map(wall => wall.end.y)
  gaps(heights).any(((low, high)) => {
    y = mean(low, high)
    floors.all(floor => is_less(floor, y))
      and ceilings.all(ceiling => is_less(y, ceiling))
      and not upright.any(wall => wall.has(Spot { x, y }))
  })
}

// Labels each cell with the first cell that can be reached from it without passing a wall.
pub fn rooms(cells: [Cell], walls: [Wall]) -> List<Int> {
  var labels = List.filled_by(cells.size, at => at)
  for later, second in cells {
    for earlier, first in cells[..later] {
      if not opens_into(first, second, walls) { continue }
      (a, b) = (labels[earlier], labels[later])
      for edit label in labels {
        if label == max(a, b) { label = min(a, b) }
      }
    }
  }

  labels
}
