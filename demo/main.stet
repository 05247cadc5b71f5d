// Cuts a plate that has two holes, and lists the pieces and the blade's stretches. Given a file's
// name, it also draws the pieces there as SVG, with the plate's edges dark and the blade's red.

import io
import knife { Cut, Edge, Fraction, Piece, Point, Polygon, Stretch }
import markup

fn points(pairs: [(Int, Int)]) -> List<Point> { pairs.map(((x, y)) => Point(x, y)) }

fn main() {
  plate = Polygon(points([(20, 20), (180, 20), (190, 70), (170, 120), (20, 120)]), [
    points([(35, 85), (60, 85), (60, 105), (35, 105)]),
    points([(85, 50), (120, 55), (100, 85)]),
  ])

  blade = points([
    (5, 70),
    (55, 55),
    (70, 10),
    (100, 60),
    (90, 120),
    (120, 120),
    (165, 55),
    (140, 40),
    (130, 70),
    (195, 105),
    (180, 60),
  ])
  cut = knife.cut(plate, blade)

  for piece in cut.pieces { Console.print("a piece with area {piece.polygon().area()}") }
  for stretch in cut.stretches { Console.print("{stretch.place.name}: {stretch.points}") }

  if Env.args() is [file] { io.save("{file}", draw(cut).text()) }
}

fn draw(cut: Cut) -> Html {
  pieces = List.filled_by(cut.pieces.size, at => draw_piece(cut.pieces[at], hue: 40 + 67 * at))
  stretches = cut.stretches.map(draw_stretch)
  "<svg xmlns='http://www.w3.org/2000/svg' viewBox='0 0 210 140'>{pieces}{stretches}</svg>"
}

fn draw_piece(piece: Piece, hue: Int) -> Html {
  rings = [piece.outline] + piece.holes
  path = rings.map(ring => "M{ring.map(edge => coordinates(edge.start)).join(" ")}Z").join("")
  edges = rings.flat_map(ring => ring.map(draw_edge))
  "<path d='{path}' fill='hsl({hue} 55% 80%)' fill-rule='evenodd'/>{edges}"
}

// The dashes show the parts of the blade that made no edge.
fn draw_stretch(stretch: Stretch) -> Html {
  color = match stretch.place {
    :inside => "#d33"
    :outside => "#999"
    :border => "#fb0"
  }

  path = stretch.points.map(coordinates).join(" ")
  "<path d='M{path}' fill='none' stroke='{color}' stroke-dasharray='2'/>"
}

fn draw_edge(edge: Edge) -> Html {
  color = match edge.origin {
    :shape(_, _) => "#234"
    :blade(_) => "#d33"
  }

  "<path d='M{coordinates(edge.start)} {coordinates(edge.end)}' stroke='{color}'/>"
}

fn coordinates(point: Point) -> Text { "{pixels(point.x)},{pixels(point.y)}" }

// Round only to draw. The next cut should start from the exact corners.
fn pixels(number: Fraction) -> F64 { number.to_float() else panic("the plate is small") }
