// Refuses rings that don't bound one connected area. With those, it would be a guess which side of
// an edge is inside, or which edge a piece's border came from.

part of polygon

pub type InvalidPolygon =
  | too_few_corners(Ring)
  | edges_overlap(Origin, Origin)
  | edges_cross(Point)
  | misplaced_hole(Size)
  | disconnected

pub InvalidPolygon is Shown {
  fn text(self) -> Text {
    match self {
      :too_few_corners(ring) => "{ring} has fewer than three corners"
      :edges_overlap(first, second) => "{first} runs along {second}"
      :edges_cross(point) => "the polygon's edges cross at {point}"
      :misplaced_hole(hole) => "hole {hole} reaches outside the outline, or into another hole"
      :disconnected => "the rings touch in a way that splits the polygon into separate parts"
    }
  }
}

fn check_size(ring: Ring, points: [Point]) fails InvalidPolygon {
  var corners = 0
  for at, point in points {
    if point != points[(at + 1) % points.size] { corners += 1 }
  }

  if corners < 3 { fail :too_few_corners(ring) }
}

// Going up from below the polygon, each edge has to lead alternately into it and out of it. That's
// checked during the sweep, so a scribble is refused before all of its crossings have been found.
// Returns whether each ring runs clockwise.
fn check_layout(edges: [Edge]) -> Map<Ring, Bool> fails InvalidPolygon {
  segments = edges.map(edge => edge.segment())
  var sweep = Sweep(segments), windings = Map<Ring, Bool>(), is_inside_above = List<Bool>()
  while sweep.advance() {
    for link in sweep.arrangement.links[is_inside_above.size..] {
      if link.segments is [first, second, ..] {
        fail :edges_overlap(edges[first].origin, edges[second].origin)
      }

      :shape(ring, _) = edges[link.segments[0]].origin else panic("a polygon has no blade")
      runs_leftward = not segments[link.segments[0]].runs_rightward()

      // A ring encloses what's just above its first link.
      is_first = not windings.has(ring)
      encloses_above = windings.get_or_insert(ring, runs_leftward) == runs_leftward
      leads_in = encloses_above == (ring == :outline)
      is_inside_below = link.beneath is some(beneath) and is_inside_above[beneath]
      if leads_in == is_inside_below {
        if is_first and ring is :hole(hole) { fail :misplaced_hole(hole) }
        fail :edges_cross(sweep.arrangement.vertices.last() else panic("the sweep has advanced"))
      }

      is_inside_above.push(leads_in)
    }
  }

  check_connected(Faces.of(sweep.arrangement), is_inside_above)
  windings
}

fn check_connected(faces: Faces, is_inside_above: [Bool]) fails InvalidPolygon {
  for link, is_above in is_inside_above {
    inner_side = if is_above { Dart.rightward(link) } else { Dart.leftward(link) }
    if faces.left_of(inner_side) != faces.left_of(Dart.rightward(0)) { fail :disconnected }
  }
}
