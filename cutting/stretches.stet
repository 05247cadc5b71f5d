// Divides a blade into the stretches that are inside a polygon, outside it and on its border.

import ../exact/plane { Point, is_before }
import ./darts { Dart }
import ./overlay { Overlay }
import ./polygon { Place, Polygon }

// A part of the blade that stays in one place. The edge from its point n to the next lies on the
// blade's segment first_segment + n.
pub data Stretch { place: Place, points: List<Point>, first_segment: Size }

// A part of one of the blade's segments, which goes on until the next leg or the segment's end.
data Leg { start: Point, place: Place }

pub fn find_stretches(overlay: Overlay, shape: Polygon, blade: [Point]) -> List<Stretch> {
  claim joins_into(result, blade)

  if blade.is_empty() { return [] }

  legs = legs_by_segment(overlay, blade.size - 1)
  first_place = match legs.first_where(each => not each.is_empty()) {
    some(first_legs) => first_legs[0].place
    none => shape.locate(blade[0])  // The blade never moves.
  }

  join_legs(blade, legs, first_place)
}

// Returns each segment's legs, in the order that the blade passes them.
fn legs_by_segment(overlay: Overlay, segment_count: Size) -> List<List<Leg>> {
  var legs = List.filled(segment_count, List<Leg>())
  for number, link in overlay.arrangement.links {
    for at in link.segments {
      edge = overlay.edges[at]
      :blade(segment) = edge.origin else continue
      dart = if is_before(edge.start, edge.end) {
        Dart.rightward(number)
      } else {
        Dart.leftward(number)
      }

      legs[segment].push(Leg { start: overlay.start_of(dart), place: overlay.place_of(dart) })
    }
  }

  // The links came from left to right.
  for edge in overlay.edges {
    if edge.origin is :blade(segment) and is_before(edge.end, edge.start) {
      legs[segment].reverse()
    }
  }

  legs
}

// Follows the blade, and begins a new stretch wherever the place changes.
fn join_legs(blade: [Point], legs: [List<Leg>], first_place: Place) -> List<Stretch> {
  require blade.size == legs.size + 1
  claim joins_into(result, blade)

  var stretches: List<Stretch> = [
    Stretch { place: first_place, points: [blade[0]], first_segment: 0 },
  ]
  for segment, segment_legs in legs {
    // So far, the stretches join into the part of the blade that comes before this segment.
    invariant reaches(stretches, blade, segment)
    invariant end_of(stretches[stretches.size - 1]) == blade[segment]

    for at, leg in segment_legs {
      invariant reaches(stretches, blade, segment)

      last = stretches.size - 1
      if leg.place == stretches[last].place { continue }

      joint = if at == 0 { blade[segment] } else { leg.start }
      if at > 0 { stretches[last].points.push(copy joint) }
      stretches.push(Stretch { place: leg.place, points: [joint], first_segment: segment })
    }

    stretches[stretches.size - 1].points.push(copy blade[segment + 1])
  }

  stretches
}

// The stretches lead from the blade's first point to its last, through all of its points in order.
// Their only other points are the joints between them.
pub spec fn joins_into(stretches: [Stretch], blade: [Point]) -> Bool {
  if blade.is_empty() { return stretches.is_empty() }

  reaches(stretches, blade, blade.size - 1)
    and end_of(stretches[stretches.size - 1]) == blade[blade.size - 1]
}

// The stretches follow the blade from its start, and have finished this many of its segments.
spec fn reaches(stretches: [Stretch], blade: [Point], segment: Int) -> Bool {
  stretches.size > 0
    and (every stretch in stretches { follows(stretch, blade) })
    and (every at in 1..stretches.size { leads_to(stretches[at - 1], stretches[at], blade) })
    and stretches[0].first_segment == 0
    and stretches[0].points.first() == blade.first()
    and next_segment(stretches[stretches.size - 1]) == segment
}

// Between its two ends, a stretch has just the blade's own points.
spec fn follows(stretch: Stretch, blade: [Point]) -> Bool {
  stretch.points.size > 0
    and next_segment(stretch) < blade.size
    and every at in 1..stretch.points.size - 1 {
      stretch.points[at] == blade[stretch.first_segment + at]
    }
}

// Two stretches in different places meet, either within a segment or at one of the blade's points.
spec fn leads_to(earlier: Stretch, later: Stretch, blade: [Point]) -> Bool {
  share_a_segment = later.first_segment == next_segment(earlier) - 1
  meet_at_a_point = later.first_segment == next_segment(earlier)
    and later.points.first() == blade.get(later.first_segment)
  earlier.place != later.place
    and end_of(earlier) == later.points.first()
    and (share_a_segment or meet_at_a_point)
}

spec fn next_segment(stretch: Stretch) -> Int { stretch.first_segment + stretch.points.size - 1 }

spec fn end_of(stretch: Stretch) -> Point? { stretch.points.last() }
