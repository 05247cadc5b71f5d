// The stretches of a blade that are inside a polygon, outside it and on its border.

import ../../exact/plane { Point }
import ../../exact/shapes { Segment, strokes_of }
import ../polygon { Place, Polygon, place_in }
import ./legs { Leg, are_legs, is_course, is_part, joint, keeps_place }

// A part of the blade that stays in one place. The edge from its point n to the next lies on the
// blade's segment first_segment + n.
pub data Stretch { place: Place, points: List<Point>, first_segment: Size }

// Joins the legs of each of the blade's segments.
pub fn join_legs(course: [List<Leg>], shape: Polygon, blade: [Point]) -> List<Stretch> {
  proved require blade.size > 0 and is_course(course, strokes_of(blade), shape.border())
  claim joins_into(result, blade) and are_in_place(result, shape, blade)

  prove every segment, legs in course { are_legs(legs, stroke_at(blade, segment), shape.border()) }
  prove never_moves(blade) == every legs in course { legs.is_empty() }

  first_place = match course.first_where(legs => not legs.is_empty()) {
    some(legs) => legs[0].place
    none => shape.locate(blade[0])  // The blade never moves.
  }

  var stretches: List<Stretch> = [
    Stretch { place: first_place, points: [blade[0]], first_segment: 0 },
  ]
  for segment, legs in course {
    // So far, the stretches join into the part of the blade that comes before this segment.
    invariant lead_up_to(stretches, blade, segment, shape.border())
    invariant if any earlier in course[..segment] { not earlier.is_empty() } {
      have_length(stretches)
    } else {
      is_only_in(stretches, first_place)
    }

    follow_legs(edit stretches, legs, segment, blade, proof_only(shape.border()))
  }

  stretches
}

// Follows one of the blade's segments, and begins a new stretch wherever the place changes.
fn follow_legs(
  edit stretches: List<Stretch>,
  legs: [Leg],
  segment: Size,
  blade: [Point],
  border: ProofOnly<List<Segment>>,
) {
  spec stroke = stroke_at(blade, segment)

  proved require segment + 1 < blade.size and are_legs(legs, stroke, border)
  proved require lead_up_to(stretches, blade, segment, border)
  proved require have_length(stretches) or legs.is_empty() or is_only_in(stretches, legs[0].place)
  claim if have_length(old stretches) or not legs.is_empty() { have_length(stretches) }
  claim every stretch in stretches { is_placed(stretch, border, blade) }
  claim if legs.is_empty() {
    stretches.size == old stretches.size and stretches[0].place == (old stretches)[0].place
  }

  claim reaches(stretches, blade, segment + 1) and tip_of(stretches) == blade[segment + 1]

  for at, leg in legs {
    invariant reaches(stretches, blade, segment)
    invariant legs.is_empty() or have_length(stretches[..stretches.size - 1])
    invariant has_length(stretches[stretches.size - 1].points)
      or if at == 0 {
        identical(stretches, old stretches)
      } else {
        tip_of(stretches) != joint(legs, at, stroke.end)
      }

    invariant stretches[stretches.size - 1].points.size == 1 or tip_of(stretches) == blade[segment]
    invariant tip_of(stretches) is some(tip)
      and stroke.has_in_order(tip, joint(legs, at, stroke.end))
      and keeps_place(
        stretches[stretches.size - 1].place,
        tip,
        joint(legs, at, stroke.end),
        stroke,
        border,
      )

    prove is_part(leg.place, leg.start, joint(legs, at + 1, stroke.end), stroke, border)
    if leg.place == stretches[stretches.size - 1].place { continue }

    if at > 0 {
      stretches[stretches.size - 1].extend(leg.start, proof_only(blade), border)
    }

    stretches.push(Stretch { place: leg.place, points: [leg.start], first_segment: segment })
  }

  stretches[stretches.size - 1].extend(blade[segment + 1], proof_only(blade), border)
}

fn Stretch.extend(
  edit self,
  point: Point,
  blade: ProofOnly<List<Point>>,
  border: ProofOnly<List<Segment>>,
) {
  proved require stays_on(self, blade) and 0 <= next_segment(self) < blade.size - 1
  proved require end_of(self) is some(tip)
    and stroke_at(blade, next_segment(self)).has_in_order(tip, point)
  proved require is_placed(self, border, blade)
  proved require end_of(self) is some(tip)
    and keeps_place(@place, tip, point, stroke_at(blade, next_segment(self)), border)
  claim stays_on(self, blade) and is_placed(self, border, blade)
  claim has_length(@points) == (has_length(old @points) or end_of(old self) != point)
  claim @points == old @points + [point]
    and @place == old @place
    and @first_segment == old @first_segment

  @points.push(copy point)
}

// The stretches lead from the blade's first point to its last, through all of its points in order.
// Their only other points are the joints between them, which are on the blade too, in order.
pub spec fn joins_into(stretches: [Stretch], blade: [Point]) -> Bool {
  if blade.is_empty() { return stretches.is_empty() }

  reaches(stretches, blade, blade.size - 1)
    and end_of(stretches[stretches.size - 1]) == blade[blade.size - 1]
}

// Each stretch has some length, and is wholly where it says. If the blade has no length, that's
// where its one point is.
pub spec fn are_in_place(stretches: [Stretch], shape: Polygon, blade: [Point]) -> Bool {
  every stretch in stretches {
    is_placed(stretch, shape.border(), blade)
      and if never_moves(blade) {
        stretch.place == place_in(shape.border(), blade[0])
      } else {
        has_length(stretch.points)
      }
  }
}

// The stretches join into the part of the blade that comes before this segment, and are in place.
spec fn lead_up_to(stretches: [Stretch], blade: [Point], segment: Int, border: [Segment]) -> Bool {
  reaches(stretches, blade, segment)
    and tip_of(stretches) == blade[segment]
    and every stretch in stretches { is_placed(stretch, border, blade) }
}

spec fn have_length(stretches: [Stretch]) -> Bool {
  every stretch in stretches { has_length(stretch.points) }
}

spec fn has_length(points: [Point]) -> Bool {
  opaque

  any point in points { point != points[0] }
}

spec fn is_only_in(stretches: [Stretch], place: Place) -> Bool {
  stretches.size == 1 and stretches[0].place == place
}

spec fn never_moves(blade: [Point]) -> Bool {
  blade.size > 0 and every point in blade { point == blade[0] }
}

spec fn is_placed(stretch: Stretch, border: [Segment], blade: [Point]) -> Bool {
  opaque

  claim if stretch.points.size == 1 { result }

  every at in 0..stretch.points.size - 1 {
    (start, end) = (stretch.points[at], stretch.points[at + 1])
    stretch.first_segment + at + 1 < blade.size
      and keeps_place(
        stretch.place,
        start,
        end,
        stroke_at(blade, stretch.first_segment + at),
        border,
      )
  }
}

// The stretches follow the blade from its start, and have finished this many of its segments.
spec fn reaches(stretches: [Stretch], blade: [Point], segment: Int) -> Bool {
  stretches.size > 0
    and (every stretch in stretches { follows(stretch, blade) and stays_on(stretch, blade) })
    and (every at in 1..stretches.size { leads_to(stretches[at - 1], stretches[at], blade) })
    and stretches[0].first_segment == 0
    and stretches[0].points.first() == blade.first()
    and next_segment(stretches[stretches.size - 1]) == segment
}

// Between its two ends, a stretch has just the blade's own points.
spec fn follows(stretch: Stretch, blade: [Point]) -> Bool {
  stretch.points.size > 0
    and next_segment(stretch) < blade.size
    and every at in 1..stretch.points.size - 1 {
      stretch.points[at] == blade[stretch.first_segment + at]
    }
}

// Each edge of the stretch is a part of the segment that it names, and goes the same way.
spec fn stays_on(stretch: Stretch, blade: [Point]) -> Bool {
  opaque

  claim if stretch.points.size == 1 { result }

  every at in 0..stretch.points.size - 1 {
    stretch.first_segment + at + 1 < blade.size
      and stroke_at(blade, stretch.first_segment + at)
        .has_in_order(stretch.points[at], stretch.points[at + 1])
  }
}

spec fn stroke_at(blade: [Point], segment: Int) -> Segment {
  Segment { start: blade[segment], end: blade[segment + 1] }
}

// Two stretches in different places meet, either within a segment or at one of the blade's points.
spec fn leads_to(earlier: Stretch, later: Stretch, blade: [Point]) -> Bool {
  share_a_segment = later.first_segment == next_segment(earlier) - 1
  meet_at_a_point = later.first_segment == next_segment(earlier)
    and later.points.first() == blade.get(later.first_segment)
  earlier.place != later.place
    and end_of(earlier) == later.points.first()
    and (share_a_segment or meet_at_a_point)
}

spec fn next_segment(stretch: Stretch) -> Int { stretch.first_segment + stretch.points.size - 1 }

spec fn end_of(stretch: Stretch) -> Point? { stretch.points.last() }

spec fn tip_of(stretches: [Stretch]) -> Point? { end_of(try stretches.last()) }
