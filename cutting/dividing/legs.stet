// The parts of one stroke that each stay in one place.

import ../../exact/plane { Point, side_of }
import ../../exact/shapes { Segment }
import ../polygon { Place, is_in_place }

// It ends where the next one starts, or else where its stroke ends.
pub data Leg { start: Point, place: Place }

// Goes on from `start` to `end`, and begins a new leg if that's in another place.
pub fn add_leg(
  edit legs: List<Leg>,
  place: Place,
  start: Point,
  end: ProofOnly<Point>,
  stroke: ProofOnly<Segment>,
  border: ProofOnly<List<Segment>>,
) {
  proved require lead_to(legs, start, stroke, border) and is_part(place, start, end, stroke, border)
  claim lead_to(legs, end, stroke, border)

  if legs.last()?.place != place { legs.push(Leg { start, place }) }
}

// Returns the legs of the stroke that runs the other way.
pub fn backward(legs: [Leg], stroke: Segment, border: ProofOnly<List<Segment>>) -> List<Leg> {
  proved require are_legs(legs, stroke, border)
  claim are_legs(result, Segment { start: stroke.end, end: stroke.start }, border)

  prove every at, leg in legs {
    is_part(
      leg.place,
      joint(legs, at + 1, stroke.end),
      leg.start,
      Segment { start: stroke.end, end: stroke.start },
      border,
    )
  } by {
    turns_around(leg.place, leg.start, joint(legs, at + 1, stroke.end), stroke, border)
  }

  List.filled_by(legs.size, at => Leg {
    start: if at == 0 { stroke.end } else { legs[legs.size - at].start },
    place: legs[legs.size - 1 - at].place,
  })
}

// It has each stroke's legs.
pub spec fn is_course(course: [List<Leg>], strokes: [Segment], border: [Segment]) -> Bool {
  course.size == strokes.size and every at, legs in course { are_legs(legs, strokes[at], border) }
}

// The legs lead from the stroke's start to its end.
pub spec fn are_legs(legs: [Leg], stroke: Segment, border: [Segment]) -> Bool {
  lead_to(legs, stroke.end, stroke, border)
}

pub spec fn lead_to(legs: [Leg], end: Point, stroke: Segment, border: [Segment]) -> Bool {
  opaque

  joint(legs, 0, end) == stroke.start
    and legs.is_empty() == (stroke.start == end)
    and every at, leg in legs {
      is_part(leg.place, leg.start, joint(legs, at + 1, end), stroke, border)
    }
}

// Where a leg starts, or where the last one ends.
pub spec fn joint(legs: [Leg], at: Int, end: Point) -> Point {
  if legs.get(at) is some(leg) { leg.start } else { end }
}

// It has some length, runs the way that the stroke does, and is in this place.
pub spec fn is_part(
  place: Place,
  start: Point,
  end: Point,
  stroke: Segment,
  border: [Segment],
) -> Bool {
  start != end
    and stroke.has_in_order(start, end)
    and keeps_place(place, start, end, stroke, border)
}

// The stroke is in this place all the way between two of its points.
pub spec fn keeps_place(
  place: Place,
  start: Point,
  end: Point,
  stroke: Segment,
  border: [Segment],
) -> Bool {
  opaque

  claim if start == end { result }

  part = Segment { start, end }
  every point: Point {
    if stroke.has(point) and part.spans(point) { is_in_place(point, stroke, place, border) }
  }
}

proof fn turns_around(place: Place, start: Point, end: Point, stroke: Segment, border: [Segment]) {
  spec turned = Segment { start: stroke.end, end: stroke.start }

  require is_part(place, start, end, stroke, border)

  claim is_part(place, end, start, turned, border)

  prove every point: Point {
    side_of(stroke.end, stroke.start, point) == -side_of(stroke.start, stroke.end, point)
  } by {
    stroke.turns_around(point)
  }

  prove every point: Point {
    is_in_place(point, turned, place, border) == is_in_place(point, stroke, place, border)
  }
}
