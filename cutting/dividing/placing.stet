// Finds a blade's legs one stroke at a time, from just the sides that each one touches.
//
// Along a stroke's line, each side that crosses it leads in or out. Only the sides that touch the
// stroke do so between its ends, so the rest count the same all along it.

part placing_proofs

import ../../exact/counting { are_picked }
import ../../exact/plane { Line, Point, are_beside, is_before, precedes }
import ../../exact/shapes { Segment, encloses, list_strokes, runs_along, strokes_of, touches }
import ../../exact/track { Track, follow, list_tracks }
import ../polygon { Place, Polygon, is_in_place }
import ../sweep/sorting { sorted }
import ./contacts { find_contacts, lists_contacts }
import ./legs { Leg, add_leg, are_legs, backward, is_course, is_part, lead_to }

pub fn place_strokes(shape: Polygon, blade: [Point]) -> List<List<Leg>> {
  proved require blade.size > 0
  claim is_course(result, strokes_of(blade), shape.border())

  spec border = shape.border()
  sides = list_tracks(shape.edges().map(edge => edge.segment()))
  strokes = list_strokes(blade)
  tracks = list_tracks(strokes)
  start = blade[0]

  prove follow(sides, border)
  proof count_alike(sides, border, start)

  var course = List<List<Leg>>()
  var is_inside = sides.count(side => side.passes_below(start)) % 2 == 1
  for at, numbers in find_contacts(sides, tracks) {
    invariant is_inside == encloses(border, blade[at])
    invariant is_course(course, strokes[..at], border)

    near = pick(sides, numbers)
    proof near_is_enough(near, numbers, sides, shape, tracks[at])
    course.push(place_stroke(strokes[at], tracks[at], near, edit is_inside, proof_only(border)))
  }

  course
}

fn pick(tracks: [Track], numbers: [Size]) -> List<Track> {
  proved require every number in numbers { number < tracks.size }
  claim are_picked(result, tracks, numbers)

  numbers.map(number => copy tracks[number])
}

// `is_inside` goes from the stroke's start to its end.
fn place_stroke(
  stroke: Segment,
  track: Track,
  near: [Track],
  edit is_inside: Bool,
  border: ProofOnly<List<Segment>>,
) -> List<Leg> {
  proved require track.joins(stroke.start, stroke.end)
  proved require stroke.start == stroke.end or stand_for(near, border, track)
  proved require is_inside == encloses(border, stroke.start)
  claim are_legs(result, stroke, border) and is_inside == encloses(border, stroke.end)

  if stroke.start == stroke.end { return [] }

  // This is what the sides that miss the stroke count for.
  base = is_inside != cross_oddly(near, track.line, stroke.start)
  is_inside = base != cross_oddly(near, track.line, stroke.end)

  rightward = walk(track, meetings_in_order(near, track, proof_only(base), border), base, border)
  if stroke.start == track.left { rightward } else { backward(rightward, track.segment(), border) }
}

// Whether an odd number of the sides cross the line before it gets to the point.
fn cross_oddly(sides: [Track], line: Line, point: Point) -> Bool {
  claim result == are_odd(sides, line, point)

  sides.count(side => crosses_before(side, line, point)) % 2 == 1
}

// Take the area that's below the line and before the point. A side with just one end in that area
// gets there by passing below the point, or else across the line.
fn crosses_before(side: Track, line: Line, point: Point) -> Bool {
  claim result == is_behind(side, line, point)

  has_left = is_before(side.left, point) and line.side(side.left) < 0
  has_right = is_before(side.right, point) and line.side(side.right) < 0
  (has_left != has_right) != side.passes_below(point)
}

// Returns the places where the sides meet the track's line, from left to right.
fn meetings_in_order(
  near: [Track],
  track: Track,
  base: ProofOnly<Bool>,
  border: ProofOnly<List<Segment>>,
) -> List<Track> {
  proved require track.left != track.right and stand_for(near, border, track)
  proved require base == (encloses(border, track.left) != are_odd(near, track.line, track.left))
  claim explain(result, base, border, track) and go_rightward(result)

  var meetings = List<Track>()
  for at, side in near {
    invariant every point: Point {
      if track.has(point) { agree_at(meetings, near[..at], track.line, point) }
    }

    if meeting_of(side, track.line) is some(meeting) { meetings.push(meeting) }
  }

  order = sorted(List.filled_by(meetings.size, at => Size(at)), meetings, :leftmost_last).reversed()
  ordered = pick(meetings, order)
  proof order_is_irrelevant(ordered, order, meetings, base, border, track)
  ordered
}

// Returns the side if it runs along the line, or the point where it crosses, as a track with no
// length. An end that's on the line counts as above it.
fn meeting_of(side: Track, line: Line) -> Track? {
  proved require line.runs_rightward()
  claim if result is some(meeting) { meeting.lies_on(line) }
  claim every point: Point {
    if line.side_of(point) == 0 { agrees_at(result, side, line, point) }
  } by {
    behind_by_sides(side, line, point)
    if result is some(meeting) and side.left != side.right {
      plane.gap_drifts(side.line, line, meeting.left, point)
      plane.gap_drifts(side.line, line, point, meeting.left)
    }
  }

  if side.left == side.right { return none }

  (left, right) = (line.side(side.left), line.side(side.right))
  if left == 0 and right == 0 { return side }
  if (left < 0) == (right < 0) { return none }

  proof plane.gap_drifts(side.line, line, side.left, side.right)
  crossing = side.line.crossing(line)
  Track.of(Segment { start: crossing, end: crossing })
}

// Returns the track's legs from left to right.
fn walk(
  track: Track,
  meetings: [Track],
  base: Bool,
  border: ProofOnly<List<Segment>>,
) -> List<Leg> {
  proved require track.left != track.right
  proved require explain(meetings, base, border, track) and go_rightward(meetings)
  claim are_legs(result, track.segment(), border)

  var legs = List<Leg>(), here = copy track.left, is_inside = base
  for at, meeting in meetings {
    // The legs have got to `here`.
    invariant track.has(here) and lead_to(legs, here, track.segment(), border)

    // `is_inside` has turned over at each crossing so far.
    invariant have_passed(meetings[..at], here, is_inside, base, track)

    proof stays_off_border(meetings, at, here, meeting.left, is_inside, base, border, track)
    go(edit legs, edit here, meeting.left, open_place(is_inside), track, border)
    if meeting.left == meeting.right {
      is_inside = not is_inside
    } else {
      go(edit legs, edit here, meeting.right, :border, track, border)
    }
  }

  proof stays_off_border(meetings, meetings.size, here, track.right, is_inside, base, border, track)
  go(edit legs, edit here, track.right, open_place(is_inside), track, border)
  legs
}

fn open_place(is_inside: Bool) -> Place {
  if is_inside { :inside } else { :outside }
}

// Goes on to a point of the track's line, or to the track's end if that comes first.
fn go(
  edit legs: List<Leg>,
  edit here: Point,
  goal: Point,
  place: Place,
  track: Track,
  border: ProofOnly<List<Segment>>,
) {
  proved require track.has(here) and lead_to(legs, here, track.segment(), border)
  proved require track.line.side_of(goal) == 0 and stays_in(place, here, goal, track, border)
  claim track.has(here) and lead_to(legs, here, track.segment(), border)
  claim not precedes(here, old here) and (here == track.right or not precedes(here, goal))

  end = if is_before(goal, track.right) { goal } else { track.right }
  if not is_before(here, end) { return }

  proof is_a_part(place, here, end, goal, track, border)
  add_leg(edit legs, place, here, proof_only(end), proof_only(track.segment()), border)
  here = end
}
