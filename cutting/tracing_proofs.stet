// Why the sides that touch a stroke are enough to place each of its points.

part of tracing

spec fn is_low(end: Point, line: Line, point: Point) -> Bool {
  precedes(end, point) and line.side_of(end) < 0
}

// The side crosses the line before that gets to the point.
spec fn is_behind(side: Track, line: Line, point: Point) -> Bool {
  opaque

  (is_low(side.left, line, point) != is_low(side.right, line, point)) != side.is_under(point)
}

spec fn are_odd(sides: [Track], line: Line, point: Point) -> Bool {
  sides.count(side => is_behind(side, line, point)) % 2 == 1
}

spec fn run_along(sides: [Track], line: Line, point: Point) -> Bool {
  any side in sides { side.spans(point) and side.lies_on(line) }
}

spec fn have(sides: [Track], point: Point) -> Bool {
  any side in sides { side.has(point) }
}

// Along the track, these sides show all that the whole border does.
spec fn stand_for(near: [Track], border: [Segment], track: Track) -> Bool {
  opaque

  every point: Point {
    if track.has(point) { stand_for_at(near, border, track, point) }
  }
}

spec fn stand_for_at(near: [Track], border: [Segment], track: Track, point: Point) -> Bool {
  (encloses(border, point) != are_odd(near, track.line, point))
      == (encloses(border, track.left) != are_odd(near, track.line, track.left))
    and runs_along(border, track.segment(), point) == run_along(near, track.line, point)
    and (touches(border, point) or not have(near, point))
}

spec fn is_crossing_before(meeting: Track, point: Point) -> Bool {
  meeting.left == meeting.right and precedes(meeting.left, point)
}

spec fn crossings_before(meetings: [Track], point: Point) -> Int {
  meetings.count(meeting => is_crossing_before(meeting, point))
}

spec fn span(meetings: [Track], point: Point) -> Bool {
  any meeting in meetings { meeting.spans(point) }
}

// A side's meeting with the line, if it has one, shows what the side does at this point of the
// line.
spec fn agrees_at(meeting: Track?, side: Track, line: Line, point: Point) -> Bool {
  (is_spanned, is_crossed) = match meeting {
    some(part) => (part.spans(point), is_crossing_before(part, point))
    none => (false, false)
  }

  is_spanned == (side.spans(point) and side.lies_on(line))
    and (side.has(point) or (not is_spanned and is_crossed == is_behind(side, line, point)))
}

spec fn agree_at(meetings: [Track], sides: [Track], line: Line, point: Point) -> Bool {
  opaque

  span(meetings, point) == run_along(sides, line, point)
    and (have(sides, point)
      or (not span(meetings, point)
        and crossings_before(meetings, point) == sides.count(side => is_behind(side, line, point))))
}

// The meetings are on the track's line, and give the place of each of the track's points.
spec fn explain(meetings: [Track], base: Bool, border: [Segment], track: Track) -> Bool {
  opaque

  (every meeting in meetings { meeting.lies_on(track.line) }) and every point: Point {
    if track.has(point) { explain_at(meetings, base, border, track, point) }
  }
}

spec fn explain_at(
  meetings: [Track],
  base: Bool,
  border: [Segment],
  track: Track,
  point: Point,
) -> Bool {
  span(meetings, point) == runs_along(border, track.segment(), point)
    and (touches(border, point)
      or (not span(meetings, point)
        and encloses(border, point) == (base != (crossings_before(meetings, point) % 2 == 1))))
}

spec fn go_rightward(meetings: [Track]) -> Bool {
  every later in 0..meetings.size {
    every earlier in 0..later { not precedes(meetings[later].left, meetings[earlier].left) }
  }
}

// A walk has got past all of these meetings, unless the track has ended.
spec fn have_passed(
  meetings: [Track],
  here: Point,
  is_inside: Bool,
  base: Bool,
  track: Track,
) -> Bool {
  is_inside == (base != (meetings.count(meeting => meeting.left == meeting.right) % 2 == 1))
    and (here == track.right or every meeting in meetings { not precedes(here, meeting.right) })
}

spec fn stays_in(place: Place, here: Point, goal: Point, track: Track, border: [Segment]) -> Bool {
  opaque

  every point: Point {
    if track.has(point) and precedes(here, point) and not precedes(goal, point) {
      is_in_place(point, track.segment(), place, border)
    }
  }
}
