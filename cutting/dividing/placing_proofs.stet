// Why the sides that touch a stroke are enough to place each of its points.

part of placing

spec fn is_low(end: Point, line: Line, point: Point) -> Bool {
  precedes(end, point) and line.side_of(end) < 0
}

// The side crosses the line before that gets to the point.
spec fn is_behind(side: Track, line: Line, point: Point) -> Bool {
  opaque

  (is_low(side.left, line, point) != is_low(side.right, line, point)) != side.is_under(point)
}

spec fn are_odd(sides: [Track], line: Line, point: Point) -> Bool {
  sides.count(side => is_behind(side, line, point)) % 2 == 1
}

spec fn run_along(sides: [Track], line: Line, point: Point) -> Bool {
  any side in sides { side.spans(point) and side.lies_on(line) }
}

spec fn have(sides: [Track], point: Point) -> Bool {
  any side in sides { side.has(point) }
}

// Along the track, these sides show all that the whole border does.
spec fn stand_for(near: [Track], border: [Segment], track: Track) -> Bool {
  opaque

  every point: Point {
    if track.has(point) { stand_for_at(near, border, track, point) }
  }
}

spec fn stand_for_at(near: [Track], border: [Segment], track: Track, point: Point) -> Bool {
  (encloses(border, point) != are_odd(near, track.line, point))
      == (encloses(border, track.left) != are_odd(near, track.line, track.left))
    and runs_along(border, track.segment(), point) == run_along(near, track.line, point)
    and (touches(border, point) or not have(near, point))
}

spec fn is_crossing_before(meeting: Track, point: Point) -> Bool {
  meeting.left == meeting.right and precedes(meeting.left, point)
}

spec fn crossings_before(meetings: [Track], point: Point) -> Int {
  meetings.count(meeting => is_crossing_before(meeting, point))
}

spec fn span(meetings: [Track], point: Point) -> Bool {
  any meeting in meetings { meeting.spans(point) }
}

// A side's meeting with the line, if it has one, shows what the side does at this point of the
// line.
spec fn agrees_at(meeting: Track?, side: Track, line: Line, point: Point) -> Bool {
  (is_spanned, is_crossed) = match meeting {
    some(part) => (part.spans(point), is_crossing_before(part, point))
    none => (false, false)
  }

  is_spanned == (side.spans(point) and side.lies_on(line))
    and (side.has(point) or (not is_spanned and is_crossed == is_behind(side, line, point)))
}

spec fn agree_at(meetings: [Track], sides: [Track], line: Line, point: Point) -> Bool {
  opaque

  span(meetings, point) == run_along(sides, line, point)
    and (have(sides, point)
      or (not span(meetings, point)
        and crossings_before(meetings, point) == sides.count(side => is_behind(side, line, point))))
}

// The meetings are on the track's line, and give the place of each of the track's points.
spec fn explain(meetings: [Track], base: Bool, border: [Segment], track: Track) -> Bool {
  opaque

  (every meeting in meetings { meeting.lies_on(track.line) }) and every point: Point {
    if track.has(point) { explain_at(meetings, base, border, track, point) }
  }
}

spec fn explain_at(
  meetings: [Track],
  base: Bool,
  border: [Segment],
  track: Track,
  point: Point,
) -> Bool {
  span(meetings, point) == runs_along(border, track.segment(), point)
    and (touches(border, point)
      or (not span(meetings, point)
        and encloses(border, point) == (base != (crossings_before(meetings, point) % 2 == 1))))
}

spec fn go_rightward(meetings: [Track]) -> Bool {
  every later in 0..meetings.size {
    every earlier in 0..later { not precedes(meetings[later].left, meetings[earlier].left) }
  }
}

// A walk has got past all of these meetings, unless the track has ended.
spec fn have_passed(
  meetings: [Track],
  here: Point,
  is_inside: Bool,
  base: Bool,
  track: Track,
) -> Bool {
  is_inside == (base != (meetings.count(meeting => meeting.left == meeting.right) % 2 == 1))
    and (here == track.right or every meeting in meetings { not precedes(here, meeting.right) })
}

spec fn stays_in(place: Place, here: Point, goal: Point, track: Track, border: [Segment]) -> Bool {
  opaque

  every point: Point {
    if track.has(point) and precedes(here, point) and not precedes(goal, point) {
      is_in_place(point, track.segment(), place, border)
    }
  }
}

// If a side crosses the line, its own line says whether it does so before the point.
proof fn behind_by_sides(side: Track, line: Line, point: Point) {
  spec rises = line.side_of(side.left) < 0

  require line.runs_rightward(), line.side_of(point) == 0

  claim if rises == (line.side_of(side.right) < 0) {
    not is_behind(side, line, point)
  } else {
    side.has(point)
      or (side.line.side_of(point) != 0
        and is_behind(side, line, point) == (rises == (side.line.side_of(point) < 0)))
  }

  claim if side.spans(point) and side.lies_on(line) { side.has(point) }
  claim if side.has(point) { not are_beside(side.left, side.right, line) }

  if side.left == side.right { return }
  plane.gap_drifts(side.line, line, side.left, side.right)
  plane.gap_drifts(side.line, line, side.left, point)
  plane.gap_drifts(side.line, line, point, side.left)
  plane.gap_drifts(side.line, line, side.right, point)
  plane.gap_drifts(side.line, line, point, side.right)
}

// A side that misses the track makes no difference anywhere along it.
proof fn is_far(side: Track, track: Track, point: Point) {
  require track.left != track.right, track.has(point)
  claim if side.misses(track) {
    not (side.spans(point) and side.lies_on(track.line))
      and is_behind(side, track.line, point) == is_behind(side, track.line, track.left)
  }

  if side.left == side.right { return }
  behind_by_sides(side, track.line, point)
  behind_by_sides(side, track.line, track.left)
  plane.gap_drifts(side.line, track.line, track.left, point)
  plane.gap_drifts(side.line, track.line, point, track.right)
}

proof fn is_alike(side: Track, segment: Segment, point: Point) {
  require side.joins(segment.start, segment.end)
  claim side.is_under(point) == segment.passes_below(point)

  if side.left != side.right { segment.lies_along(side.line, point) }
}

proof fn count_alike(sides: [Track], border: [Segment], point: Point) {
  require follow(sides, border)
  claim sides.count(side => side.is_under(point)) == border.count(side => side.passes_below(point))

  if sides.is_empty() { return }
  last = sides.size - 1
  count_alike(sides[..last], border[..last], point)
  is_alike(sides[last], border[last], point)
}

proof fn count_behind(sides: [Track], border: [Segment], line: Line, point: Point) {
  require follow(sides, border)
  claim (are_odd(sides, line, point) != encloses(border, point))
    == (border.count(side => is_low(side.start, line, point) != is_low(side.end, line, point)) % 2
      == 1)

  if sides.is_empty() { return }
  last = sides.size - 1
  count_behind(sides[..last], border[..last], line, point)
  is_alike(sides[last], border[last], point)
}

// Counting the sides along any line gives the same answer as counting those below.
proof fn counts_along(sides: [Track], shape: Polygon, line: Line, point: Point) {
  require follow(sides, shape.border())
  claim are_odd(sides, line, point) == encloses(shape.border(), point)

  count_behind(sides, shape.border(), line, point)
  shapes.cross_evenly(shape.outline, shape.holes, end => is_low(end, line, point))
}

proof fn count_changes(sides: [Track], line: Line, a: Point, b: Point) {
  claim (are_odd(sides, line, a) != are_odd(sides, line, b))
    == (sides.count(side => is_behind(side, line, a) != is_behind(side, line, b)) % 2 == 1)

  if sides.size > 0 { count_changes(sides[..sides.size - 1], line, a, b) }
}

proof fn near_is_enough(
  near: [Track],
  numbers: [Size],
  sides: [Track],
  shape: Polygon,
  track: Track,
) {
  require follow(sides, shape.border()), lists_contacts(numbers, sides, track)
  require are_picked(near, sides, numbers)
  claim track.left == track.right or stand_for(near, shape.border(), track)

  if track.left == track.right { return }
  prove every point: Point {
    if track.has(point) { stand_for_at(near, shape.border(), track, point) }
  } by {
    near_counts_alike(near, numbers, sides, track, point)
    counts_along(sides, shape, track.line, point)
    counts_along(sides, shape, track.line, track.left)  // The point is compared with this one.
    run_along_alike(sides, shape.border(), track, point)
  }
}

proof fn near_counts_alike(
  near: [Track],
  numbers: [Size],
  sides: [Track],
  track: Track,
  point: Point,
) {
  spec line = track.line

  require lists_contacts(numbers, sides, track), are_picked(near, sides, numbers)
  require track.left != track.right, track.has(point)

  claim (are_odd(near, line, point) != are_odd(near, line, track.left))
    == (are_odd(sides, line, point) != are_odd(sides, line, track.left))
  claim run_along(near, line, point) == run_along(sides, line, point)
  claim have(sides, point) or not have(near, point)

  prove every at, side in sides {
    numbers.count_of(at) == 1
      or (not (side.spans(point) and side.lies_on(line))
        and is_behind(side, line, point) == is_behind(side, line, track.left))
  } by {
    is_far(side, track, point)
  }

  counting.count_through(
    near,
    sides,
    numbers,
    side => is_behind(side, line, point) != is_behind(side, line, track.left),
  )
  count_changes(near, line, point, track.left)
  count_changes(sides, line, point, track.left)
}

proof fn run_along_alike(sides: [Track], border: [Segment], track: Track, point: Point) {
  require follow(sides, border), track.left != track.right
  claim run_along(sides, track.line, point) == runs_along(border, track.segment(), point)
  claim have(sides, point) == touches(border, point)

  prove every at, side in border {
    sides[at].has(point) == side.has(point)
      and sides[at].spans(point) == side.spans(point)
      and sides[at].lies_on(track.line) == side.is_in_line_with(track.segment())
  } by {
    sides[at].matches(side, point)
    plane.side_by_ends(track.line, track.left, track.right, side.start)
  }
}

proof fn order_is_irrelevant(
  ordered: [Track],
  order: [Size],
  meetings: [Track],
  base: Bool,
  border: [Segment],
  track: Track,
) {
  require every at in order { at < meetings.size },
    every at, _ in meetings { order.count_of(at) == 1 }
  require are_picked(ordered, meetings, order), explain(meetings, base, border, track)
  claim explain(ordered, base, border, track)

  prove every point: Point {
    span(ordered, point) == span(meetings, point)
      and crossings_before(ordered, point) == crossings_before(meetings, point)
  } by {
    counting.count_through(ordered, meetings, order, meeting => is_crossing_before(meeting, point))
  }
}

// Between the meetings that a walk has passed and the rest, it's where their crossings have led.
proof fn stays_off_border(
  meetings: [Track],
  at: Size,
  here: Point,
  goal: Point,
  is_inside: Bool,
  base: Bool,
  border: [Segment],
  track: Track,
) {
  require explain(meetings, base, border, track), go_rightward(meetings), at <= meetings.size
  require have_passed(meetings[..at], here, is_inside, base, track)
  require at == meetings.size or goal == meetings[at].left
  claim stays_in(open_place(is_inside), here, goal, track, border)

  prove every point: Point {
    if track.has(point) and precedes(here, point) and not precedes(goal, point) {
      is_in_place(point, track.segment(), open_place(is_inside), border)
    }
  } by {
    prove every meeting in meetings[..at] {
      precedes(meeting.left, point) and precedes(meeting.right, point)
    }

    prove every meeting in meetings[at..] {
      not precedes(meeting.left, point) and not precedes(meeting.right, point)
    }

    prove crossings_before(meetings[at..], point) == 0
    count_same(
      meetings[..at],
      meeting => is_crossing_before(meeting, point),
      meeting => meeting.left == meeting.right,
    )
  }
}

proof fn is_a_part(
  place: Place,
  here: Point,
  end: Point,
  goal: Point,
  track: Track,
  border: [Segment],
) {
  require track.has(here), track.has(end), precedes(here, end), not precedes(goal, end)
  require stays_in(place, here, goal, track, border)
  claim is_part(place, here, end, track.segment(), border)

  prove every point: Point { track.has(point) == track.segment().has(point) } by {
    track.matches(track.segment(), point)
  }
}
