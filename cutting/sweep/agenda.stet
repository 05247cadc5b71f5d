// Tells the sweep where to stop: at each end of a segment, and wherever two neighbors cross.

import ../../exact/plane { Line, Point, is_before, is_under_after, is_under_before, precedes }
import ../../exact/track { Track, is_ahead }
import ./landmarks { is_landmark, landmarks_ahead, passes_a_landmark }
import ./sorting { is_sorted, sorted }
import ./stops { Stops }

pub type Agenda {
  pub readonly tracks: List<Track>,
  pub readonly now: ProofOnly<Point?>,  // The latest stop.
  waiting: List<Size>,                  // The segments that haven't begun, with the leftmost last.
  stops: Stops,                         // The right ends and crossings known so far.
}
  claim lists_the_waiting(@waiting, @tracks, @now)
  claim every track in @tracks {
    if track.is_active(@now) { @stops.has(track.right) }
  }
  claim every point: Point {
    if @stops.has(point) { is_ahead(point, @now) and is_landmark(point, @tracks) }
  }

pub fn Agenda.new(take tracks: List<Track>) -> Agenda {
  claim identical(result.tracks, old tracks) and result.now is none

  var waiting = List<Size>()
  for at, track in tracks {
    invariant every segment in 0..tracks.size {
      waiting.count_of(segment)
        == Int(segment < at and tracks[segment].left != tracks[segment].right)
    }

    if track.left != track.right { waiting.push(at) }
  }

  waiting = sorted(waiting, tracks, :leftmost_last)
  Agenda { tracks, now: proof_only(none), waiting, stops: Stops() }
}

pub fn Agenda.next_stop(self) -> Point? {
  claim if result is some(point) { @is_next(point) }
  claim if result is none {
    every track in @tracks { track.left == track.right or not is_ahead(track.right, @now) }
  }

  proof last_waiting_is_first(@waiting, @tracks, @now)
  first_stop = @stops.first()
  segment = @waiting.last() else return first_stop
  if first_stop is some(stop) and is_before(stop, @tracks[segment].left) { return stop }
  @tracks[segment].left
}

pub spec fn Agenda.is_next(self, point: Point) -> Bool {
  opaque

  is_ahead(point, @now)
    and is_landmark(point, @tracks)
    and skips_no_end(@tracks, @now, point)
    and every stop: Point {
      if @stops.has(stop) { not precedes(stop, point) }
    }
}

// No segment begins or ends after one stop and before the next.
pub spec fn skips_no_end(tracks: [Track], now: Point?, next: Point) -> Bool {
  every track in tracks {
    track.left == track.right
      or (is_ahead(track.left, now) != precedes(track.left, next)
        and is_ahead(track.right, now) != precedes(track.right, next))
  }
}

// Moves to the next stop, and returns the segments that begin there.
pub fn Agenda.move_to(edit self, point: Point) -> List<Size> {
  proved require @is_next(point)
  claim identical(@tracks, old @tracks) and @now == point
  claim is_ahead(point, old @now) and skips_no_end(@tracks, old @now, point)
  claim landmarks_ahead(@tracks, @now) < landmarks_ahead(@tracks, old @now)
  claim every segment in result { segment < @tracks.size }
  claim every segment, track in @tracks { result.count_of(segment) == Int(track.begins_at(point)) }
  claim every lower: Line {
    every upper: Line {
      if (old self).watches(lower, upper) {
        is_under_before(lower, upper, point)
          and (@watches(lower, upper) or lower.side_of(point) == 0 or upper.side_of(point) == 0)
      }
    }
  } by {
    keeps_watching(old self, self, point, lower, upper)
  }

  proof passes_a_landmark(@tracks, @now, point)
  beginning = take_beginning(edit @waiting, @tracks, @now, point)
  @stops.pass(point)
  for at, segment in beginning {
    invariant every stop: Point {
      @stops.has(stop)
        == ((stop != point and (old @stops).has(stop))
          or any each in beginning[..at] { @tracks[each].right == stop })
    }

    @stops.add(copy @tracks[segment].right)
  }

  @now = proof_only(some(point))
  prove every segment, track in @tracks {
    if track.begins_at(point) { beginning.has(segment) }
  }

  beginning
}

fn take_beginning(
  edit waiting: List<Size>,
  tracks: [Track],
  now: ProofOnly<Point?>,
  point: Point,
) -> List<Size> {
  proved require lists_the_waiting(waiting, tracks, now)
  proved require is_ahead(point, now) and skips_no_end(tracks, now, point)
  claim lists_the_waiting(waiting, tracks, some(point))
  claim every segment in result { segment < tracks.size }
  claim every segment, track in tracks { result.count_of(segment) == Int(track.begins_at(point)) }

  var rest = waiting.size
  while rest > 0 and tracks[waiting[rest - 1]].left == point { rest -= 1 }

  beginning = waiting.split_off(rest)
  prove every segment in waiting { precedes(point, tracks[segment].left) }
  prove every segment in beginning { tracks[segment].left == point }
  beginning
}

// Adds a stop if one segment is going to cross another that's now above it. If one only ends on the
// other, there's a stop there already.
pub fn Agenda.watch(edit self, lower_segment: Size, upper_segment: Size) {
  proved require lower_segment < @tracks.size and upper_segment < @tracks.size
  proved require @tracks[lower_segment].is_active(@now) and @tracks[upper_segment].is_active(@now)
  proved require @now is some(now)
    and is_under_after(@tracks[lower_segment].line, @tracks[upper_segment].line, now)
  claim identical(@tracks, old @tracks) and @now == old @now
  claim @watches(@tracks[lower_segment].line, @tracks[upper_segment].line)
  claim every first: Line {
    every second: Line {
      if (old self).watches(first, second) { @watches(first, second) }
    }
  }

  lower = @tracks[lower_segment]
  upper = @tracks[upper_segment]
  spec start = @now else lower.left
  proof plane.order_at_end(lower.line, upper.line, start, lower.right)
  if upper.line.side(lower.right) > 0 and lower.line.side(upper.right) < 0 {
    crossing = lower.line.crossing(upper.line)
    proof plane.order_at_crossing(lower.line, upper.line, start, crossing)
    @stops.add(crossing)
  }
}

// One line is under the other now, and the sweep will stop on one of them before that changes.
pub spec fn Agenda.watches(self, lower: Line, upper: Line) -> Bool {
  opaque

  claim if result { @now is some(now) and is_under_after(lower, upper, now) }

  @now is some(now) and is_under_after(lower, upper, now) and any stop: Point {
    @stops.has(stop)
      and is_under_before(lower, upper, stop)
      and (lower.side_of(stop) == 0 or upper.side_of(stop) == 0)
  }
}

proof fn keeps_watching(before: Agenda, after: Agenda, point: Point, lower: Line, upper: Line) {
  require before.is_next(point), after.now == point
  require every stop: Point {
    if before.stops.has(stop) and stop != point { after.stops.has(stop) }
  }

  claim if before.watches(lower, upper) {
    is_under_before(lower, upper, point)
      and (after.watches(lower, upper) or lower.side_of(point) == 0 or upper.side_of(point) == 0)
  }

  if before.watches(lower, upper) and before.now is some(start) {
    prove every stop: Point {
      if before.stops.has(stop) and is_under_before(lower, upper, stop) {
        is_under_before(lower, upper, point)
      }
    } by {
      plane.stay_in_order(lower, upper, start, point, stop)
    }

    plane.pass_in_order(lower, upper, point)
  }
}

spec fn lists_the_waiting(waiting: [Size], tracks: [Track], now: Point?) -> Bool {
  opaque

  (every segment in waiting { segment < tracks.size })
    and waiting.sorted((a, b) => precedes(tracks[b].left, tracks[a].left))
    and every segment, track in tracks {
      waiting.count_of(segment) == Int(track.left != track.right and is_ahead(track.left, now))
    }
}

proof fn last_waiting_is_first(waiting: [Size], tracks: [Track], now: Point?) {
  require lists_the_waiting(waiting, tracks, now)
  claim if waiting.last() is some(last) { last < tracks.size and is_ahead(tracks[last].left, now) }
  claim every track in tracks {
    if track.left != track.right and is_ahead(track.left, now) {
      waiting.last() is some(last) and not precedes(track.left, tracks[last].left)
    }
  }

  prove every segment, track in tracks {
    waiting.has(segment) == (track.left != track.right and is_ahead(track.left, now))
  }
}
