// Why a sweep ends. It only stops at landmarks, which are the segments' ends and the points where
// two of their lines cross, and it never goes back.

import ../../exact/plane { Point, cross_at, cross_only_once }
import ../../exact/track { Track, is_ahead }

pub spec fn is_landmark(point: Point, tracks: [Track]) -> Bool {
  any track in tracks { marks(track, point, tracks) }
}

spec fn marks(track: Track, point: Point, tracks: [Track]) -> Bool {
  point == track.left
    or point == track.right
    or any other in tracks { meet_at(track, other, point) }
}

spec fn meet_at(first: Track, second: Track, point: Point) -> Bool {
  first.line.runs_rightward()
    and second.line.runs_rightward()
    and cross_at(first.line, second.line, point)
}

// A point is counted once for each reason that it's a landmark.
pub spec fn landmarks_ahead(tracks: [Track], now: Point?) -> Int {
  opaque

  claim result >= 0

  tracks.sum(track => marks_ahead(track, tracks, now))
}

spec fn marks_ahead(track: Track, tracks: [Track], now: Point?) -> Int {
  opaque

  claim result >= 0

  Int(is_ahead(track.left, now))
    + Int(is_ahead(track.right, now))
    + tracks.sum(other => Int(meet_ahead(track, other, now)))
}

spec fn meet_ahead(first: Track, second: Track, now: Point?) -> Bool {
  opaque

  any point: Point { meet_at(first, second, point) and is_ahead(point, now) }
}

pub proof fn passes_a_landmark(tracks: [Track], now: Point?, next: Point) {
  require is_ahead(next, now), is_landmark(next, tracks)
  claim landmarks_ahead(tracks, some(next)) < landmarks_ahead(tracks, now)

  prove every track in tracks {
    marks_ahead(track, tracks, some(next)) + Int(marks(track, next, tracks))
      <= marks_ahead(track, tracks, now)
  } by {
    passes_marks(track, tracks, now, next)
  }
}

proof fn passes_marks(track: Track, tracks: [Track], now: Point?, next: Point) {
  require is_ahead(next, now)
  claim marks_ahead(track, tracks, some(next)) + Int(marks(track, next, tracks))
    <= marks_ahead(track, tracks, now)

  prove every other in tracks {
    Int(meet_ahead(track, other, some(next))) + Int(meet_at(track, other, next))
      <= Int(meet_ahead(track, other, now))
  } by {
    passes_crossing(track, other, now, next)
  }
}

proof fn passes_crossing(first: Track, second: Track, now: Point?, next: Point) {
  require is_ahead(next, now)
  claim Int(meet_ahead(first, second, some(next))) + Int(meet_at(first, second, next))
    <= Int(meet_ahead(first, second, now))

  if meet_at(first, second, next) {
    prove every point: Point {
      if meet_at(first, second, point) { point == next }
    } by {
      cross_only_once(first.line, second.line, point, next)
    }
  }
}
