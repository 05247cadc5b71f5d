// Sorts segments. As with the heap in stops.stet, a proof can't rely on the order that std's sorts
// give when the comparison allocates.

import ../../exact/plane { is_before, precedes }
import ../../exact/track { Track }

// Segments with the same slope go in the order of their numbers.
pub type Order = leftmost_last | by_slope

pub fn sorted(take segments: List<Size>, tracks: [Track], order: Order) -> List<Size> {
  proved require every segment in segments { segment < tracks.size }
  claim is_sorted(result, tracks, order)
  claim every segment: Size { result.count_of(segment) == (old segments).count_of(segment) }

  // Most vertices have at most two segments, and those need no merging.
  if segments.size <= 2 {
    if segments is [a, b] and is_earlier(b, a, tracks, order) { segments.swap(0, 1) }
    return segments
  }

  var runs = sorted_runs(segments, tracks, order)
  loop {
    invariant holds_sorted(runs.items(), segments, tracks, order) and runs.size > 0
    decreases runs.size

    first = runs.pop_front() else never
    second = runs.pop_front() else return first
    runs.push_back(merged(first, second, tracks, order))
  }
}

fn sorted_runs(segments: [Size], tracks: [Track], order: Order) -> Deque<List<Size>> {
  proved require every segment in segments { segment < tracks.size }
  claim holds_sorted(result.items(), segments, tracks, order) and result.size > 0

  var runs = Deque<List<Size>>(), start = 0
  for at, segment in segments {
    invariant 0 <= start <= at and is_sorted(segments[start..at], tracks, order)
    invariant holds_sorted(runs.items(), segments[..start], tracks, order)

    if at > 0 and is_earlier(segment, segments[at - 1], tracks, order) {
      runs.push_back(copy segments[start..at])
      start = at
    }
  }

  runs.push_back(copy segments[start..])
  runs
}

fn merged(first: [Size], second: [Size], tracks: [Track], order: Order) -> List<Size> {
  proved require is_sorted(first, tracks, order) and is_sorted(second, tracks, order)
  claim is_sorted(result, tracks, order)
  claim every segment: Size {
    result.count_of(segment) == first.count_of(segment) + second.count_of(segment)
  }

  var both = List<Size>(), a = 0, b = 0
  both.reserve(first.size + second.size)
  while a < first.size or b < second.size {
    // With this, a plain check can see that the loop ends.
    invariant 0 <= a <= first.size and 0 <= b <= second.size
    invariant every segment: Size {
      both.count_of(segment) == first[..a].count_of(segment) + second[..b].count_of(segment)
    }

    invariant if both.last() is some(last) {
      (a == first.size or not goes_before(first[a], last, tracks, order))
        and (b == second.size or not goes_before(second[b], last, tracks, order))
    }

    decreases first.size + second.size - a - b

    if a == first.size or (b < second.size and is_earlier(second[b], first[a], tracks, order)) {
      both.push(second[b])
      b += 1
    } else {
      both.push(first[a])
      a += 1
    }
  }

  both
}

fn is_earlier(a: Size, b: Size, tracks: [Track], order: Order) -> Bool {
  proved require a < tracks.size and b < tracks.size
  claim result == goes_before(a, b, tracks, order)
  claim not (result and goes_before(b, a, tracks, order))

  match order {
    :leftmost_last => is_before(tracks[b].left, tracks[a].left)
    :by_slope => {
      turn = tracks[a].line.turn(tracks[b].line)
      turn > 0 or (turn == 0 and a < b)
    }
  }
}

pub spec fn is_sorted(segments: [Size], tracks: [Track], order: Order) -> Bool {
  (every segment in segments { segment < tracks.size }) and every at in 1..segments.size {
    not goes_before(segments[at], segments[at - 1], tracks, order)
  }
}

pub spec fn goes_before(a: Size, b: Size, tracks: [Track], order: Order) -> Bool {
  opaque

  if max(a, b) >= tracks.size { return false }
  turn = tracks[a].line.turn_to(tracks[b].line)
  match order {
    :leftmost_last => precedes(tracks[b].left, tracks[a].left)
    :by_slope => turn > 0 or (turn == 0 and a < b)
  }
}

spec fn holds_sorted(runs: [List<Size>], segments: [Size], tracks: [Track], order: Order) -> Bool {
  (every run in runs { is_sorted(run, tracks, order) }) and every segment: Size {
    runs.sum(run => run.count_of(segment)) == segments.count_of(segment)
  }
}
