// Builds an arrangement by Bentley and Ottmann's sweep.
//
// It stops at each vertex in the order of `is_before`. That order acts as if the sweep line were
// tilted very slightly, so a vertical segment needs no special case: its "left" end is its lower
// one, and "above" it means toward smaller x.

part sweep_proofs

import ../../exact/plane { Point, is_under_after, is_under_before }
import ../../exact/shapes { Segment }
import ../../exact/track { Track, is_ahead, list_tracks }
import ./agenda { Agenda, skips_no_end }
import ./arrangement { Arrangement, Link, meet_at }
import ./history { History, Visit }
import ./landmarks { landmarks_ahead }
import ./sorting { is_sorted, sorted }

// An arrangement that's being built. A caller can finish it at once, or look at each step.
pub type Sweep {
  pub readonly arrangement: Arrangement,
  agenda: Agenda,
  active: List<Size> = [],  // The links that the sweep line crosses, from bottom to top.
  pub readonly history: ProofOnly<History>,
}
  claim identical(@history.graph, @arrangement) and @history.active() == @active
  claim identical(@arrangement.tracks, @agenda.tracks)
    and @agenda.now == @arrangement.vertices.last()
  claim lists_the_open(@active, @arrangement)
  claim carries_the_active(@active, @arrangement.links, @agenda.tracks, @agenda.now)
  claim every at in 1..@active.size { is_watched(@agenda, @arrangement.links, @active, at) }

// Segments that have no length are left out.
pub fn Sweep.new(segments: [Segment]) -> Sweep {
  claim result.arrangement.is_of(segments) and result.arrangement.links.is_empty()

  agenda = Agenda(list_tracks(segments))
  arrangement = Arrangement.empty(agenda.tracks)
  Sweep { history: proof_only(History.start(arrangement)), arrangement, agenda }
}

pub fn Sweep.finish(take self) -> (Arrangement, ProofOnly<History>) {
  claim identical(result.0.tracks, old @arrangement.tracks)
  claim identical(result.1.graph, result.0) and result.1.is_finished()

  loop {
    decreases @remaining()

    if not @advance() { return (take @arrangement, @history) }
  }
}

pub spec fn Sweep.remaining(self) -> Int { landmarks_ahead(@agenda.tracks, @agenda.now) }

// Adds the next vertex and the links that leave it to the right. Returns false if there's none
// left.
pub fn Sweep.advance(edit self) -> Bool {
  claim if result { @remaining() < (old self).remaining() } else { identical(self, old self) }
  claim identical(@arrangement.tracks, old @arrangement.tracks)
  claim (old @arrangement.links).is_prefix_of(@arrangement.links)
  claim if result { @arrangement.vertices.size > 0 } else { @history.is_finished() }

  point = @agenda.next_stop() else return false
  beginning = @agenda.move_to(point)
  spec before = @arrangement

  // Each pair of neighbors was watched, so none has crossed since the last stop.
  prove arrive_in_order(@active, before.links, point)

  (low, high) = find_arriving(@active, @arrangement.links, @agenda.tracks, point)
  spec arrival = Arrival { before, active: @active, low, high, point }
  proof arrival.ends_the_arriving()
  proof arrival.finds_the_leaving()
  segments =
    add_continuing(beginning, @active[low..high], @arrangement.links, @agenda.tracks, point)

  beneath = if low > 0 { some(@active[low - 1]) } else { none }
  first = @arrangement.links.size
  leaving = fan_out(segments, @agenda.tracks, proof_only(point), beneath, first)
  count = leaving.size
  spec added = leaving
  @arrangement.add_vertex(point, @active[low..high], leaving)
  numbers = List.filled_by(count, at => Size(first + at))
  spec fresh = numbers
  @active.replace_range(low, high, numbers)
  proof arrival.still_lists_the_open(@arrangement, fresh)
  proof arrival.still_carries_the_active(added, fresh)
  proof arrival.stays_in_order(added, fresh)
  spec visit = Visit { active: old @active, low, high, first, fresh }
  proof arrival.is_recorded(@arrangement, added, visit)
  @history = proof_only(@history.then(@arrangement, visit))

  watch_neighbors(edit @agenda, @arrangement.links, @active, low, low + count)
  true
}

// Returns the range of the active links that pass through the point.
fn find_arriving(active: [Size], links: [Link], tracks: [Track], point: Point) -> (Size, Size) {
  proved require every link in active { link < links.size and links[link].is_along(tracks) }
  proved require arrive_in_order(active, links, point)
  claim passes_through(active, result.0, result.1, links, point)

  proof sides_descend(active, links, point)
  var low = 0, high = active.size
  while low < high {
    invariant low == 0 or links[active[low - 1]].line.side_of(point) > 0
    invariant high == active.size or links[active[high]].line.side_of(point) <= 0

    middle = (low + high) / 2
    if side(links[active[middle]], tracks, point) > 0 { low = middle + 1 } else { high = middle }
  }

  while high < active.size and side(links[active[high]], tracks, point) == 0 { high += 1 }

  (low, high)
}

// Any of a link's segments can stand for it, since the link ends no later than they do.
fn side(link: Link, tracks: [Track], point: Point) -> Int {
  proved require link.is_along(tracks)
  claim result == link.line.side_of(point)

  tracks[link.segments[0]].line.side(point)
}

// Adds the arriving links' segments, except for those that end at the point.
fn add_continuing(
  take segments: List<Size>,
  arriving: [Size],
  links: [Link],
  tracks: [Track],
  point: Point,
) -> List<Size> {
  proved require every link in arriving { link < links.size and links[link].is_along(tracks) }
  proved require every segment in segments { segment < tracks.size }
  claim every segment in result { segment < tracks.size }
  claim every segment, track in tracks {
    result.count_of(segment)
      == (old segments).count_of(segment)
        + if track.right == point { 0 } else { use_count(arriving, links, segment) }
  }

  for at, link in arriving {
    invariant every segment, track in tracks {
      segments.count_of(segment)
        == (old segments).count_of(segment)
          + if track.right == point { 0 } else { use_count(arriving[..at], links, segment) }
    }

    add_unfinished(edit segments, links[link].segments, tracks, point)
  }

  segments
}

fn add_unfinished(edit segments: List<Size>, more: [Size], tracks: [Track], point: Point) {
  proved require every segment in segments + more { segment < tracks.size }
  claim every segment in segments { segment < tracks.size }
  claim every segment, track in tracks {
    segments.count_of(segment)
      == (old segments).count_of(segment)
        + if track.right == point { 0 } else { more.count_of(segment) }
  }

  for at, each in more {
    invariant every segment, track in tracks {
      segments.count_of(segment)
        == (old segments).count_of(segment)
          + if track.right == point { 0 } else { more[..at].count_of(segment) }
    }

    if tracks[each].right != point { segments.push(each) }
  }
}

// Makes a link for each direction in which segments leave the point, from bottom to top. The links
// are going to be numbered from `first`.
fn fan_out(
  take segments: List<Size>,
  tracks: [Track],
  point: ProofOnly<Point>,
  beneath: Size?,
  first: Size,
) -> List<Link> {
  proved require first <= Size.max_items() and leave_here(segments, tracks, point)
  claim is_fan(result, tracks, point) and is_stacked(result, beneath, first)
  claim every segment, track in tracks {
    result.sum(link => link.segments.count_of(segment)) == Int(track.leaves(point))
  }

  by_slope = sorted(segments, tracks, :by_slope)
  prove every segment in by_slope {
    by_slope.count_of(segment) > 0 and tracks[segment].leaves(point)
  }

  var links = List<Link>(), start = 0
  while start < by_slope.size {
    invariant 0 <= start <= by_slope.size and links.size <= start
    invariant is_fan(links, tracks, point) and is_stacked(links, beneath, first)
    invariant every segment in 0..tracks.size {
      links.sum(link => link.segments.count_of(segment)) == by_slope[..start].count_of(segment)
    }

    invariant if start < by_slope.size and links.last() is some(last) {
      last.line.turn_to(tracks[by_slope[start]].line) > 0
    }

    decreases by_slope.size - start

    end = end_of_bundle(by_slope, start, tracks, point)
    links.push(Link {
      segments: copy by_slope[start..end],
      beneath: if links.is_empty() { beneath } else { some(first + links.size - 1) },
      line: proof_only(tracks[by_slope[start]].line),
    })

    prove by_slope[..end] == by_slope[..start] + by_slope[start..end]
    start = end
  }

  links
}

// Returns where the segments stop having the same slope as the one at `start`.
fn end_of_bundle(by_slope: [Size], start: Size, tracks: [Track], point: ProofOnly<Point>) -> Size {
  proved require start < by_slope.size and is_sorted(by_slope, tracks, :by_slope)
  proved require every segment in by_slope { tracks[segment].leaves(point) }
  claim start < result <= by_slope.size
  claim every at in start..result {
    plane.coincide(tracks[by_slope[at]].line, tracks[by_slope[start]].line)
  }

  claim result == by_slope.size
    or tracks[by_slope[start]].line.turn_to(tracks[by_slope[result]].line) > 0

  line = tracks[by_slope[start]].line
  for end in start + 1..by_slope.size {
    other = tracks[by_slope[end]].line
    proof plane.slopes_are_ordered(line, tracks[by_slope[end - 1]].line, other)
    if line.turn(other) != 0 { return end }
    proof plane.parallels_coincide(other, line, point)
  }

  by_slope.size
}

// The links from `low` up to `high` are new, so there are new neighbors at each end of them.
fn watch_neighbors(edit agenda: Agenda, links: [Link], active: [Size], low: Size, high: Size) {
  proved require are_in_order(active, links, agenda.tracks, agenda.now)
  proved require every at in 1..active.size {
    low <= at <= high or is_watched(agenda, links, active, at)
  }

  claim identical(agenda.tracks, old agenda.tracks) and agenda.now == old agenda.now
  claim every at in 1..active.size { is_watched(agenda, links, active, at) }

  for upper in max(low, 1)..min(high + 1, active.size) {
    invariant every at in 1..active.size {
      upper <= at <= high or is_watched(agenda, links, active, at)
    }

    agenda.watch(links[active[upper - 1]].segments[0], links[active[upper]].segments[0])
  }
}
