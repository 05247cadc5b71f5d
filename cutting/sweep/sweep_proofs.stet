// Why each step of the sweep keeps its active links complete and in order.

part of sweep

spec fn lists_the_open(active: [Size], arrangement: Arrangement) -> Bool {
  (every link in active { link < arrangement.links.size })
    and every link in 0..arrangement.links.size {
      active.count_of(link) == Int(arrangement.is_open(link))
    }
}

// Each segment that has begun and hasn't ended is in just one of the links.
pub spec fn carries_the_active(
  active: [Size],
  links: [Link],
  tracks: [Track],
  now: Point?,
) -> Bool {
  opaque

  tracks.size <= Size.max_items() and every segment, track in tracks {
    use_count(active, links, segment) == Int(track.is_active(now))
  }
}

pub spec fn use_count(numbers: [Size], links: [Link], segment: Size) -> Int {
  numbers.sum(number => uses_in(number, links, segment))
}

pub spec fn uses_in(number: Int, links: [Link], segment: Size) -> Int {
  claim result >= 0

  if links.get(number) is some(link) { link.segments.count_of(segment) } else { 0 }
}

spec fn is_watched(agenda: Agenda, links: [Link], active: [Size], at: Int) -> Bool {
  0 < at < active.size
    and max(active[at - 1], active[at]) < links.size
    and agenda.watches(links[active[at - 1]].line, links[active[at]].line)
}

pub spec fn arrive_in_order(active: [Size], links: [Link], point: Point) -> Bool {
  opaque

  (every link in active { link < links.size }) and every at in 1..active.size {
    is_under_before(links[active[at - 1]].line, links[active[at]].line, point)
  }
}

pub spec fn leave_in_order(active: [Size], links: [Link], point: Point) -> Bool {
  opaque

  (every link in active { link < links.size }) and every at in 1..active.size {
    is_under_after(links[active[at - 1]].line, links[active[at]].line, point)
  }
}

spec fn are_in_order(active: [Size], links: [Link], tracks: [Track], now: Point?) -> Bool {
  (every link in active {
    link < links.size
      and links[link].is_along(tracks)
      and tracks[links[link].segments[0]].is_active(now)
  })
    and now is some(point)
    and leave_in_order(active, links, point)
}

// The point is over the links before `low`, under those from `high`, and on those between.
pub spec fn passes_through(
  active: [Size],
  low: Int,
  high: Int,
  links: [Link],
  point: Point,
) -> Bool {
  0 <= low <= high <= active.size and every at, link in active {
    link < links.size and links[link].line.side_of(point) == Int(at < low) - Int(at >= high)
  }
}

spec fn leave_here(segments: [Size], tracks: [Track], point: Point) -> Bool {
  (every segment in segments { segment < tracks.size })
    and every segment, track in tracks { segments.count_of(segment) == Int(track.leaves(point)) }
}

spec fn is_fan(links: [Link], tracks: [Track], point: Point) -> Bool {
  (every link in links { link.is_along(tracks) and link.may_reach(point, tracks) })
    and every at in 1..links.size { links[at - 1].line.turn_to(links[at].line) > 0 }
}

pub spec fn is_stacked(links: [Link], beneath: Size?, first: Int) -> Bool {
  every at, link in links {
    if at == 0 {
      link.beneath == beneath
    } else {
      link.beneath is some(below) and below == first + at - 1
    }
  }
}

pub proof fn sides_descend(active: [Size], links: [Link], point: Point) {
  require arrive_in_order(active, links, point)
  claim every upper in 0..active.size {
    every lower in 0..upper {
      links[active[lower]].line.side_of(point) >= links[active[upper]].line.side_of(point)
    }
  }

  if active.size > 1 {
    last = active.size - 1
    sides_descend(active[..last], links, point)
    plane.pass_in_order(links[active[last - 1]].line, links[active[last]].line, point)
  }
}

pub proof fn used_if_listed(numbers: [Size], links: [Link], segment: Size) {
  claim use_count(numbers, links, segment) >= 0
  claim (use_count(numbers, links, segment) > 0)
    == any number in numbers { number < links.size and links[number].segments.has(segment) }

  if numbers.size > 0 { used_if_listed(numbers[..numbers.size - 1], links, segment) }
}

pub proof fn segments_are_active(active: [Size], links: [Link], tracks: [Track], now: Point?) {
  require carries_the_active(active, links, tracks, now)
  require every link in active { link < links.size and links[link].is_along(tracks) }
  claim every link in active {
    every segment in links[link].segments { tracks[segment].is_active(now) }
  } by {
    used_if_listed(active, links, segment)
  }
}

// What's known once the sweep has found the active links that pass through its next stop.
spec type Arrival { before: Arrangement, active: List<Size>, low: Int, high: Int, point: Point }
  claim lists_the_open(@active, @before)
  claim carries_the_active(@active, @before.links, @before.tracks, @before.vertices.last())
  claim is_ahead(@point, @before.vertices.last())
    and skips_no_end(@before.tracks, @before.vertices.last(), @point)
  claim arrive_in_order(@active, @before.links, @point)
  claim passes_through(@active, @low, @high, @before.links, @point)

spec fn Arrival.arriving(self) -> [Size] { @active[@low..@high] }

spec fn Arrival.replaced(self, fresh: [Size]) -> [Size] {
  @active[..@low] + fresh + @active[@high..]
}

// These links, with these numbers, carry the segments that leave the point.
spec fn Arrival.leads_to(self, added: [Link], fresh: [Size]) -> Bool {
  fresh.size == added.size
    and (every at, number in fresh { number == @before.links.size + at })
    and is_fan(added, @before.tracks, @point)
    and every segment, track in @before.tracks {
      added.sum(link => link.segments.count_of(segment)) == Int(track.leaves(@point))
    }
}

proof fn Arrival.ends_the_arriving(self) {
  claim every link in @arriving() {
    link < @before.links.size
      and @before.is_open(link)
      and @before.links[link].may_reach(@point, @before.tracks)
  }

  claim every later in 0..@arriving().size {
    every earlier in 0..later { @arriving()[earlier] != @arriving()[later] }
  }

  segments_are_active(@active, @before.links, @before.tracks, @before.vertices.last())
  no_repeats(@active)
}

proof fn no_repeats(numbers: [Size]) {
  require every number in numbers { numbers.count_of(number) <= 1 }
  claim every later in 0..numbers.size {
    every earlier in 0..later { numbers[earlier] != numbers[later] }
  }

  if numbers.size > 0 { no_repeats(numbers[..numbers.size - 1]) }
}

proof fn Arrival.finds(self, segment: Size) {
  require 0 <= segment < @before.tracks.size

  spec track = @before.tracks[segment]
  spec was_active = track.is_active(@before.vertices.last())
  claim use_count(@arriving(), @before.links, segment)
    == Int(was_active and track.line.side_of(@point) == 0)
  claim use_count(@active[..@low], @before.links, segment)
      + use_count(@active[@high..], @before.links, segment)
    == Int(was_active and track.line.side_of(@point) != 0)

  prove @active == @replaced(@arriving())
  prove use_count(@active, @before.links, segment) == Int(was_active)
  prove every link in @active {
    if @before.links[link].segments.has(segment) {
      @before.links[link].line.side_of(@point) == track.line.side_of(@point)
    }
  }

  used_if_listed(@active[..@low], @before.links, segment)
  used_if_listed(@arriving(), @before.links, segment)
  used_if_listed(@active[@high..], @before.links, segment)
}

proof fn Arrival.finds_the_leaving(self) {
  claim every segment, track in @before.tracks {
    Int(track.leaves(@point))
      == Int(track.begins_at(@point))
        + if track.right == @point { 0 } else { use_count(@arriving(), @before.links, segment) }
  } by {
    @finds(segment)
  }
}

proof fn Arrival.still_lists_the_open(self, after: Arrangement, fresh: [Size]) {
  require meet_at(@before.spokes, after.spokes, @arriving(), @before.vertices.size)
  require after.links.size == @before.links.size + fresh.size
  require every at, number in fresh { number == @before.links.size + at }
  claim lists_the_open(@replaced(fresh), after)

  prove @active == @replaced(@arriving())
  prove every link in 0..after.links.size {
    @replaced(fresh).count_of(link) == Int(after.is_open(link))
  } by {
    counts_up(fresh, @before.links.size, link)
    prove @active.count_of(link)
      == @active[..@low].count_of(link)
        + @arriving().count_of(link)
        + @active[@high..].count_of(link)
    cases link < @before.links.size, @arriving().has(link)
  }
}

proof fn counts_up(numbers: [Size], first: Int, wanted: Size) {
  require every at, number in numbers { number == first + at }
  claim numbers.count_of(wanted) == Int(first <= wanted < first + numbers.size)

  if numbers.size > 0 { counts_up(numbers[..numbers.size - 1], first, wanted) }
}

proof fn Arrival.still_carries_the_active(self, added: [Link], fresh: [Size]) {
  require @leads_to(added, fresh)
  claim carries_the_active(@replaced(fresh), @before.links + added, @before.tracks, some(@point))

  links = @before.links + added
  prove every segment, track in @before.tracks {
    use_count(@replaced(fresh), links, segment) == Int(track.is_active(some(@point)))
  } by {
    @finds(segment)
    uses_of_old(@active[..@low], @before.links, added, segment)
    uses_of_old(@active[@high..], @before.links, added, segment)
    uses_of_new(fresh, @before.links, added, segment)
  }
}

proof fn uses_of_old(numbers: [Size], links: [Link], added: [Link], segment: Size) {
  require every number in numbers { number < links.size }
  claim use_count(numbers, links + added, segment) == use_count(numbers, links, segment)
}

proof fn uses_of_new(fresh: [Size], links: [Link], added: [Link], segment: Size) {
  require fresh.size <= added.size, every at, number in fresh { number == links.size + at }
  claim use_count(fresh, links + added, segment)
    == added[..fresh.size].sum(link => link.segments.count_of(segment))

  if fresh.size > 0 { uses_of_new(fresh[..fresh.size - 1], links, added, segment) }
}

proof fn Arrival.stays_in_order(self, added: [Link], fresh: [Size]) {
  require @leads_to(added, fresh)
  claim are_in_order(@replaced(fresh), @before.links + added, @before.tracks, some(@point))

  (active, links) = (@replaced(fresh), @before.links + added)
  @still_carries_the_active(added, fresh)
  segments_are_active(active, links, @before.tracks, some(@point))
  prove every at in 1..active.size {
    is_under_after(links[active[at - 1]].line, links[active[at]].line, @point)
  } by {
    @orders_neighbors(added, fresh, at)
  }
}

proof fn Arrival.orders_neighbors(self, added: [Link], fresh: [Size], at: Int) {
  spec active = @replaced(fresh)
  spec links = @before.links + added

  require @leads_to(added, fresh), 0 < at < active.size

  claim is_under_after(links[active[at - 1]].line, links[active[at]].line, @point)

  (lower, upper) = (links[active[at - 1]].line, links[active[at]].line)
  plane.leave_in_order(lower, upper, @point)
  if at < @low or at > @low + fresh.size { plane.pass_in_order(lower, upper, @point) }
}

proof fn Arrival.is_recorded(self, after: Arrangement, added: [Link], visit: Visit) {
  require visit.active == @active,
    visit.low == @low,
    visit.high == @high,
    visit.first == @before.links.size
  require @leads_to(added, visit.fresh), is_stacked(added, @active.get(@low - 1), visit.first)
  require if @before.vertices.last() is some(now) { leave_in_order(@active, @before.links, now) }
  require after.vertices == @before.vertices + [@point],
    identical(after.links, @before.links + added)
  require identical(after.tracks, @before.tracks)
  require meet_at(@before.spokes, after.spokes, @arriving(), @before.vertices.size)
  require after.has_wheel(@before.vertices.size, @arriving(), visit.first, added.size)
  claim history.grows_into(@before, after) and visit.happened(after, @before.vertices.size)

  history.still_fills_strip(
    @active,
    @before.links,
    added,
    @before.tracks,
    @before.vertices.last(),
    @point,
  )
}
