// A record of everything that a sweep saw, which only proofs keep.

part columns, shading

import ../../exact/counting
import ../../exact/plane { Point, is_under_before, precedes }
import ../../exact/track { Track, is_ahead }
import ./agenda { skips_no_end }
import ./arrangement { Arrangement, Link, around, turns_at }
import ./faces { floor_of, is_by_face, is_by_face_at }
import ./sweep { arrive_in_order, carries_the_active, is_stacked, leave_in_order, use_count }

// One stop. The active links from `low` up to `high` ended there, and the fresh ones replaced them.
pub spec data Visit { active: List<Size>, low: Int, high: Int, first: Int, fresh: List<Size> }
  where 0 <= low <= high <= active.size and first >= 0

pub spec fn Visit.arriving(self) -> [Size] { @active[@low..@high] }
pub spec fn Visit.active_after(self) -> [Size] { @active[..@low] + @fresh + @active[@high..] }

pub spec type History { pub readonly graph: Arrangement, pub readonly visits: List<Visit> }
  claim @visits.size == @graph.vertices.size
  claim every vertex, visit in @visits { visit.happened(@graph, vertex) }
  claim follow_on(@visits)

pub spec fn follow_on(visits: [Visit]) -> Bool {
  opaque

  every vertex, visit in visits { visit.active == active_before(visits, vertex) }
}

pub spec fn active_before(visits: [Visit], vertex: Int) -> [Size] {
  if visits.get(vertex - 1) is some(visit) { visit.active_after() } else { [] }
}

pub spec fn History.active(self) -> [Size] { active_before(@visits, @visits.size) }

pub spec fn History.is_finished(self) -> Bool {
  (every track in @graph.tracks {
    track.left == track.right or not is_ahead(track.right, @graph.vertices.last())
  })
    and reach(@active(), @graph, @visits.size)
    and carries_the_active(@active(), @graph.links, @graph.tracks, @graph.vertices.last())
}

pub spec fn History.start(graph: Arrangement) -> History {
  require graph.vertices.is_empty()

  History { graph, visits: [] }
}

pub spec fn History.then(self, graph: Arrangement, visit: Visit) -> History {
  opaque

  require grows_into(@graph, graph), visit.happened(graph, @visits.size), visit.active == @active()
  claim identical(result.graph, graph) and result.active() == visit.active_after()

  prove every vertex, earlier in @visits { earlier.happened(graph, vertex) } by {
    still_happened(earlier, @graph, graph, vertex)
  }

  History { graph, visits: @visits + [visit] }
}

pub spec fn Visit.happened(self, graph: Arrangement, vertex: Int) -> Bool {
  opaque

  graph.vertices.get(vertex) is some(point)
    and reach(@active, graph, vertex)
    and fills_strip(@active, graph.links, graph.tracks, graph.vertices.get(vertex - 1), point)
    and graph.has_wheel(vertex, @arriving(), @first, @fresh.size)
    and (every at, number in @fresh { number == @first + at })
    and @first + @fresh.size <= graph.links.size
    and is_stacked(graph.links[@first..@first + @fresh.size], @active.get(@low - 1), @first)
}

// These are the links that begin before the vertex and don't end before it, once each.
pub spec fn reach(active: [Size], graph: Arrangement, vertex: Int) -> Bool {
  opaque

  (every link in active { link < graph.links.size }) and every link in 0..graph.links.size {
    active.count_of(link) == Int(
      graph.left_of(link) < vertex and (graph.is_open(link) or graph.right_of(link) >= vertex)
    )
  }
}

// Between two stops, these links carry all the segments that are there, and stay in this order.
pub spec fn fills_strip(
  active: [Size],
  links: [Link],
  tracks: [Track],
  start: Point?,
  end: Point,
) -> Bool {
  carries_the_active(active, links, tracks, start)
    and skips_no_end(tracks, start, end)
    and (if start is some(point) { leave_in_order(active, links, point) })
    and arrive_in_order(active, links, end)
}

// There's one more vertex, and only the right ends of open links have moved, to that vertex.
pub spec fn grows_into(before: Arrangement, after: Arrangement) -> Bool {
  after.vertices.size == before.vertices.size + 1
    and before.vertices.is_prefix_of(after.vertices)
    and before.links.is_prefix_of(after.links)
    and identical(before.tracks, after.tracks)
    and every number, spoke in after.spokes {
      if number >= before.spokes.size {
        spoke.vertex == before.vertices.size
      } else {
        spoke == before.spokes[number]
          or (number % 2 == 1
            and before.is_open(number / 2)
            and spoke.vertex == before.vertices.size)
      }
    }
}

proof fn still_happened(visit: Visit, before: Arrangement, after: Arrangement, vertex: Int) {
  require grows_into(before, after), visit.happened(before, vertex)
  claim visit.happened(after, vertex)

  added = after.links[before.links.size..]
  keeps_reaching(visit.active, before, after, vertex)
  still_fills_strip(
    visit.active,
    before.links,
    added,
    before.tracks,
    before.vertices.get(vertex - 1),
    before.vertices[vertex],
  )

  prove every link in visit.active {
    visit.active.count_of(link) > 0 and before.left_of(link) < vertex
  }
}

proof fn keeps_reaching(active: [Size], before: Arrangement, after: Arrangement, vertex: Int) {
  require grows_into(before, after), vertex <= before.vertices.size, reach(active, before, vertex)
  claim reach(active, after, vertex)
}

pub proof fn still_fills_strip(
  active: [Size],
  links: [Link],
  added: [Link],
  tracks: [Track],
  start: Point?,
  end: Point,
) {
  require fills_strip(active, links, tracks, start, end)
  claim fills_strip(active, links + added, tracks, start, end)

  prove every segment in 0..tracks.size {
    use_count(active, links + added, segment) == use_count(active, links, segment)
  }
}
