// Traces the borders of an arrangement's faces.

import ./arrangement { Arrangement }
import ./darts { Dart }
import ./faces { Faces, is_by_face_at }

// A closed path that passes no vertex twice, and has its face on the left. It starts at its
// leftmost vertex.
pub data Loop {
  face: Size,
  darts: List<Dart>,
  lowest: Dart,  // Its dart with the lowest number, which is the lower of the two at that vertex.
} where darts.size > 0

// Returns the borders of all the faces, in no useful order. A link with the same face on both sides
// separates nothing, so it's in none of them.
pub fn find_loops(faces: Faces, graph: Arrangement) -> List<Loop> {
  proved require faces.are_of(graph)
  claim every border in result { border.is_of(faces, graph) }
  claim every dart: Dart { times_in(result, dart) == Int(is_border(dart, faces)) }

  var loops = List<Loop>(), is_walked = List.filled(graph.spokes.size, false)
  var position_of = List<Size?>.filled(graph.vertices.size, none)
  for number in 0..graph.spokes.size {
    invariant every done in 0..number { is_walked[done] or not separates(done / 2, faces) }
    invariant every dart: Dart {
      times_in(loops, dart) == Int(is_border(dart, faces) and is_walked[dart.number])
    }

    start = Dart { number }
    if is_walked[number] or faces.left_of(start) == faces.left_of(start.reversed()) { continue }

    walk = walk_from(start, faces, graph, edit is_walked)
    loops.append(split(walk, faces, graph, edit position_of))
  }

  loops
}

// Follows a face's border until it comes back to the start.
fn walk_from(start: Dart, faces: Faces, graph: Arrangement, edit is_walked: [Bool]) -> List<Dart> {
  proved require faces.are_of(graph) and has_whole_walks(is_walked, faces, graph)
  proved require graph.has(start) and not is_walked[start.number]
  claim has_whole_walks(is_walked, faces, graph) and is_walked[start.number]
  claim every number, was_walked in old is_walked { is_walked[number] or not was_walked }
  claim leads(result, graph.tail(start), graph.tail(start), graph)
  claim are_beside(result, faces.labels[start.number], faces)
  claim every each: Dart {
    result.count_of(each)
      == Int(is_border(each, faces) and is_walked[each.number] and not (old is_walked)[each.number])
  }

  var walk = List<Dart>(), dart = start
  while not is_walked[dart.number] {
    invariant graph.has(dart) and faces.labels[dart.number] == faces.labels[start.number]
    invariant dart == start or (is_walked[start.number] and not is_walked[dart.number])
    invariant every number in 0..is_walked.size {
      next = successor(number, faces, graph)
      if next == dart.number or is_walked[next] { next == start.number or is_walked[number] }
    }

    invariant leads(walk, graph.tail(start), graph.tail(dart), graph)

    decreases is_walked.count(was_walked => not was_walked)

    proof has_one_predecessor(dart.number, faces, graph)
    is_walked[dart.number] = true
    dart = step(dart, edit walk, faces, graph)
  }

  walk
}

// Goes along the dart if it separates two faces, and otherwise turns past it. Returns the next one.
fn step(dart: Dart, edit walk: List<Dart>, faces: Faces, graph: Arrangement) -> Dart {
  proved require faces.are_of(graph) and graph.has(dart)
  claim graph.has(result) and result.number == successor(dart.number, faces, graph)
  claim faces.labels[result.number] == faces.labels[dart.number]
  claim walk == if is_border(dart, faces) { old walk + [dart] } else { old walk }
  claim graph.tail(result)
    == if is_border(dart, faces) { graph.head(dart) } else { graph.tail(dart) }

  if faces.left_of(dart) == faces.left_of(dart.reversed()) { return graph.next(dart.reversed()) }

  walk.push(dart)
  graph.next(dart)
}

// A border can touch itself, as where a hole touches the outline. So a loop is closed whenever the
// walk comes back to any of its vertices.
fn split(walk: [Dart], faces: Faces, graph: Arrangement, edit position_of: [Size?]) -> List<Loop> {
  proved require is_clear(position_of, graph) and faces.are_of(graph)
  proved require if walk.first() is some(first) {
    is_closed(walk, graph) and are_beside(walk, faces.labels[first.number], faces)
  }

  claim is_clear(position_of, graph)
  claim every border in result { border.is_of(faces, graph) }
  claim every each: Dart { times_in(result, each) == walk.count_of(each) }

  first = walk.first() else return []
  face = faces.left_of(first)
  var loops = List<Loop>(), path = List<Dart>()
  spec var here = graph.tail(first)
  for at, dart in walk {
    invariant here == if at == 0 { graph.tail(first) } else { graph.head(walk[at - 1]) }
    invariant leads(path, graph.tail(first), here, graph) and are_beside(path, face, faces)
    invariant indexes(position_of, path, graph) and position_of[here] is none
    invariant every each: Dart {
      times_in(loops, each) + path.count_of(each) == walk[..at].count_of(each)
    }

    darts = extend(edit path, dart, graph, edit position_of)
    if not darts.is_empty() {
      loops.push(Loop.of(face, darts, proof_only(faces), proof_only(graph)))
    }

    spec here = graph.head(dart)
  }

  loops
}

// Adds the dart to the path. If that closes a loop, it takes those darts off, and returns them.
fn extend(
  edit path: List<Dart>,
  dart: Dart,
  graph: Arrangement,
  edit position_of: [Size?],
) -> List<Dart> {
  spec start = graph.tail((old path).first() else dart)

  proved require graph.has(dart) and leads(path, start, graph.tail(dart), graph)
  proved require indexes(position_of, path, graph) and position_of[graph.tail(dart)] is none
  claim indexes(position_of, path, graph) and position_of[graph.head(dart)] is none
  claim path + result == old path + [dart]
  claim leads(path, start, graph.head(dart), graph)
    and (result.is_empty() or is_closed(result, graph))

  position_of[graph.start_of(dart)] = path.size
  path.push(dart)
  position = position_of[graph.end_of(dart)] else return []

  darts = path.split_off(position)
  spec before = position_of
  for at, each in darts {
    invariant every vertex, was in before {
      position_of[vertex]
        == if was is some(index) and position <= index < position + at { none } else { was }
    }

    position_of[graph.start_of(each)] = none
  }

  darts
}

// A hole runs clockwise, so it arrives at its leftmost vertex by its lowest dart, and any other
// loop leaves by it.
fn Loop.of(
  face: Size,
  darts: [Dart],
  faces: ProofOnly<Faces>,
  graph: ProofOnly<Arrangement>,
) -> Loop {
  proved require is_closed(darts, graph) and are_beside(darts, face, faces)
  claim result.is_of(faces, graph)
  claim every dart: Dart { result.darts.count_of(dart) == darts.count_of(dart) }

  lowest = darts.find_min_by(dart => dart.number) else never
  is_hole = not darts[lowest].is_rightward()
  start = if is_hole { lowest + 1 } else { lowest }
  prove darts == darts[..start] + darts[start..]
  Loop { face, darts: darts[start..] + darts[..start], lowest: darts[lowest] }
}

pub spec fn Loop.is_of(self, faces: Faces, graph: Arrangement) -> Bool {
  opaque

  is_closed(@darts, graph) and are_beside(@darts, @face, faces)
}

pub spec fn are_beside(darts: [Dart], face: Size, faces: Faces) -> Bool {
  every dart in darts { faces.labels.get(dart.number) == face }
}

pub spec fn is_closed(darts: [Dart], graph: Arrangement) -> Bool {
  darts.first() is some(first) and leads(darts, graph.tail(first), graph.tail(first), graph)
}

// The darts are a path from one vertex to another.
pub spec fn leads(darts: [Dart], start: Int, end: Int, graph: Arrangement) -> Bool {
  if darts.is_empty() { return start == end }

  (every dart in darts { graph.has(dart) })
    and graph.tail(darts[0]) == start
    and graph.head(darts[darts.size - 1]) == end
    and every at in 1..darts.size { graph.head(darts[at - 1]) == graph.tail(darts[at]) }
}

pub spec fn times_in(loops: [Loop], dart: Dart) -> Int {
  loops.sum(border => border.darts.count_of(dart))
}

pub spec fn is_border(dart: Dart, faces: Faces) -> Bool { separates(dart.number / 2, faces) }

pub spec fn separates(link: Int, faces: Faces) -> Bool {
  0 <= link
    and 2 * link + 1 < faces.labels.size
    and faces.labels[2 * link] != faces.labels[2 * link + 1]
}

// The number of the dart that a walk takes after this one.
spec fn successor(dart: Int, faces: Faces, graph: Arrangement) -> Int {
  opaque

  claim if 0 <= dart < graph.spokes.size { 0 <= result < graph.spokes.size }

  pivot = if not separates(dart / 2, faces) {
    dart
  } else if dart % 2 == 0 {
    dart + 1
  } else {
    dart - 1
  }

  if graph.spokes.get(pivot) is some(spoke) { Int(spoke.clockwise.number) } else { dart }
}

// So the first dart that a walk repeats is the one that it started with.
proof fn has_one_predecessor(dart: Int, faces: Faces, graph: Arrangement) {
  require 0 <= dart < graph.spokes.size
  claim every other in 0..graph.spokes.size {
    other == dart or successor(other, faces, graph) != successor(dart, faces, graph)
  }
}

spec fn has_whole_walks(is_walked: [Bool], faces: Faces, graph: Arrangement) -> Bool {
  is_walked.size == graph.spokes.size and every number in 0..is_walked.size {
    is_walked[number] or not is_walked[successor(number, faces, graph)]
  }
}

spec fn is_clear(position_of: [Size?], graph: Arrangement) -> Bool {
  indexes(position_of, [], graph)
}

// It gives the position of the path's dart that starts at each vertex, if there is one.
spec fn indexes(position_of: [Size?], path: [Dart], graph: Arrangement) -> Bool {
  position_of.size == graph.vertices.size
    and (every at, dart in path {
      position_of.get(graph.tail(dart)) is some(some(index)) and index == at
    })
    and every vertex, position in position_of {
      if position is some(index) { index < path.size and graph.tail(path[index]) == vertex }
    }
}
