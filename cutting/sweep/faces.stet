// Finds the faces of an arrangement: the connected areas that its links divide the plane into.

import ./arrangement { Arrangement }
import ./darts { Dart }
import ./groups { Groups }

// Each dart has the label of the face on its left. One more label is for the unbounded face.
pub type Faces { pub readonly labels: List<Size> }
  claim every label in @labels { label < @labels.size }

pub fn Faces.of(graph: Arrangement) -> Faces {
  claim result.are_of(graph)

  // Darts only share a label if they have to.
  claim every shades: List<Bool> {
    if is_by_face(shades, graph) { agree(shades, result.labels) }
  }

  var groups = Groups(graph.spokes.size + 1)
  for number, link in graph.links {
    invariant groups.labels.size == graph.spokes.size + 1
    invariant every done in 0..number { is_by_face_at(groups.labels, graph, done) }
    invariant every shades: List<Bool> {
      if is_by_face(shades, graph) { agree(shades, groups.labels) }
    }

    (top, underside) = (Dart.rightward(number), Dart.leftward(number))
    join(edit groups, proof_only(graph), top.number, graph.next(top).number)
    join(edit groups, proof_only(graph), underside.number, graph.next(underside).number)

    // This joins an island's surroundings to the face that it's in.
    floor = link.beneath.map(beneath => Dart.rightward(beneath).number) else graph.spokes.size
    join(edit groups, proof_only(graph), underside.number, floor)
  }

  Faces { labels: groups.list_labels() }
}

fn join(edit groups: Groups, graph: ProofOnly<Arrangement>, a: Size, b: Size) {
  proved require groups.labels.size == graph.spokes.size + 1 and max(a, b) <= graph.spokes.size
  proved require every shades: List<Bool> {
    if is_by_face(shades, graph) { agree(shades, groups.labels) and shades[a] == shades[b] }
  }

  claim groups.labels.size == old groups.labels.size and groups.labels[a] == groups.labels[b]
  claim every x, label in old groups.labels {
    every y, other in old groups.labels { label != other or groups.labels[x] == groups.labels[y] }
  }

  claim every shades: List<Bool> {
    if is_by_face(shades, graph) { agree(shades, groups.labels) }
  }

  groups.merge(a, b)
}

pub fn Faces.left_of(self, dart: Dart) -> Size {
  proved require dart.number < @labels.size

  @labels[dart.number]
}

pub spec fn Faces.are_of(self, graph: Arrangement) -> Bool { is_by_face(@labels, graph) }

// There's a value for each dart, and a last one for the unbounded face, and each face has only one.
pub spec fn is_by_face<T: Exact + Equal>(values: [T], graph: Arrangement) -> Bool {
  values.size == graph.spokes.size + 1
    and every link in 0..graph.links.size { is_by_face_at(values, graph, link) }
}

pub spec fn is_by_face_at<T: Exact + Equal>(values: [T], graph: Arrangement, link: Int) -> Bool {
  (top, underside) = (2 * link, 2 * link + 1)
  values[top] == values[graph.spokes[underside].clockwise.number]
    and values[underside] == values[graph.spokes[top].clockwise.number]
    and values[underside] == values[floor_of(graph, link)]
}

pub spec fn floor_of(graph: Arrangement, link: Int) -> Int {
  if graph.links[link].beneath is some(beneath) { 2 * beneath } else { graph.spokes.size }
}

pub spec fn agree(shades: [Bool], labels: [Size]) -> Bool {
  opaque

  every number, label in labels { shades.get(label) == shades.get(number) }
}
