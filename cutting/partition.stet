// Why the loops of a face enclose just the points that are in that face.

import ../exact/counting { count_by_value }
import ../exact/plane { Point }
import ../exact/shapes { encloses }
import ./overlay { Overlay }
import ./sweep/arrangement { Arrangement }
import ./sweep/darts { Dart, are_backward }
import ./sweep/faces { Faces, agree }
import ./sweep/history { History, is_shading, toggles }
import ./sweep/loops { Loop, are_beside, is_border, is_closed, times_in }

// How many of the darts pass below the point.
pub spec fn darts_below(darts: [Dart], graph: Arrangement, point: Point) -> Int {
  darts.count(dart => graph.passes_below(dart.number / 2, point))
}

// The same for all the loops of one face.
pub spec fn face_below(loops: [Loop], face: Size, graph: Arrangement, point: Point) -> Int {
  loops.sum(border => if border.face == face { darts_below(border.darts, graph, point) } else { 0 })
}

pub spec fn face_at(point: Point, faces: Faces, history: History) -> Size? {
  faces.labels.get(history.dart_under(point))
}

pub spec fn is_inside(face: Size, overlay: Overlay) -> Bool {
  overlay.is_inside_on_left.get(face) == true
}

// For each face that's inside the polygon, these loops enclose its points and no others.
pub spec fn enclose_faces(loops: [Loop], faces: Faces, overlay: Overlay) -> Bool {
  opaque

  every face: Size {
    every point: Point {
      if is_inside(face, overlay) {
        face_below(loops, face, overlay.arrangement, point) % 2
          == Int(face_at(point, faces, overlay.history) == face)
      }
    }
  }
}

spec fn are_all_loops(loops: [Loop], faces: Faces, graph: Arrangement) -> Bool {
  faces.are_of(graph)
    and (every border in loops { border.is_of(faces, graph) })
    and every dart: Dart { times_in(loops, dart) == Int(is_border(dart, faces)) }
}

pub proof fn inner_loops_enclose_faces(all: [Loop], inner: [Loop], faces: Faces, overlay: Overlay) {
  require are_all_loops(all, faces, overlay.arrangement),
    agree(overlay.is_inside_on_left, faces.labels)
  require is_permutation(inner, all.filter(border => is_inside(border.face, overlay)))
  claim enclose_faces(inner, faces, overlay)

  graph = overlay.arrangement
  prove every face: Size {
    every point: Point {
      if is_inside(face, overlay) {
        face_below(inner, face, graph, point) % 2
          == Int(face_at(point, faces, overlay.history) == face)
      }
    }
  } by {
    loops_enclose_face(all, faces, overlay.history, face, point)
  }
}

// Shade just this face. The links that toggle the shade are then those of its loops.
proof fn loops_enclose_face(
  loops: [Loop],
  faces: Faces,
  history: History,
  face: Size,
  point: Point,
) {
  spec graph = history.graph

  require history.is_finished(),
    are_all_loops(loops, faces, graph),
    faces.labels[graph.spokes.size] != face

  claim face_below(loops, face, graph, point) % 2 == Int(face_at(point, faces, history) == face)

  shades = faces.labels.map(label => label == face)
  prove is_shading(shades, graph)
  history.shade_by_toggles(point, shades)
  history.column_has_links(point)

  (links, column) = (links_of(loops, face), history.column(point))
  links_below(loops, faces, graph, face, point)
  count_by_value(links, graph.links.size, link => graph.passes_below(link, point))
  count_by_value(
    column,
    graph.links.size,
    link => toggles(link, shades) and history.side(link, point) > 0,
  )
  prove every link in 0..graph.links.size {
    links.count_of(link) == Int(toggles(link, shades))
      and graph.passes_below(link, point)
        == (graph.spans(link, point) and history.side(link, point) > 0)
  } by {
    counts_link(loops, faces, graph, face, link)
    history.lies_within(link, graph.links[link].segments[0])
    graph.extent(link).lies_along(graph.links[link].line, point)
  }

  counting.tally_alike(
    links,
    column,
    graph.links.size,
    link => graph.passes_below(link, point),
    link => toggles(link, shades) and history.side(link, point) > 0,
  )
  prove links.count(link => graph.passes_below(link, point))
    == column.count(link => toggles(link, shades) and history.side(link, point) > 0)
}

spec fn links_of(loops: [Loop], face: Size) -> [Size] {
  last = loops.last() else return []
  links_of(loops[..loops.size - 1], face)
    + if last.face == face { last.darts.map(dart => dart.link()) } else { [] }
}

proof fn links_below(loops: [Loop], faces: Faces, graph: Arrangement, face: Size, point: Point) {
  require every border in loops { border.is_of(faces, graph) }
  claim every link in links_of(loops, face) { link < graph.links.size }
  claim links_of(loops, face).count(link => graph.passes_below(link, point))
    == face_below(loops, face, graph, point)

  if loops.last() is some(last) {
    links_below(loops[..loops.size - 1], faces, graph, face, point)
    prove is_closed(last.darts, graph)
    prove last.darts.map(dart => dart.link()).count(link => graph.passes_below(link, point))
      == darts_below(last.darts, graph, point)
  }
}

proof fn counts_link(loops: [Loop], faces: Faces, graph: Arrangement, face: Size, link: Size) {
  spec top = Dart.rightward(link)
  spec underside = Dart.leftward(link)

  require every border in loops { border.is_of(faces, graph) }

  claim links_of(loops, face).count_of(link)
    == (if faces.labels.get(top.number) == face { times_in(loops, top) } else { 0 })
      + (if faces.labels.get(underside.number) == face { times_in(loops, underside) } else { 0 })

  if loops.last() is some(last) {
    counts_link(loops[..loops.size - 1], faces, graph, face, link)
    prove are_beside(last.darts, last.face, faces)
    counts_both_darts(last.darts, link)
  }
}

proof fn counts_both_darts(darts: [Dart], link: Size) {
  claim darts.map(dart => dart.link()).count_of(link)
    == darts.count_of(Dart.rightward(link)) + darts.count_of(Dart.leftward(link))
}

pub proof fn same_either_way(darts: [Dart], path: [Dart], graph: Arrangement, point: Point) {
  require are_backward(darts, path)
  claim darts_below(darts, graph, point) == darts_below(path, graph, point)

  if darts.size > 0 {
    same_either_way(darts[..darts.size - 1], path[1..], graph, point)
  }
}

// These are the loops of the faces that are inside the polygon, with each face's together.
pub spec fn are_inner_loops(loops: [Loop], faces: Faces, overlay: Overlay) -> Bool {
  faces.are_of(overlay.arrangement)
    and agree(overlay.is_inside_on_left, faces.labels)
    and enclose_faces(loops, faces, overlay)
    and (every border in loops {
      is_inside(border.face, overlay) and border.is_of(faces, overlay.arrangement)
    })
    and every later in 0..loops.size {
      every earlier in 0..later { loops[earlier].face <= loops[later].face }
    }
}

pub spec fn have_face_at(point: Point, loops: [Loop], faces: Faces, overlay: Overlay) -> Bool {
  any border in loops { face_at(point, faces, overlay.history) == border.face }
}

pub proof fn cover_the_inside(loops: [Loop], faces: Faces, overlay: Overlay, point: Point) {
  require are_inner_loops(loops, faces, overlay)
  claim have_face_at(point, loops, faces, overlay) == encloses(overlay.border, point)

  if face_at(point, faces, overlay.history) is some(face) {
    prove if is_inside(face, overlay) {
      face_below(loops, face, overlay.arrangement, point) % 2 == 1
    }
  }
}

// The loops from `start` up to `end` are all those of one face.
spec fn is_one_face(loops: [Loop], start: Int, end: Int) -> Bool {
  0 <= start < end <= loops.size
    and every at, border in loops { (border.face == loops[start].face) == (start <= at < end) }
}

pub proof fn one_face_encloses(
  loops: [Loop],
  start: Int,
  end: Int,
  faces: Faces,
  overlay: Overlay,
  point: Point,
) {
  require are_inner_loops(loops, faces, overlay), is_one_face(loops, start, end)
  claim Int(have_face_at(point, loops[..end], faces, overlay))
    == Int(have_face_at(point, loops[..start], faces, overlay))
      + loops[start..end].sum(border => darts_below(border.darts, overlay.arrangement, point)) % 2

  (face, graph) = (loops[start].face, overlay.arrangement)
  prove loops == loops[..start] + loops[start..end] + loops[end..]
  prove face_below(loops[..start], face, graph, point) == 0
    and face_below(loops[end..], face, graph, point) == 0
  prove face_below(loops, face, graph, point) % 2
    == Int(face_at(point, faces, overlay.history) == face)
}
