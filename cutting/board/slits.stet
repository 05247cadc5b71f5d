// Finds the slits: the parts of the strokes that are inside the polygon, but separate nothing.

import ../overlay { Overlay }
import ../polygon { Edge }
import ../routes { find_routes, has_true_dart, is_route, dart_start }
import ../sweep/darts { Dart }
import ../sweep/faces { Faces }

// Returns each face's slits under its label, in order of stroke, and then of distance along it.
pub fn find_slits(overlay: Overlay, faces: Faces) -> List<List<Edge>> {
  proved require faces.are_of(overlay.arrangement)
  claim result.size == faces.labels.size and follow_strokes(result, overlay)

  var slits = List.filled(faces.labels.size, List<Edge>())
  for at, route in find_routes(overlay) {
    invariant slits.size == faces.labels.size and follow_strokes(slits, overlay)

    add_slits(edit slits, route, overlay.side_count + at, overlay, faces)
  }

  slits
}

// A slit goes on for as long as its stroke's darts are slits in one face, whatever they meet.
fn add_slits(edit slits: [List<Edge>], route: [Dart], edge: Size, overlay: Overlay, faces: Faces) {
  proved require faces.are_of(overlay.arrangement) and slits.size == faces.labels.size
  proved require overlay.side_count <= edge < overlay.edges.size
    and is_route(route, overlay.edges[edge].segment(), overlay)
  proved require follow_strokes(slits, overlay)
  claim follow_strokes(slits, overlay)

  stroke = overlay.edges[edge]
  var start = stroke.start
  for at, dart in route {
    invariant stroke.segment().has_in_order(start, dart_start(route, at, stroke.segment(), overlay))

    prove has_true_dart(route, at, stroke.segment(), overlay)
    face = face_around(dart, edge, overlay, faces)
    is_last = at + 1 == route.size
    if not is_last and face_around(route[at + 1], edge, overlay, faces) == face { continue }

    end = if is_last { stroke.end } else { overlay.start_of(route[at + 1]) }
    if face is some(label) {
      slits[label].push(Edge { start, end, origin: stroke.origin })
    }

    start = end
  }
}

// Returns the face in which the dart is a slit of this edge, if it is one. Where edges overlap, it
// belongs to the earliest.
fn face_around(dart: Dart, edge: Size, overlay: Overlay, faces: Faces) -> Size? {
  proved require faces.are_of(overlay.arrangement) and overlay.arrangement.has(dart)

  face = faces.left_of(dart)
  is_slit = overlay.place_of(dart) == :inside and faces.left_of(dart.reversed()) == face
  if is_slit and overlay.arrangement.links[dart.link()].segments[0] == edge { face } else { none }
}

pub spec fn follow_strokes(slits_by_face: [List<Edge>], overlay: Overlay) -> Bool {
  every slits in slits_by_face {
    every slit in slits { follows_a_stroke(slit, overlay) }
  }
}

// The slit has some length, is a part of the stroke that it names, and runs the same way.
pub spec fn follows_a_stroke(slit: Edge, overlay: Overlay) -> Bool {
  opaque

  slit.start != slit.end and any at, stroke in overlay.edges {
    at >= overlay.side_count
      and stroke.origin == slit.origin
      and stroke.segment().has_in_order(slit.start, slit.end)
  }
}
