// Finds the faces of an arrangement: the connected areas that its links divide the plane into.

import graph { UnionFind }
import ./arrangement { Arrangement }
import ./darts { Dart }

// Each dart has the label of the face on its left.
pub type Faces { labels: List<Size> }

pub fn Faces.of(arrangement: Arrangement) -> Faces {
  unbounded = 2 * arrangement.links.size  // No dart has this number.
  var sets = UnionFind.new()
  for number, link in arrangement.links {
    (top, underside) = (Dart.rightward(number), Dart.leftward(number))
    _ = sets.union(top.number, arrangement.next(top).number)
    _ = sets.union(underside.number, arrangement.next(underside).number)

    // This joins an island's surroundings to the face that it's in.
    floor = link.beneath.map(beneath => Dart.rightward(beneath).number) else unbounded
    _ = sets.union(underside.number, floor)
  }

  Faces { labels: sets.labels(unbounded) }
}

pub fn Faces.left_of(self, dart: Dart) -> Size { @labels[dart.number] }

// A closed path that passes no vertex twice, and has its face on the left. It starts at its
// leftmost vertex.
pub data Loop { face: Size, darts: List<Dart>, is_hole: Bool }

// Returns the borders of all the faces. A link with the same face on both sides separates nothing,
// so it's in none of them.
pub fn Faces.loops(self, arrangement: Arrangement) -> List<Loop> {
  var loops = List<Loop>(), is_walked = List.filled(@labels.size, false)
  var path = List<Dart>(), position_of = List<Size?>.filled(arrangement.vertices.size, none)
  for number in 0..@labels.size {
    var dart = Dart { number }
    if not @separates(dart) { continue }

    while not is_walked[dart.number] {
      is_walked[dart.number] = true
      position_of[arrangement.start_of(dart)] = path.size
      path.push(dart)

      // A border can touch itself, as where a hole touches the outline. So a loop is closed
      // whenever the path comes back to any of its vertices.
      if position_of[arrangement.end_of(dart)] is some(position) {
        darts = path.split_off(position)
        for each in darts { position_of[arrangement.start_of(each)] = none }
        loops.push(Loop.of(@left_of(dart), darts))
      }

      dart = @next_on_border(arrangement, dart)
    }
  }

  loops
}

fn Faces.separates(self, dart: Dart) -> Bool { @left_of(dart) != @left_of(dart.reversed()) }

fn Faces.next_on_border(self, arrangement: Arrangement, dart: Dart) -> Dart {
  var next = arrangement.next(dart)
  while not @separates(next) { next = arrangement.next(next.reversed()) }
  next
}

// The link with the lowest number is the lower of the two at the loop's leftmost vertex. A hole
// runs clockwise, so it arrives there by that link, and any other loop leaves by it.
fn Loop.of(face: Size, darts: [Dart]) -> Loop {
  lowest = darts.find_min_by(dart => dart.number) else panic("a loop isn't empty")
  is_hole = not darts[lowest].is_rightward()
  start = if is_hole { lowest + 1 } else { lowest }
  Loop { face, darts: darts[start..] + darts[..start], is_hole }
}
