import ../../exact/plane { Point }
import ../../exact/shapes { Segment }
import ./loops { Loop, find_loops }
import ./sweep { Sweep }

// Describes each face by the number of darts in each of its loops, which is negative for a hole.
fn face_sizes(paths: [List<(Int, Int)>]) -> List<List<Int>> {
  var segments = List<Segment>()
  for path in paths {
    points = path.map(((x, y)) => Point(x, y))
    for at in 1..points.size {
      segments.push(Segment { start: points[at - 1], end: points[at] })
    }
  }

  arrangement = Sweep(segments).finish().0
  by_face = find_loops(Faces.of(arrangement), arrangement).group_by(each => each.face)
  by_face.map((_, loops) => loops.map(signed_size).sorted()).sorted()
}

fn signed_size(border: Loop) -> Int {
  if border.lowest.is_rightward() { border.darts.size } else { -border.darts.size }
}

const square: List<(Int, Int)> = [(0, 0), (9, 0), (9, 9), (0, 9), (0, 0)]
const island: List<(Int, Int)> = [(3, 3), (6, 3), (3, 6), (3, 3)]

test "an open path borders nothing" { expect face_sizes([[(0, 0), (4, 0), (4, 4)]]).is_empty() }

test "an island is a hole in the face around it" {
  expect face_sizes([square, island]) == [[-4], [-3, 4], [3]]
}

test "a bridge and a dead end are left out" {
  expect face_sizes([square, island, [(0, 0), (3, 3)], [(9, 9), (7, 7)]]) == [[-4], [-3, 4], [3]]
}

test "a border that touches itself is split into two loops" {
  expect face_sizes([square, [(0, 0), (6, 3), (3, 6), (0, 0)]]) == [[-4], [-3, 4], [3]]
}
