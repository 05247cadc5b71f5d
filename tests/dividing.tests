import knife { Point, Polygon, Stretch }
import random
import ./shapes { box, path }

// Divides a blade by a square frame.
fn divided(blade: [(Int, Int)]) -> List<Text> {
  frame = Polygon(box(0, 0, 9, 9), [box(3, 3, 6, 6)])
  knife.divide(frame, path(blade))
    .map(each => "{each.place.name} {each.first_segment} {each.points}")
}

test "a blade passes through the polygon and its hole" {
  expect divided([(10, 5), (-1, 4)]) == [
    "outside 0 [(10, 5), (9, 54/11)]",
    "inside 0 [(9, 54/11), (6, 51/11)]",
    "outside 0 [(6, 51/11), (3, 48/11)]",
    "inside 0 [(3, 48/11), (0, 45/11)]",
    "outside 0 [(0, 45/11), (-1, 4)]",
  ]
}

test "a blade runs along the border, around a corner, and then turns in" {
  expect divided([(-1, 0), (9, 0), (9, 2), (8, 2), (8, 1)]) == [
    "outside 0 [(-1, 0), (0, 0)]",
    "border 0 [(0, 0), (9, 0), (9, 2)]",
    "inside 2 [(9, 2), (8, 2), (8, 1)]",
  ]
}

test "a blade goes back the way that it came" {
  expect divided([(1, -1), (1, 1), (1, -2)]) == [
    "outside 0 [(1, -1), (1, 0)]",
    "inside 0 [(1, 0), (1, 1), (1, 0)]",
    "outside 1 [(1, 0), (1, -2)]",
  ]
}

test "touching the border at a point doesn't end a stretch" {
  expect divided([(-1, 1), (1, -1)]) == ["outside 0 [(-1, 1), (1, -1)]"]
  expect divided([(1, 1), (2, 0), (3, 1)]) == ["inside 0 [(1, 1), (2, 0), (3, 1)]"]
}

test "repeated points are kept" {
  expect divided([(1, 0), (1, 0), (1, 1), (2, 0), (2, 0), (2, -1), (2, -1)])
    == ["inside 0 [(1, 0), (1, 0), (1, 1), (2, 0), (2, 0)]", "outside 4 [(2, 0), (2, -1), (2, -1)]"]
}

test "a blade with no length is given back as it is" {
  expect divided([]).is_empty()
  expect divided([(4, 4)]) == ["outside 0 [(4, 4)]"]
  expect divided([(3, 4), (3, 4)]) == ["border 0 [(3, 4), (3, 4)]"]
}

test "a polyline that crosses itself millions of times, and never the border, is divided at once" {
  // It's like the track of a GPS receiver that was left on a table.
  var rng = random.new(1)
  track = List.filled_by(5_000, _ => {
    Point.from_floats(1.0 + rng.float(), 1.0 + rng.float()) else panic("it's finite")
  })

  expect knife.divide(Polygon(box(0, 0, 9, 9)), track)
    == [Stretch { place: :inside, points: track, first_segment: 0 }]
}
