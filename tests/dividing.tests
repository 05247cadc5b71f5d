import knife { Place, Point, Polygon, Stretch }
import random
import ./helpers/shapes { box, frame, path }

// Divides a blade by a square frame.
fn divided(blade: [(Int, Int)]) -> List<Text> {
  knife.divide(frame(), path(blade))
    .map(each => "{each.place.name} {each.first_segment} {each.points}")
}

test "a blade passes through the polygon and its hole" {
  expect divided([(10, 5), (-1, 4)]) == [
    "outside 0 [(10, 5), (9, 54/11)]",
    "inside 0 [(9, 54/11), (6, 51/11)]",
    "outside 0 [(6, 51/11), (3, 48/11)]",
    "inside 0 [(3, 48/11), (0, 45/11)]",
    "outside 0 [(0, 45/11), (-1, 4)]",
  ]
}

test "a blade runs along the border, around a corner, and then turns in" {
  expect divided([(-1, 0), (9, 0), (9, 2), (8, 2), (8, 1)]) == [
    "outside 0 [(-1, 0), (0, 0)]",
    "border 0 [(0, 0), (9, 0), (9, 2)]",
    "inside 2 [(9, 2), (8, 2), (8, 1)]",
  ]
}

test "a blade goes back the way that it came" {
  expect divided([(1, -1), (1, 1), (1, -2)]) == [
    "outside 0 [(1, -1), (1, 0)]",
    "inside 0 [(1, 0), (1, 1), (1, 0)]",
    "outside 1 [(1, 0), (1, -2)]",
  ]
}

// The long one is tangled, so `divide` and `cut` find its stretches in different ways.
test "a polyline goes back and forth along a hole's edge" {
  (times, inside, outside, border) = each((2, 6, 4, 3), (100, 398, 200, 199))
  blade = List.filled(times, path([(-1, 3), (10, 3)])).join([])
  stretches = knife.divide(frame(), blade)
  expect [Place.inside, :outside, :border].map(place => stretches.count(one => one.place == place))
    == [inside, outside, border]
  expect stretches[4]
    == Stretch { place: :outside, points: path([(9, 3), (10, 3), (9, 3)]), first_segment: 0 }
  expect knife.cut(frame(), blade).stretches == stretches
}

test "touching the border at a point doesn't end a stretch" {
  expect divided([(-1, 1), (1, -1)]) == ["outside 0 [(-1, 1), (1, -1)]"]
  expect divided([(1, 1), (2, 0), (3, 1)]) == ["inside 0 [(1, 1), (2, 0), (3, 1)]"]
}

test "repeated points are kept" {
  expect divided([(1, 0), (1, 0), (1, 1), (2, 0), (2, 0), (2, -1), (2, -1)])
    == ["inside 0 [(1, 0), (1, 0), (1, 1), (2, 0), (2, 0)]", "outside 4 [(2, 0), (2, -1), (2, -1)]"]
}

test "a blade with no length is given back as it is" {
  expect divided([]).is_empty()
  expect divided([(4, 4)]) == ["outside 0 [(4, 4)]"]
  expect divided([(3, 4), (3, 4)]) == ["border 0 [(3, 4), (3, 4)]"]
}

test "a polyline that crosses itself millions of times, and never the border, is divided at once" {
  // It's like the readings of a GPS receiver that was left on a table.
  var rng = random.new(1)
  polyline = List.filled_by(5_000, _ => {
    Point.from_floats(1.0 + rng.float(), 1.0 + rng.float()) else panic("it's finite")
  })

  expect knife.divide(Polygon(box(0, 0, 9, 9)), polyline)
    == [Stretch { place: :inside, points: polyline, first_segment: 0 }]
}
