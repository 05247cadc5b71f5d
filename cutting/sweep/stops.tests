test "points come out from left to right, once each" (pairs: List<(i8, i8)>) {
  var stops = Stops()
  for (x, y) in pairs + pairs { stops.add(Point(x, y)) }
  for (x, y) in Set.of(pairs).keys().sorted() {
    expect stops.first() == Point(x, y)
    stops.pass(Point(x, y))
  }

  expect stops.first() is none
}
