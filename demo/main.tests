test "each half of a square has two dark edges and a red one, under a red blade" {
  square = Polygon(points([(0, 0), (9, 0), (9, 9), (0, 9)]))
  picture = draw(knife.cut(square, points([(0, 0), (9, 9)]))).text()
  expect picture.count("#234") == 4 and picture.count("#d33") == 3
}
