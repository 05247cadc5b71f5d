// Why what's true of one cut of a piece stays true when its edges name the caller's input.

part of board_pieces

// The piece, as the polygon `area`, and the strokes that cut it all lie on the caller's input.
spec fn BoardPiece.is_cut_from(
  self,
  area: Polygon,
  strokes: [BoardEdge],
  original: Polygon,
  blades: [List<Point>],
) -> Bool {
  opaque

  @has_corners_of(area)
    and @has_true_origins(original, blades)
    and every stroke in strokes { stroke.follows_origin(blades) }
}

spec fn is_slit_of(slit: Edge, strokes: [BoardEdge]) -> Bool {
  slit.start != slit.end
    and slit.origin is :blade(at)
    and at < strokes.size
    and strokes[at].segment().has_in_order(slit.start, slit.end)
}

proof fn names_its_stroke(slit: Edge, overlay: Overlay, area: Polygon, strokes: [BoardEdge]) {
  require overlay.is_of(area, segments_of(strokes)), follows_a_stroke(slit, overlay)
  claim is_slit_of(slit, strokes)
}

proof fn inherits_origin(
  part: BoardEdge,
  whole: BoardEdge,
  original: Polygon,
  blades: [List<Point>],
) {
  require part.origin == whole.origin,
    whole.segment().has(part.start),
    whole.segment().has(part.end)
  require whole.lies_on_origin(original, blades) or whole.follows_origin(blades)
  claim part.lies_on_origin(original, blades)
  claim if whole.follows_origin(blades) and whole.segment().has_in_order(part.start, part.end) {
    part.follows_origin(blades)
  }

  if whole.origin.source(original, blades) is some(source) {
    source.includes(whole.segment(), part.start)
    source.includes(whole.segment(), part.end)  // Both ends are on the source, for the same reason.
  }
}

proof fn join_on_origin(
  first: BoardEdge,
  second: BoardEdge,
  original: Polygon,
  blades: [List<Point>],
) {
  require first.lies_on_origin(original, blades), second.lies_on_origin(original, blades)
  require first.origin == second.origin
  claim shapes.can_be_joined(first.start, first.end, second.end)
  claim BoardEdge { ..first, end: second.end }.lies_on_origin(original, blades)

  if first.origin.source(original, blades) is some(source) {
    source.joins(first.start, first.end, second.end)
  }
}

// The two rings enclose the same points.
spec fn enclose_the_same(renamed: [BoardEdge], ring: [Edge]) -> Bool {
  opaque

  every point: Point {
    encloses(sides_of(corners(renamed)), point) == encloses(sides_of(corners(ring)), point)
  }
}

proof fn enclose_alike(
  renamed_outline: [BoardEdge],
  renamed_holes: [List<BoardEdge>],
  outline: [Edge],
  holes: [List<Edge>],
  point: Point,
) {
  spec renamed_rings = renamed_holes.map(hole => corners(hole))
  spec rings = holes.map(hole => corners(hole))

  require enclose_the_same(renamed_outline, outline), renamed_holes.size == holes.size
  require every at, hole in holes { enclose_the_same(renamed_holes[at], hole) }

  claim encloses(border_of(corners(renamed_outline), renamed_rings), point)
    == encloses(border_of(corners(outline), rings), point)

  if holes.is_empty() { return }
  last = holes.size - 1
  enclose_alike(renamed_outline, renamed_holes[..last], outline, holes[..last], point)
  prove encloses(sides_of(renamed_rings[last]), point) == encloses(sides_of(rings[last]), point)
}

internal proof fn BoardPiece.starts_true(self, shape: Polygon) {
  require @is_whole(shape), @has_corners_of(shape)
  claim @has_true_origins(shape, [])
  claim every point: Point { @covers(point) == shape.covers(point) }
}

internal proof fn BoardPiece.stays_true(
  self,
  shape: Polygon,
  before: [List<Point>],
  after: [List<Point>],
) {
  require @has_true_origins(shape, before), before.is_prefix_of(after)
  claim @has_true_origins(shape, after)

  prove every edge: BoardEdge {
    (if edge.lies_on_origin(shape, before) { edge.lies_on_origin(shape, after) })
      and (if edge.follows_origin(before) { edge.follows_origin(after) })
  }
}
