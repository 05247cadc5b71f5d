import ../../exact/plane { Point }
import ../../exact/shapes { Segment }

test "segments go by slope, and then by number" (heights: List<i8>) {
  tracks = heights.map(height => Track.of(Segment { start: Point(0, 0), end: Point(1, height) }))
  segments = List.filled_by(tracks.size, at => Size(at))
  expect sorted(segments.reversed(), tracks, :by_slope) == segments.sorted_by(at => heights[at])
}
