import random { Rng }
import ../../exact/plane { Point }
import ../../exact/shapes { Segment }

fn track(a: Int, b: Int, c: Int, d: Int) -> Track {
  Track.of(Segment { start: Point(a, b), end: Point(c, d) })
}

test "a stroke's contacts are the sides that it crosses, touches or runs along" {
  sides = [track(0, 0, 4, 0), track(4, 0, 4, 4), track(4, 4, 0, 0)]
  strokes = [
    track(2, -1, 2, 3),
    track(4, 4, 9, 9),
    track(1, 0, 2, 0),
    track(5, 0, 6, 0),
    track(3, 1, 3, 1),
  ]
  expect find_contacts(sides, strokes) == [[0, 2], [1, 2], [0], [], []]
}

fn random_tracks(edit rng: Rng) -> List<Track> {
  reach = rng.between(1, 30)
  List.filled_by(rng.below(60), _ => {
    (x, y) = (rng.below(30), rng.below(30))
    track(x, y, x + rng.between(-reach, reach), y + rng.between(-reach, reach))
  })
}

test "the search finds what trying every pair does" (seed: u64) {
  var rng = random.new(seed)
  (sides, strokes) = (random_tracks(edit rng), random_tracks(edit rng))
  numbers = List.filled_by(sides.size, side => Size(side))
  expect find_contacts(sides, strokes)
    == strokes.map(stroke => numbers.filter(side => sides[side].meets(stroke)))
}
