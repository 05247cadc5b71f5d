// How both of the package's searches split a group of tracks in two, again and again, until whole
// groups can be ruled out by their hulls.
//
// dividing/contacts.stet finds the sides that each stroke touches. A stretch is only in its place
// if none is missed, so that search is proved, and has to keep to the geometry in exact/.
//
// board/nearby.stet finds the strokes that reach a piece. It's asked about every piece at every
// drag, so it keeps its halves in a tree, and uses the twins in quick/. A board's claims hold
// whichever strokes it finds, so it can do without a proof.

import ../exact/fraction { Fraction }
import ../exact/hull { are_below }
import ../exact/plane { Rectangle }
import ../exact/track { Track }
import ../quick/quick_point { QuickFraction }
import ../quick/quick_track { QuickTrack }

internal trait Halvable {
  type Number: Copy + Owned
  coordinates(self) -> [read Self.Number; 4] uses nothing
  is_less(a: Self.Number, b: Self.Number) -> Bool uses nothing
}

Track is Halvable {
  fn coordinates(self) -> [read Fraction; 4] { [@left.x, @left.y, @right.x, @right.y] }
  fn is_less(a: Fraction, b: Fraction) -> Bool { a.compare(b) < 0 }
}

QuickTrack is Halvable {
  fn coordinates(self) -> [read QuickFraction; 4] { [@left.x, @left.y, @right.x, @right.y] }
  fn is_less(a: QuickFraction, b: QuickFraction) -> Bool { a.is_below(b) }
}

// Sorts some tracks' numbers by the coordinate in which those tracks differ most, so that long ones
// only stay in one half if both of their ends are close. The rectangles are those of their hull.
internal fn sort_for_halving<T: Halvable>(
  numbers: [Size],
  tracks: [T],
  lefts: Rectangle,
  rights: Rectangle,
) -> List<Size> {
  proved require are_below(numbers, tracks.size)
  claim result.size == numbers.size and are_below(result, tracks.size)
  claim every number in numbers { result.has(number) }

  widest = widest_coordinate(lefts, rights)
  var keyed = numbers.map(number => (copy tracks[number].coordinates()[widest], number))
  keyed.sort_with((a, b) => T.is_less(a.0, b.0))
  keyed.map(((_, number)) => number)
}

// Returns its position among a track's coordinates.
fn widest_coordinate(lefts: Rectangle, rights: Rectangle) -> Size {
  claim result < 4

  ranges = [
    lefts.high.x.sub(lefts.low.x),
    lefts.high.y.sub(lefts.low.y),
    rights.high.x.sub(rights.low.x),
    rights.high.y.sub(rights.low.y),
  ]

  var widest: Size = 0
  for at in 1..4 {
    if ranges[at].compare(ranges[widest]) > 0 { widest = at }
  }

  widest
}
