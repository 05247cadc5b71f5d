// Finds the sides of a polygon that each stroke touches. Unlike a sweep, it never looks at where
// the strokes meet each other. It can't use the board's search, which isn't proved to miss nothing
// (see ../halving.stet).

import ../../exact/hull { Hull, are_below }
import ../../exact/track { Track }
import ../halving { sort_for_halving }

// Any of these sides may touch any of these strokes.
data Suspects { sides: List<Size>, strokes: List<Size> }

// With no more than this many on one side, it's quickest to try every pair.
const few = 4

// Returns the numbers of each stroke's sides, in order.
pub fn find_contacts(sides: [Track], strokes: [Track]) -> List<List<Size>> {
  claim result.size == strokes.size
    and every at, near in result { lists_contacts(near, sides, strokes[at]) }

  var found = List.filled(strokes.size, List<Size>())
  var pending: List<Suspects> = [
    Suspects {
      sides: List.filled_by(sides.size, side => Size(side)),
      strokes: List.filled_by(strokes.size, stroke => Size(stroke)),
    },
  ]

  while pending.pop() is some(suspects) {
    invariant every each in pending { each.are_in(sides, strokes) }
    invariant every stroke, track in strokes {
      every side, other in sides {
        other.misses(track)
          or found[stroke].has(side)
          or pending.any(each => each.have(side, stroke))
      }
    }

    decreases pending.sum(each => each.weight())

    if min(suspects.sides.size, suspects.strokes.size) <= few {
      try_all(edit found, suspects, sides, strokes)
    } else {
      (first, second) = suspects.split(sides, strokes)
      pending.push(first)
      pending.push(second)
    }
  }

  found.map(near => in_order(near))
}

fn in_order(numbers: [Size]) -> List<Size> {
  claim ascend(result) and every number: Size { result.has(number) == numbers.has(number) }

  var ordered = numbers.sorted()
  ordered.dedup()
  ordered
}

fn try_all(edit found: [List<Size>], suspects: Suspects, sides: [Track], strokes: [Track]) {
  proved require found.size == strokes.size and suspects.are_in(sides, strokes)
  proved require every near in found { are_below(near, sides.size) }
  claim every near in found { are_below(near, sides.size) }
  claim every stroke, track in strokes {
    every side, other in sides {
      if (old found)[stroke].has(side)
          or (suspects.have(side, stroke) and not other.misses(track)) {
        found[stroke].has(side)
      }
    }
  }

  for at, stroke in suspects.strokes {
    invariant every near in found { are_below(near, sides.size) }
    invariant every number, track in strokes {
      every side, other in sides {
        if (old found)[number].has(side)
            or (suspects.strokes[..at].has(number)
              and suspects.sides.has(side)
              and not other.misses(track)) {
          found[number].has(side)
        }
      }
    }

    found[stroke].append(suspects.sides.filter(side => sides[side].meets(strokes[stroke])))
  }
}

// Halves the longer list, and pairs each half with what's near it in the other.
fn Suspects.split(self, sides: [Track], strokes: [Track]) -> (Suspects, Suspects) {
  proved require @are_in(sides, strokes) and min(@sides.size, @strokes.size) >= 2
  claim result.0.are_in(sides, strokes) and result.1.are_in(sides, strokes)
  claim result.0.weight() + result.1.weight() < @weight()
  claim every stroke, track in strokes {
    every side, other in sides {
      if @have(side, stroke) and not other.misses(track) {
        result.0.have(side, stroke) or result.1.have(side, stroke)
      }
    }
  }

  if @sides.size >= @strokes.size {
    (low, high) = halves(@sides, sides)
    (
      Suspects { strokes: keep_near(@strokes, strokes, low, sides), sides: low },
      Suspects { strokes: keep_near(@strokes, strokes, high, sides), sides: high },
    )
  } else {
    (low, high) = halves(@strokes, strokes)
    (
      Suspects { sides: keep_near(@sides, sides, low, strokes), strokes: low },
      Suspects { sides: keep_near(@sides, sides, high, strokes), strokes: high },
    )
  }
}

fn keep_near(
  numbers: [Size],
  tracks: [Track],
  others: [Size],
  other_tracks: [Track],
) -> List<Size> {
  proved require are_below(numbers, tracks.size) and are_below(others, other_tracks.size)
  claim are_below(result, tracks.size) and result.size <= numbers.size
  claim every number in numbers {
    every other in others {
      result.has(number) or tracks[number].misses(other_tracks[other])
    }
  }

  if others.is_empty() { return [] }
  around = Hull.of(others, other_tracks)
  numbers.filter(number => around.may_meet(tracks[number]))
}

fn halves(numbers: [Size], tracks: [Track]) -> (List<Size>, List<Size>) {
  proved require numbers.size >= 2 and are_below(numbers, tracks.size)
  claim are_below(result.0, tracks.size) and are_below(result.1, tracks.size)
  claim result.0.size == numbers.size / 2 and result.0.size + result.1.size == numbers.size
  claim every number in numbers { result.0.has(number) or result.1.has(number) }

  Hull { lefts, rights, .. } = Hull.of(numbers, tracks)
  var low = sort_for_halving(numbers, tracks, lefts, rights)
  high = low.split_off(numbers.size / 2)
  (low, high)
}

// The numbers are in order, and include every side that doesn't miss the stroke.
pub spec fn lists_contacts(near: [Size], sides: [Track], stroke: Track) -> Bool {
  ascend(near)
    and are_below(near, sides.size)
    and every at, side in sides { near.has(at) or side.misses(stroke) }
}

pub spec fn ascend(numbers: [Size]) -> Bool {
  every later in 0..numbers.size {
    every earlier in 0..later { numbers[earlier] < numbers[later] }
  }
}

spec fn Suspects.are_in(self, sides: [Track], strokes: [Track]) -> Bool {
  are_below(@sides, sides.size) and are_below(@strokes, strokes.size)
}

spec fn Suspects.have(self, side: Int, stroke: Int) -> Bool {
  @sides.has(side) and @strokes.has(stroke)
}

// This is at least the number of lists of suspects that it can lead to, counting itself.
spec fn Suspects.weight(self) -> Int {
  opaque

  claim result >= 1

  max(2 * @sides.size * @strokes.size - 1, 1)
}
