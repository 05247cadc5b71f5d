// Where some tracks lie, so that a search can rule them all out at once. Its twin is in quick/.

import ./plane { Rectangle }
import ./track { Track }

// The bounds of some tracks' left ends, of their right ends, and of both.
pub data Hull { lefts: Rectangle, rights: Rectangle, both: Rectangle }

pub fn Hull.of(numbers: [Size], tracks: [Track]) -> Hull {
  proved require numbers.size > 0 and are_below(numbers, tracks.size)
  claim every number in numbers { result.holds(tracks[number]) }

  first = tracks[numbers[0]]
  var lefts = Rectangle.at(first.left), rights = Rectangle.at(first.right)
  for number in numbers {
    lefts.include(tracks[number].left)
    rights.include(tracks[number].right)
  }

  Hull { both: lefts.join(rights), lefts, rights }
}

// A long, slanted track may pass between the ends of others like it, so each end is tested alone.
pub fn Hull.may_meet(self, track: Track) -> Bool {
  claim every other: Track {
    if not result and @holds(other) { track.misses(other) }
  } by {
    if @holds(other) {
      @both.keeps_aside(track.left, track.right, other.left, other.right)
    }

    track.misses_if_aside(other)
    other.misses_if_aside(track)
  }

  if @both.excludes(track.left, track.right) { return false }

  side = @lefts.side(track.line)
  side == 0 or @rights.side(track.line) != side
}

pub spec fn Hull.holds(self, track: Track) -> Bool {
  @lefts.has(track.left)
    and @rights.has(track.right)
    and @both.has(track.left)
    and @both.has(track.right)
}

pub spec fn are_below(numbers: [Size], limit: Int) -> Bool {
  every number in numbers { number < limit }
}
