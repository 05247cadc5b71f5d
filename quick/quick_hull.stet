// The twin of exact/hull.stet. It's tighter, since it also has a floor and a roof, which make it
// the convex area that holds every track from one rectangle to the other.

import ../exact/hull { are_below }
import ./quick_rectangle { QuickRectangle }
import ./quick_track { QuickTrack }

pub type QuickHull {
  pub readonly lefts: QuickRectangle,
  pub readonly rights: QuickRectangle,
  both: QuickRectangle,
  floor: QuickTrack,
  roof: QuickTrack,
}

pub fn QuickHull.of(numbers: [Size], tracks: [QuickTrack]) -> QuickHull {
  proved require numbers.size > 0 and are_below(numbers, tracks.size)

  first = tracks[numbers[0]]
  var lefts = QuickRectangle.at(first.left), rights = QuickRectangle.at(first.right)
  for number in numbers {
    lefts.include(tracks[number].left)
    rights.include(tracks[number].right)
  }

  (floor_falls, roof_falls) =
    (rights.low.y.is_below(lefts.low.y), rights.high.y.is_below(lefts.high.y))
  floor = QuickTrack {
    left: lefts.lowest_corner(floor_falls),
    right: rights.lowest_corner(floor_falls),
  }

  roof = QuickTrack {
    left: lefts.highest_corner(roof_falls),
    right: rights.highest_corner(roof_falls),
  }

  QuickHull { both: lefts.join(rights), lefts, rights, floor, roof }
}

pub fn QuickHull.may_meet(self, track: QuickTrack) -> Bool {
  if @both.excludes(track) { return false }

  side = @lefts.side(track)
  (side == 0 or @rights.side(track) != side)
    and @floor.side_of(track) >= 0
    and @roof.side_of(track) <= 0
}

pub fn QuickHull.overlaps(self, bounds: QuickRectangle) -> Bool {
  @both.overlaps(bounds) and bounds.side(@floor) >= 0 and bounds.side(@roof) <= 0
}
