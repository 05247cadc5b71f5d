// Finds the strokes that reach a piece, so that a drag only cuts the pieces in its way, and each
// with just its own share of the drag. It tries floats first, so it's only tested, and `divide` has
// a proved search of its own (see ../halving.stet).

import ../../exact/hull { are_below }
import ../../quick/quick_hull { QuickHull }
import ../../quick/quick_point { QuickPoint }
import ../../quick/quick_rectangle { QuickRectangle }
import ../../quick/quick_track { QuickTrack }
import ../halving { sort_for_halving }
import ./board_edges { BoardEdge }
import ./vantage { Vantage }

// An addition's strokes, halved again and again by place. So their order makes no difference to a
// search.
pub type StrokeTree {
  pub readonly strokes: List<BoardEdge>,
  tracks: List<QuickTrack>,  // One for each stroke.
  order: List<Size>,         // The strokes' numbers, with each bundle's side by side.
  bundles: List<Bundle>,     // The halves of bundle n, if it has any, are 2n + 1 and 2n + 2.
}
  claim @tracks.size == @strokes.size and are_below(@order, @strokes.size)
  claim every bundle in @bundles { bundle.first < bundle.end <= @order.size }

// The strokes in one range of the tree's order.
data Bundle { first: Size, end: Size, hull: QuickHull }

// Bundles are halved until they have about this many strokes.
const leaf_size = 8

pub fn StrokeTree.new(take strokes: List<BoardEdge>) -> StrokeTree {
  claim result.strokes == old strokes

  tracks = strokes.map(track_of)
  var order = List.filled_by(tracks.size, number => Size(number)), bundles = List<Bundle>()
  if order.size > 0 { bundles.push(Bundle.of(order, 0, order.size, tracks)) }

  for at in 0..order.size {
    invariant are_below(order, tracks.size)

    if at >= bundles.size or bundles[at].end - bundles[at].first <= leaf_size { break }

    (first, end) = (bundles[at].first, bundles[at].end)
    middle = first + (end - first) / 2
    (lefts, rights) = (bundles[at].hull.lefts.exact(), bundles[at].hull.rights.exact())
    order.replace_range(first, end, sort_for_halving(order[first..end], tracks, lefts, rights))
    bundles.push(Bundle.of(order, first, middle, tracks))
    bundles.push(Bundle.of(order, middle, end, tracks))
  }

  StrokeTree { strokes, tracks, order, bundles }
}

fn track_of(edge: BoardEdge) -> QuickTrack { QuickTrack.between(edge.start, edge.end) }

fn Bundle.of(order: [Size], first: Size, end: Size, tracks: [QuickTrack]) -> Bundle {
  proved require first < end <= order.size and are_below(order, tracks.size)

  Bundle { first, end, hull: QuickHull.of(order[first..end], tracks) }
}

// Returns the strokes that are in a piece or touch it, in the order in which they were given.
pub fn StrokeTree.strokes_in(
  self,
  bounds: QuickRectangle,
  outline: [BoardEdge],
  holes: [List<BoardEdge>],
) -> List<BoardEdge> {
  claim every stroke in result { @strokes.has(stroke) }

  top = @narrow(0, bounds) else return []
  var border = outline.map(track_of)
  for hole in holes { border.append(hole.map(track_of)) }

  vantage = Vantage(@point_in(top), @bundles[top].hull, border)
  var numbers = List<Size>(), pending: List<Branch> = [Branch { bundle: top, vantage }]
  while pending.pop() is some(branch) {
    invariant every each in pending { each.bundle < @bundles.size and each.vantage.is_of(border) }
    decreases work_left(pending, @bundles.size)

    if branch.vantage.is_clear() or @is_leaf(branch.bundle) {
      numbers.append(@members_in(branch, bounds, border))
    } else {
      if @enter(2 * branch.bundle + 1, branch.vantage, bounds, border) is some(first) {
        pending.push(first)
      }

      if @enter(2 * branch.bundle + 2, branch.vantage, bounds, border) is some(second) {
        pending.push(second)
      }
    }
  }

  numbers.sorted().map(number => copy @strokes[number])
}

// A bundle that's still to be searched, and the piece as it's seen from that bundle's hull.
data Branch { bundle: Size, vantage: Vantage }

fn StrokeTree.enter(
  self,
  half: Size,
  from: Vantage,
  bounds: QuickRectangle,
  border: [QuickTrack],
) -> Branch? {
  proved require from.is_of(border)
  claim if result is some(branch) {
    @is_no_larger(branch.bundle, half) and branch.vantage.is_of(border)
  }

  bundle = try @narrow(half, bounds)
  Branch { bundle, vantage: from.moved(@point_in(bundle), @bundles[bundle].hull, border) }
}

// Returns the numbers of the bundle's strokes that reach the piece.
fn StrokeTree.members_in(
  self,
  branch: Branch,
  bounds: QuickRectangle,
  border: [QuickTrack],
) -> List<Size> {
  proved require branch.bundle < @bundles.size and branch.vantage.is_of(border)
  claim are_below(result, @strokes.size)

  (bundle, vantage) = (@bundles[branch.bundle], branch.vantage)
  members = @order[bundle.first..bundle.end]
  if vantage.is_clear() {
    return if vantage.is_inside { copy members } else { [] }
  }

  members.filter(
    number => bounds.meets(@tracks[number]) and vantage.is_reached_by(@tracks[number], border)
  )
}

// Goes down from a bundle for as long as just one half meets the bounds. Returns none if nothing
// does. This is all that most pieces need, and it doesn't look at their edges.
fn StrokeTree.narrow(self, from: Size, bounds: QuickRectangle) -> Size? {
  claim if result is some(at) { @is_no_larger(at, from) }

  if from >= @bundles.size or not @bundles[from].hull.overlaps(bounds) { return none }

  var at: Size = from
  while not @is_leaf(at) {
    decreases @bundles.size - at

    (first, second) = (2 * at + 1, 2 * at + 2)
    match (@bundles[first].hull.overlaps(bounds), @bundles[second].hull.overlaps(bounds)) {
      (true, true) => break
      (true, false) => at = first
      (false, true) => at = second
      (false, false) => return none
    }
  }

  at
}

fn StrokeTree.is_leaf(self, at: Size) -> Bool { 2 * at + 2 >= @bundles.size }

// Returns a point in the bundle's hull.
fn StrokeTree.point_in(self, at: Size) -> read QuickPoint {
  proved require at < @bundles.size

  @tracks[@order[@bundles[at].first]].left
}

spec fn StrokeTree.is_no_larger(self, at: Int, other: Int) -> Bool {
  at < @bundles.size and family_size(at, @bundles.size) <= family_size(other, @bundles.size)
}

spec fn work_left(pending: [Branch], bundle_count: Int) -> Int {
  pending.sum(branch => family_size(branch.bundle, bundle_count))
}

// Counts a bundle, its halves, their halves and so on.
spec fn family_size(at: Int, bundle_count: Int) -> Int {
  claim result >= 1
  decreases max(bundle_count - at, 0)

  if at < 0 or 2 * at + 2 >= bundle_count { return 1 }
  1 + family_size(2 * at + 1, bundle_count) + family_size(2 * at + 2, bundle_count)
}
