// Finds the strokes that come near a piece, so that a drag only cuts the pieces in its way.

import ./board_edges { BoardEdge }
import ./bounds { Bounds, Span }

// An addition's strokes, halved again and again by place. So their order makes no difference to a
// search.
pub type StrokeTree {
  pub readonly strokes: List<BoardEdge>,
  spans: List<Span>,      // One for each stroke.
  order: List<Size>,      // The strokes' numbers, with each bundle's side by side.
  bundles: List<Bundle>,  // The halves of bundle n, if it has any, are 2n + 1 and 2n + 2.
}
  claim @spans.size == @strokes.size and are_below(@order, @strokes.size)
  claim every bundle in @bundles { bundle.first < bundle.end <= @order.size }

// The strokes in one range of the tree's order.
data Bundle { first: Size, end: Size, bounds: Bounds }

// Bundles are halved until they have about this many strokes.
const leaf_size = 8

pub fn StrokeTree.new(take strokes: List<BoardEdge>) -> StrokeTree {
  claim result.strokes == old strokes

  spans = strokes.map(Span.of)
  var order = List.filled_by(spans.size, number => Size(number)), bundles = List<Bundle>()
  if order.size > 0 { bundles.push(Bundle.of(order, 0, order.size, spans)) }

  for at in 0..order.size {
    invariant are_below(order, spans.size)
    invariant every bundle in bundles { bundle.first < bundle.end <= order.size }

    if at >= bundles.size or bundles[at].end - bundles[at].first <= leaf_size { break }

    (first, end) = (bundles[at].first, bundles[at].end)
    middle = first + (end - first) / 2
    bundles[at].sort(edit order[first..end], spans)
    bundles.push(Bundle.of(order, first, middle, spans))
    bundles.push(Bundle.of(order, middle, end, spans))
  }

  StrokeTree { strokes, spans, order, bundles }
}

fn Bundle.of(order: [Size], first: Size, end: Size, spans: [Span]) -> Bundle {
  proved require first < end <= order.size and are_below(order, spans.size)

  var bounds = Bounds.at(spans[order[first]].left)
  for number in order[first..end] {
    bounds.include(spans[number].left)
    bounds.include(spans[number].right)
  }

  Bundle { first, end, bounds }
}

// Sorts its strokes' numbers along its longer side.
fn Bundle.sort(self, edit numbers: [Size], spans: [Span]) {
  proved require are_below(numbers, spans.size)
  claim are_below(numbers, spans.size)

  if @bounds.height().compare(@bounds.width()) > 0 {
    numbers.sort_with((a, b) => spans[a].left.y.is_below(spans[b].left.y))
  } else {
    numbers.sort_with((a, b) => spans[a].left.x.is_below(spans[b].left.x))
  }
}

// Returns the strokes that meet the bounds, in the order in which they were given.
pub fn StrokeTree.strokes_in(self, bounds: Bounds) -> List<BoardEdge> {
  claim every stroke in result { @strokes.has(stroke) }

  var numbers = List<Size>(), pending: List<Size> = [0]
  while pending.pop() is some(at) {
    invariant are_below(numbers, @strokes.size)
    decreases pending.sum(each => family_size(each, @bundles.size))

    bundle = @bundles.get(at) else continue
    if not bounds.meets(bundle.bounds) { continue }
    if 2 * at + 2 < @bundles.size {
      pending.extend([2 * at + 1, 2 * at + 2])
    } else {
      numbers.append(
        @order[bundle.first..bundle.end].filter(each => bounds.meets_span(@spans[each]))
      )
    }
  }

  numbers.sorted().map(number => copy @strokes[number])
}

spec fn are_below(numbers: [Size], limit: Int) -> Bool {
  every number in numbers { number < limit }
}

// Counts a bundle, its halves, their halves and so on.
spec fn family_size(at: Int, bundle_count: Int) -> Int {
  claim result >= 1
  decreases max(bundle_count - at, 0)

  if at < 0 or 2 * at + 2 >= bundle_count { return 1 }
  1 + family_size(2 * at + 1, bundle_count) + family_size(2 * at + 2, bundle_count)
}
