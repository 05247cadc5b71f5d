// Lays a polyline over a polygon a batch of segments at a time. An overlay finds every place where
// its segments meet each other, which stretches don't need. So a batch is kept short where the
// polyline is tangled, and otherwise long, since each one sweeps the whole polygon again.

import ../exact/plane { Point }
import ../exact/shapes { list_strokes, strokes_of }
import ./overlay { Overlay }
import ./polygon { Polygon }

// An edge costs the sweep two steps, and a crossing three. So this allows two crossings an edge.
const steps_per_edge = 8

// Overlays as many as `wanted` of the blade's segments from `first` on, or fewer if they're
// tangled. It always goes far enough for the blade to move, if it ever does.
pub fn lay_batch(shape: Polygon, blade: [Point], first: Size, wanted: Size) -> Overlay {
  proved require first < blade.size
  claim is_batch(result, shape, blade, first)

  rest = blade[first..]
  least = rest.find_where(point => point != rest[0]) else (rest.size - 1)
  var count = min(wanted, rest.size - 1)
  while count > least {
    decreases count

    strokes = list_strokes(rest[..count + 1])
    if Overlay.within(shape, strokes, steps_per_edge) is some(overlay) { return overlay }
    count /= 2
  }

  Overlay(shape, list_strokes(rest[..least + 1]))
}

// Returns how many segments to try after this batch: twice as many, if it had few crossings.
pub fn wanted_after(batch: Overlay) -> Size {
  is_plain = 2 * batch.arrangement.links.size <= 3 * batch.edges.size
  if is_plain { 2 * batch.stroke_count() } else { batch.stroke_count() }
}

// The overlay has the blade's segments from `first` on. It has all of them, or one with some
// length.
pub spec fn is_batch(overlay: Overlay, shape: Polygon, blade: [Point], first: Int) -> Bool {
  last = first + overlay.edges.size - overlay.side_count
  0 <= first <= last < blade.size
    and overlay.is_of(shape, strokes_of(blade[first..last + 1]))
    and (last == blade.size - 1 or any at in first..last { blade[at] != blade[at + 1] })
}
