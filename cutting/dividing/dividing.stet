// Divides a blade into stretches, and chooses how to find its legs.
//
// An overlay finds every place where the strokes meet each other, which stretches don't need. But
// unless there are many of those, it's the surer way, since no form of border slows it down. So
// only a tangled blade has its strokes placed one by one.

import ../../exact/plane { Point }
import ../../exact/shapes { Segment, list_strokes, strokes_of }
import ../overlay { Draft, Overlay }
import ../polygon { Polygon }
import ../routes { find_legs }
import ../sweep/arrangement { Link }
import ./legs { Leg, is_course }
import ./placing { place_strokes }
import ./stretches { Stretch, are_in_place, join_legs, joins_into }

// A blade that meets itself more often than this is tangled. The spare ones are for a short blade,
// which is quicker to finish than to start again.
const meetings_per_stroke = 2
const spare_meetings = 128

// Reads the stretches from an overlay that a cut has made already.
pub fn read_stretches(overlay: Overlay, shape: Polygon, blade: [Point]) -> List<Stretch> {
  proved require overlay.is_of(shape, strokes_of(blade))
  claim joins_into(result, blade) and are_in_place(result, shape, blade)

  stretches_by(shape, blade, () => find_legs(overlay))
}

pub fn find_stretches(shape: Polygon, blade: [Point]) -> List<Stretch> {
  claim joins_into(result, blade) and are_in_place(result, shape, blade)

  stretches_by(shape, blade, () => find_course(shape, blade))
}

// The way to the legs is passed in, so that a caller who only cuts needn't prove the other way.
inline fn stretches_by(
  shape: Polygon,
  blade: [Point],
  course: fn() -> List<List<Leg>>,
) -> List<Stretch> {
  if blade.is_empty() { [] } else { join_legs(course(), shape, blade) }
}

fn find_course(shape: Polygon, blade: [Point]) -> List<List<Leg>> {
  proved require blade.size > 0
  claim is_course(result, strokes_of(blade), shape.border())

  match overlay_unless_tangled(shape, blade) {
    some(overlay) => find_legs(overlay)
    none => place_strokes(shape, blade)
  }
}

fn overlay_unless_tangled(shape: Polygon, blade: [Point]) -> Overlay? {
  claim if result is some(overlay) { overlay.is_of(shape, strokes_of(blade)) }

  var draft = Draft(shape, list_strokes(blade))
  var allowance = i128(meetings_per_stroke * blade.size + spare_meetings)
  while allowance >= 0 {
    decreases draft.sweep.remaining()

    first_new = draft.sweep.arrangement.links.size
    if not draft.advance() { return draft.finish() }
    allowance -= count_meetings(draft.sweep.arrangement.links[first_new..], draft.side_count)
  }

  none
}

// Of the strokes that leave a vertex by these links, each but the first has met another there.
fn count_meetings(leaving: [Link], side_count: Size) -> i128 {
  strokes = leaving.sum(link => i128(link.segments.count(segment => segment >= side_count)))
  max(strokes - 1, 0)
}
