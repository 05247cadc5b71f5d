// Rounds a copy of a polygon to a grid.

import ../exact/fraction { Fraction }
import ../exact/rounding { is_positive, is_rounded_ring, round_ring }
import ./polygon { InvalidPolygon, Polygon }

// Why a piece can't be given on a grid.
pub type GridRefusal = step_not_positive(Fraction) | invalid_polygon(InvalidPolygon)

pub GridRefusal is Shown {
  fn text(self) -> Text {
    match self {
      :step_not_positive(step) => "a grid's step has to be greater than zero, and {step} isn't"
      :invalid_polygon(problem) => "the piece isn't a valid polygon on this grid: {problem}"
    }
  }
}

pub fn round_polygon(shape: Polygon, step: Fraction) -> Polygon fails GridRefusal {
  claim (fails :step_not_positive(_)) == not is_positive(step)
  claim if succeeds { is_rounded_copy(result, shape, step) }

  if step.compare(Fraction(0)) <= 0 { fail :step_not_positive(step) }

  outline = round_ring(shape.outline, step)
  holes = shape.holes.map(hole => round_ring(hole, step))

  // Rounding can collapse a ring, make edges cross or turn the outline over, so the copy can't
  // inherit the original's validity or its direction.
  Polygon(outline, holes) catch problem { fail :invalid_polygon(problem) }
}

// It has the polygon's rings and points, in order, each moved to its nearest grid point.
pub spec fn is_rounded_copy(rounded: Polygon, shape: Polygon, step: Fraction) -> Bool {
  is_rounded_ring(rounded.outline, shape.outline, step)
    and rounded.holes.size == shape.holes.size
    and every at, hole in shape.holes { is_rounded_ring(rounded.holes[at], hole, step) }
}
