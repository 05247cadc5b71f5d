// Rounds a copy of a polygon to a grid.

import ../exact/fraction { Fraction }
import ../exact/rounding { round_ring }
import ./polygon { InvalidPolygon, Polygon }

// Why a piece can't be given on a grid.
pub type GridRefusal = step_not_positive(Fraction) | invalid_polygon(InvalidPolygon)

pub GridRefusal is Shown {
  fn text(self) -> Text {
    match self {
      :step_not_positive(step) => "a grid's step has to be greater than zero, and {step} isn't"
      :invalid_polygon(problem) => "the piece isn't a valid polygon on this grid: {problem}"
    }
  }
}

pub fn round_polygon(shape: Polygon, step: Fraction) -> Polygon fails GridRefusal {
  if step.compare(Fraction(0)) <= 0 { fail :step_not_positive(step) }

  outline = round_ring(shape.outline, step)
  holes = shape.holes.map(hole => round_ring(hole, step))

  // Rounding can collapse a ring, make edges cross or turn the outline over, so the copy can't
  // inherit the original's validity or its direction.
  Polygon(outline, holes) catch problem { fail :invalid_polygon(problem) }
}
