// Floats that know how wrong they may be.

// A float, and how far it may be from the exact number.
pub type Estimate { value: F64, error: F64 }

// Rounding costs a gap at most 2.3e-16 of its ends' sizes. The rest of this covers the roundings
// that follow.
const relative_error = 1e-15

// This covers numbers and products that are too small for a float to hold all of their digits.
const least_error = 1e-150

// Estimates `end - start`, from the nearest float to each.
pub fn Estimate.gap(start: F64, end: F64) -> Estimate {
  Estimate { value: end - start, error: (start.abs() + end.abs()) * relative_error + least_error }
}

pub fn Estimate.mul(self, other: Estimate) -> Estimate {
  Estimate {
    value: @value * other.value,
    error: @value.abs() * other.error + other.value.abs() * @error + @error * other.error,
  }
}

// Returns 1 if it's surely the greater, -1 if it's surely the less, and otherwise none.
pub fn Estimate.compare(self, other: Estimate) -> Int? {
  lead = @value - other.value
  is_sure = lead.is_finite() and lead.abs() > @error + other.error
  if not is_sure { return none }
  if lead > 0.0 { 1 } else { -1 }
}
