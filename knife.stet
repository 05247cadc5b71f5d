// Cuts a polygon along a drawn line, exactly.

pub module

import ./exact/fraction

pub type Fraction = fraction.Fraction
