// Cuts a polygon along a drawn line, exactly.

pub module

import ./exact/fraction
import ./exact/plane

pub type Fraction = fraction.Fraction
pub type Point = plane.Point
