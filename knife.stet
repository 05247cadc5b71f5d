// Cuts a polygon along a drawn line, exactly.

pub module

import ./cutting/polygon
import ./exact/fraction
import ./exact/plane

pub type Fraction = fraction.Fraction
pub type Point = plane.Point
pub type Polygon = polygon.Polygon
pub type InvalidPolygon = polygon.InvalidPolygon
pub type Edge = polygon.Edge
pub type Origin = polygon.Origin
pub type Ring = polygon.Ring
pub type Place = polygon.Place
