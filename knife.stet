// Cuts a polygon along a drawn line, exactly.

pub module

import ./cutting/overlay { Overlay }
import ./cutting/polygon
import ./cutting/stretches { find_stretches, joins_into }
import ./exact/fraction
import ./exact/plane

pub type Fraction = fraction.Fraction
pub type Point = plane.Point
pub type Polygon = polygon.Polygon
pub type InvalidPolygon = polygon.InvalidPolygon
pub type Edge = polygon.Edge
pub type Origin = polygon.Origin
pub type Ring = polygon.Ring
pub type Place = polygon.Place
pub type Stretch = stretches.Stretch

// Divides a polyline into its stretches inside the polygon, outside it and on its border, in order.
pub fn divide(shape: Polygon, blade: [Point]) -> List<Stretch> {
  claim joins_into(result, blade)

  find_stretches(Overlay(shape, blade), shape, blade)
}
