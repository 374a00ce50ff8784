// Points and regular polygons. Lengths are in millimeters and y points up. Angles are in radians,
// counterclockwise from the x axis.
import math { pi, tau }
import vectors { Vec2, vec2 }

pub type Point = Vec2<F64>

// Beyond 64 sides, no picture could tell the rotor from a circle.
pub type Sides = Int where 3 <= it <= 64

// Returns the unit vector at this angle.
pub fn direction(angle: F64) -> Point { vec2(angle.cos(), angle.sin()) }

// A regular polygon that's centered on the origin, and stands on one of its sides.
pub data Polygon { sides: Sides, side_length: F64 }

// The distance from the center to the middle of a side.
pub fn Polygon.inradius(self) -> F64 { @side_length / (2.0 * (pi / F64(@sides)).tan()) }

// The distance from the center to a corner.
pub fn Polygon.circumradius(self) -> F64 { @side_length / (2.0 * (pi / F64(@sides)).sin()) }

// The angle at which a side faces outward. They're counted counterclockwise from the bottom one.
pub fn Polygon.side_angle(self, side: Int) -> F64 { tau * F64(side) / F64(@sides) - pi / 2.0 }

pub fn Polygon.side_angles(self) -> List<F64> { List.filled_by(@sides, side => @side_angle(side)) }

// The corners in counterclockwise order, starting at the right end of the bottom side.
pub fn Polygon.corners(self) -> List<Point> {
  @side_angles().map(angle => direction(angle + pi / F64(@sides)).scale(@circumradius()))
}

// Returns the polygon with each side moved outward by this distance.
pub fn Polygon.grown(self, distance: F64) -> Polygon {
  Polygon { ..self, side_length: @side_length * (1.0 + distance / @inradius()) }
}

test "a square's measurements" {
  square = Polygon { sides: 4, side_length: 20.0 }
  expect square.inradius().is_near(10.0, 1e-12)
  expect square.circumradius().is_near(200.0.sqrt(), 1e-12)
  expect (direction(square.side_angles()[0]) - vec2(0.0, -1.0)).length() < 1e-12
  expect (square.grown(2.0).corners()[0] - vec2(12.0, -12.0)).length() < 1e-12
}
