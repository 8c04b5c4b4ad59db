// Points in the flower's picture. Its center is the origin, and y runs down the screen.
import math { tau }

pub data Point { x: F64, y: F64 }

// Directions are measured in turns, clockwise from the top.
pub fn Point.polar(turns: F64, radius: F64) -> Point {
  Point { x: radius * (turns * tau).sin(), y: -radius * (turns * tau).cos() }
}

pub fn Point.distance_to(self, other: Point) -> F64 { (@x - other.x).hypot(@y - other.y) }
