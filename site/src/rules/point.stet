// Points in the flower's picture. Its center is the origin, and y runs down the screen.
import math { tau }

pub data Point { x: F64, y: F64 }

// Directions are measured in turns, clockwise from the top.
pub fn Point.polar(turns: F64, radius: F64) -> Point {
  Point { x: radius * (turns * tau).sin(), y: -radius * (turns * tau).cos() }
}

pub fn Point.distance_to(self, other: Point) -> F64 { (@x - other.x).hypot(@y - other.y) }

// The point that's this share of the way to `other`.
pub fn Point.toward(self, other: Point, share: F64) -> Point {
  Point { x: @x + (other.x - @x) * share, y: @y + (other.y - @y) * share }
}

// The line stops at both of its ends.
pub fn Point.distance_to_line(self, from: Point, to: Point) -> F64 {
  if from == to { return @distance_to(from) }
  (dx, dy) = (to.x - from.x, to.y - from.y)
  share = ((@x - from.x) * dx + (@y - from.y) * dy) / (dx * dx + dy * dy)
  @distance_to(from.toward(to, share.clamp(0.0, 1.0)))
}

// Evenly spaced points that end at `other`, and are at most `step` apart.
pub fn Point.path_to(self, other: Point, step: F64) -> List<Point> {
  count = (@distance_to(other) / step).ceil().to_int_clamped()
  List.filled_by(count, i => @toward(other, F64(i + 1) / F64(count)))
}

pub fn Point.radius(self) -> F64 { @x.hypot(@y) }

pub fn Point.direction(self) -> F64 { @x.atan2(-@y) / tau }

// The short way round from one direction to another. It's negative if that's counterclockwise.
pub fn turns_between(from: F64, to: F64) -> F64 { (to - from + 0.5).floor_mod(1.0) - 0.5 }
