import json { Json }
import math { pi }

// A position or an offset on the page. Since y points down, a positive angle turns to the right.
pub data Point { x: F64 = 0.0, y: F64 = 0.0 }
pub Point is vector
pub Point is Json

pub fn Point.toward(angle: F64) -> Point { Point { x: angle.cos(), y: angle.sin() } }
pub fn Point.length(self) -> F64 { (@x * @x + @y * @y).sqrt() }
pub fn Point.angle(self) -> F64 { @y.atan2(@x) }
pub fn Point.distance_to(self, other: Point) -> F64 { (other - self).length() }
pub fn Point.mix(self, other: Point, share: F64) -> Point { self + (other - self) * share }

// The shortest turn from one direction to another.
pub fn turn_between(from: F64, to: F64) -> F64 { (to - from + pi).floor_mod(2.0 * pi) - pi }

// A position, and the way that someone who's there is facing.
pub data Pose { at: Point, angle: F64 }
pub Pose is Json

pub fn Pose.ahead(self, distance: F64) -> Point { @at + Point.toward(@angle) * distance }

// A point to the right, or to the left if the distance is negative.
pub fn Pose.beside(self, distance: F64) -> Point {
  @at + Point.toward(@angle + pi / 2.0) * distance
}

// How far to the right a point is.
pub fn Pose.sideways_to(self, point: Point) -> F64 {
  (point.y - @at.y) * @angle.cos() - (point.x - @at.x) * @angle.sin()
}

pub fn Pose.bearing_of(self, point: Point) -> F64 { turn_between(@angle, (point - @at).angle()) }

// Goes along an arc, turning by this angle on the way.
pub fn Pose.advanced(self, distance: F64, turn: F64) -> Pose {
  chord = if turn.abs() < 1e-9 { distance } else { 2.0 * distance / turn * (turn / 2.0).sin() }
  Pose { at: @at + Point.toward(@angle + turn / 2.0) * chord, angle: @angle + turn }
}
