import json { Json }
import math { pi, tau }

// A place or a direction on the beach, with y pointing down toward the sea.
pub data Point { x: F64 = 0.0, y: F64 = 0.0 }
pub Point is vector
pub Point is Json

pub fn Point.new(x: F64, y: F64) -> Point { Point { x, y } }
pub fn Point.at_angle(angle: F64) -> Point { Point(angle.cos(), angle.sin()) }

pub fn Point.dot(self, other: Point) -> F64 { @x * other.x + @y * other.y }
pub fn Point.length(self) -> F64 { @dot(self).sqrt() }
pub fn Point.angle(self) -> F64 { @y.atan2(@x) }
pub fn Point.distance_to(self, other: Point) -> F64 { (other - self).length() }

// Zero has no direction, and stays zero.
pub fn Point.with_length(self, length: F64) -> Point {
  if @length() == 0.0 { self } else { self / @length() * length }
}

pub fn Point.limited_to(self, length: F64) -> Point {
  if @length() > length { @with_length(length) } else { self }
}

pub fn Point.distance_to_segment(self, from: Point, to: Point) -> F64 {
  line = to - from
  if line.length() == 0.0 { return @distance_to(from) }
  share = ((self - from).dot(line) / line.dot(line)).clamp(0.0, 1.0)
  @distance_to(from + line * share)
}

// The shorter way round from one angle to another, from -pi to pi.
pub fn turn_between(from: F64, to: F64) -> F64 { (to - from + pi).floor_mod(tau) - pi }

pub fn turn_toward(from: F64, to: F64, most: F64) -> F64 {
  from + turn_between(from, to).clamp(-most, most)
}

expect Point(5.0, 3.0).distance_to_segment(Point {}, Point(10.0, 0.0)) == 3.0
expect Point(13.0, 4.0).distance_to_segment(Point {}, Point(10.0, 0.0)) == 5.0
expect Point {}.with_length(3.0) == Point {}
expect turn_between(0.1, tau - 0.1).is_near(-0.2, 1e-9)
