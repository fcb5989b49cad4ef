import math { pi, tau }

// A position or a movement in the plane. As in SVG, y points down, so angles grow clockwise.
pub data Vector { x: F64 = 0.0, y: F64 = 0.0 }
pub Vector is vector

// The vector of length 1 at this angle, in radians.
pub fn Vector.toward(angle: F64) -> Vector { Vector { x: angle.cos(), y: angle.sin() } }

pub fn Vector.length(self) -> F64 { (@x * @x + @y * @y).sqrt() }
pub fn Vector.angle(self) -> F64 { @y.atan2(@x) }

// The same angle, between minus and plus half a turn.
pub fn wrapped(angle: F64) -> F64 { (angle + pi).floor_mod(tau) - pi }

expect wrapped(1.5 * pi).is_near(-0.5 * pi, 1e-9)
