// A stretch is the piece of track from one checkpoint to the next. It's a quarter circle round one
// crease, or the short straight at either end of the strip.
import math { pi }
import ./grid { Heading, Point }
import ./turns { Turn }
import ./vector { Vector, wrapped }

pub const corner_radius = 100
pub const paper_width = 72

// The paper goes on this far behind the start line, and past the finish line.
pub const end_margin = 30

// A line across the track, which is to be crossed in the direction of `heading`.
pub data Checkpoint { center: Point, heading: Heading }

pub data Stretch { start: Checkpoint, end: Checkpoint, turn: Turn? }

// This is 1 for a turn that makes an angle grow, and -1 for one that makes it shrink.
pub table sign(turn: Turn) -> F64 {
  :left  => -1.0
  :right => 1.0
}

pub fn Stretch.length(self) -> F64 {
  if @turn is none {
    return (@end.center.vector() - @start.center.vector()).length()
  }

  F64(corner_radius) * pi / 2.0
}

// Where a corner's point would be if it weren't rounded.
pub fn Stretch.crease(self) -> Point { @start.center.moved(@start.heading, corner_radius) }

// The direction of the center line, this far along it.
pub fn Stretch.angle_at(self, distance: F64) -> F64 {
  bend = if @turn is some(turn) { sign(turn) / F64(corner_radius) } else { 0.0 }
  @start.heading.vector().angle() + bend * distance
}

// The point on the center line, this far along it.
pub fn Stretch.point_at(self, distance: F64) -> Vector {
  turn = @turn else return @start.center.vector() + @start.heading.vector() * distance
  outward = Vector.toward(@angle_at(distance) - sign(turn) * pi / 2.0)
  @pivot(turn) + outward * F64(corner_radius)
}

// How far along the center line its nearest point to `position` is.
pub fn Stretch.distance_along(self, position: Vector) -> F64 {
  distance = match @turn {
    none => {
      offset = position - @start.center.vector()
      offset.x * F64(@start.heading.dx) + offset.y * F64(@start.heading.dy)
    }
    some(turn) => {
      // Measuring from the corner's middle makes each end the nearest for half of the circle.
      middle = @length() / 2.0
      swept = (position - @pivot(turn)).angle() - (@point_at(middle) - @pivot(turn)).angle()
      middle + sign(turn) * wrapped(swept) * F64(corner_radius)
    }
  }

  distance.clamp(0.0, @length())
}

// How far `position` is from the center line.
pub fn Stretch.distance_from(self, position: Vector) -> F64 {
  (position - @point_at(@distance_along(position))).length()
}

// Whether `position` is on this stretch's paper, or on the little that's sure to be past its ends.
pub fn Stretch.covers(self, position: Vector) -> Bool {
  along = @distance_along(position)
  (offset, forward) = (position - @point_at(along), Vector.toward(@angle_at(along)))
  beyond = offset.x * forward.x + offset.y * forward.y
  offset.length() <= F64(paper_width) / 2.0 and beyond.abs() <= F64(end_margin)
}

// The center of a corner's circle.
fn Stretch.pivot(self, turn: Turn) -> Vector {
  @start.center.moved(grid.turned(@start.heading, turn), corner_radius).vector()
}
