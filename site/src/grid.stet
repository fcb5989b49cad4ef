// Whole-number geometry. The rules about checkpoints are stated in these terms, so that no rounding
// can get between a rule and its proof.
import ./turns { Turn }
import ./vector { Vector }

pub data Point { x: Int, y: Int }

pub table Heading | dx: Int | dy: Int {
  east            | 1       | 0
  south           | 0       | 1
  west            | -1      | 0
  north           | 0       | -1
}

pub table turned(heading: Heading, turn: Turn) -> Heading {
  :east  | :left  => :north
  :north | :left  => :west
  :west  | :left  => :south
  :south | :left  => :east
  :east  | :right => :south
  :south | :right => :west
  :west  | :right => :north
  :north | :right => :east
}

pub fn Heading.vector(self) -> Vector { Vector { x: F64(@dx), y: F64(@dy) } }

pub fn Point.nearest(position: Vector) -> Point {
  // The claims about checkpoints see the car through this. No track is nearly this large.
  claim if position.x.abs() <= 1e6 { (F64(result.x) - position.x).abs() <= 0.500001 }
  claim if position.y.abs() <= 1e6 { (F64(result.y) - position.y).abs() <= 0.500001 }

  Point { x: position.x.round().to_int_clamped(), y: position.y.round().to_int_clamped() }
}

pub fn Point.vector(self) -> Vector { Vector { x: F64(@x), y: F64(@y) } }

pub fn Point.moved(self, heading: Heading, distance: Int) -> Point {
  Point { x: @x + heading.dx * distance, y: @y + heading.dy * distance }
}
