// A slow, plain model of where the paper lies, for tests to check the game against. It works from
// the list of turns alone, and uses none of the game's geometry.
import ./skids { Skid }
import ./turns { Turn }
import ./vector { Vector }

// A piece of the strip, in a frame where it begins at `origin` and sets off along `forward`.
data Piece { origin: Vector, forward: Vector, turn: Turn? }

// The strip starts east from (0, 0). It has a straight of 100, a quarter circle of radius 100 for
// each turn, and another straight.
fn pieces(turns: [Turn]) -> List<Piece> {
  var forward = Vector { x: 1.0 }, origin = Vector { x: 100.0 }
  var found: List<Piece> = [Piece { origin: Vector {}, forward, turn: none }]
  for turn in turns {
    found.push(Piece { origin, forward, turn })
    next = Vector { x: forward.y, y: -forward.x } * if turn == :left { 1.0 } else { -1.0 }
    (origin, forward) = (origin + (forward + next) * 100.0, next)
  }

  found.push(Piece { origin, forward, turn: none })
  found
}

// The paper reaches 36 to each side of the center line, and a hair more for rounding.
fn Piece.has(self, point: Vector) -> Bool {
  offset = point - @origin
  ahead = offset.x * @forward.x + offset.y * @forward.y
  right = offset.y * @forward.x - offset.x * @forward.y
  turn = @turn else return -1e-6 <= ahead <= 100.000001 and right.abs() <= 36.000001
  outward = 100.0 + if turn == :left { right } else { -right }
  radius = (ahead * ahead + outward * outward).sqrt()
  ahead >= -1e-6 and outward >= -1e-6 and (radius - 100.0).abs() <= 36.000001
}

// The center line of the stretch at `index`, as 1,001 evenly spaced points from end to end. The
// start and finish lines are 30 in from the ends of the strip.
pub fn center_line(turns: [Turn], index: Int) -> List<Vector> {
  Piece { origin, forward, turn } = pieces(turns)[index]
  inward = Vector { x: forward.y, y: -forward.x } * if turn == :left { 1.0 } else { -1.0 }
  List.filled_by(1001, i => {
    share = F64(i) / 1000.0
    angle = (90.0 * share).to_radians()
    if turn is none {
      origin + forward * (70.0 * share + if index == 0 { 30.0 } else { 0.0 })
    } else {
      origin + (forward * angle.sin() + inward * (1.0 - angle.cos())) * 100.0
    }
  })
}

// The stretches whose paper is under this point.
pub fn stretches_at(point: Vector, turns: [Turn]) -> List<Int> {
  var found = List<Int>()
  for i, piece in pieces(turns) {
    if piece.has(point) { found.push(i) }
  }

  found
}

// Whether both tires of every print are on the paper, from the stretch numbered `from` onward.
pub fn are_on_paper(skids: [Skid], turns: [Turn], from: Int = 0) -> Bool {
  paper = pieces(turns)
  every skid in skids {
    every print in skid.prints {
      axle = Vector { x: -print.angle.sin(), y: print.angle.cos() } * 8.0
      every tire in [print.position - axle, print.position + axle] {
        paper[from..].any(piece => piece.has(tire))
      }
    }
  }
}
