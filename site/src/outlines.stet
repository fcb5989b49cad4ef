// SVG path data for the track.
import math { pi }
import ./skids { Skid }
import ./stretch { Stretch, corner_radius, paper_width, sign }
import ./turns { Turn }
import ./vector { Vector }

const half_width = F64(paper_width) / 2.0

// The track is drawn in sheets of this many stretches, so the browser can skip those out of sight.
pub const sheet_size = 16

// What's printed on one sheet of the track.
pub data Sheet {
  center_line: Text = "",
  shaded_faces: Text = "",
  creases: Text = "",
  checkpoints: Text = "",
  left_curbs: Text = "",
  right_curbs: Text = "",
}

pub fn sheets(stretches: [Stretch]) -> List<Sheet> {
  stretches.chunks(sheet_size).map(chunk => sheet(chunk))
}

fn sheet(stretches: [Stretch]) -> Sheet {
  var paths = Sheet { center_line: center_line(stretches) }
  for stretch in stretches {
    length = stretch.length()
    paths.shaded_faces.add(shaded_face(stretch))
    paths.checkpoints.add(line_across(stretch, length))
    turn = stretch.turn else continue

    paths.creases.add(line_across(stretch, length / 2.0))
    edit curbs = if turn == :left { paths.left_curbs } else { paths.right_curbs }
    curbs.add(curve(stretch, 0.0, length, -sign(turn) * (half_width - 2.5)))
  }

  paths
}

pub fn center_line(stretches: [Stretch]) -> Text {
  curves = stretches.map(stretch => curve_to(stretch, stretch.length(), 0.0))
  "M{pair(stretches[0].point_at(0.0))}{curves.join("")}"
}

// The paper that runs north and south is in shade, which makes each crease look like a fold.
fn shaded_face(stretch: Stretch) -> Text {
  length = stretch.length()
  match (stretch.start.heading.dx == 0, stretch.end.heading.dx == 0) {
    (true, true) => curve(stretch, 0.0, length, 0.0)
    (true, false) => curve(stretch, 0.0, length / 2.0, 0.0)
    (false, true) => curve(stretch, length / 2.0, length, 0.0)
    (false, false) => ""
  }
}

// Part of a stretch, drawn `aside` to the right of its center line.
fn curve(stretch: Stretch, from: F64, to: F64, aside: F64) -> Text {
  "M{pair(beside(stretch, from, aside))}{curve_to(stretch, to, aside)}"
}

fn curve_to(stretch: Stretch, to: F64, aside: F64) -> Text {
  end = pair(beside(stretch, to, aside))
  turn = stretch.turn else return "L{end}"
  radius = F64(corner_radius) - sign(turn) * aside
  "A{radius} {radius} 0 0 {if turn == :right { 1 } else { 0 }} {end}"
}

fn line_across(stretch: Stretch, distance: F64) -> Text {
  "M{pair(beside(stretch, distance, -half_width))}L{pair(beside(stretch, distance, half_width))}"
}

fn beside(stretch: Stretch, distance: F64, aside: F64) -> Vector {
  stretch.point_at(distance) + Vector.toward(stretch.angle_at(distance) + pi / 2.0) * aside
}

// The middle corner while it opens, from 0, where the paper is folded flat, to 1, a right angle.
pub fn hinge(corner: Stretch, opened: F64) -> Text {
  (start, crease) = (corner.start.center.vector(), corner.crease().vector())
  end = crease + Vector.toward((start - crease).angle() + opened * pi / 2.0) * F64(corner_radius)

  // Handles of 4/3 take the curve all the way to the crease, and 0.552 makes a quarter circle.
  handle = 4.0 / 3.0 + (0.552 - 4.0 / 3.0) * opened
  (first, second) = (start + (crease - start) * handle, end + (crease - end) * handle)
  "M{pair(start)}C{pair(first)} {pair(second)} {pair(end)}"
}

// The two lines that a skid's rear tires left.
pub fn tire_lines(skid: Skid) -> Text {
  var path = ""
  for side in Turn.all {
    for i, print in skid.prints {
      path.add("{if i == 0 { "M" } else { "L" }}{pair(print.tire(side))}")
    }
  }

  path
}

// Adding zero turns a rounded -0 into 0.
pub fn pair(point: Vector) -> Text { "{point.x.round_to(1) + 0.0} {point.y.round_to(1) + 0.0}" }

// The transform for something that's drawn at the origin, facing east.
pub fn placed(position: Vector, angle: F64) -> Text {
  "translate({pair(position)}) rotate({angle.to_degrees().to_fixed(1)})"
}

// The lines of the cutting mat, which reach well past the largest track.
pub fn mat_lines(spacing: Int) -> Text {
  reach = 16_000
  var path = ""
  for at in -reach..=reach by spacing { path.add("M{at} {-reach}V{reach}M{-reach} {at}H{reach}") }

  path
}
