// The track, which is a folded strip of paper with each crease opened to a right angle.
import ./grid { Heading, Point, turned }
import ./stretch { Checkpoint, Stretch, corner_radius, end_margin }
import ./turns { Folds, Turn, most_folds }

// A track can only be made by unfolding a shorter one, so every track is a dragon curve.
pub type Track {
  pub readonly folds: Folds,
  pub readonly turns: List<Turn>,
  pub readonly stretches: List<Stretch>,
}
  claim @turns == dragon_turns(@folds)
  // There's a corner for each turn, in order, between two straights.
  claim @stretches.size == @turns.size + 2
  claim every i, turn in @turns { @stretches[i + 1].turn == turn }

spec fn dragon_turns(folds: Int) -> [Turn] {
  if folds <= 0 { return [] }
  previous = dragon_turns(folds - 1)
  previous + [Turn.left] + previous.reversed().map(turn => turn.swapped())
}

pub fn Track.new(folds: Folds) -> Track {
  claim result.folds == folds

  if folds == 0 { return Track { folds, turns: [], stretches: lay_out([]) } }
  Track(folds - 1).unfolded()
}

pub fn Track.unfolded(self) -> Track {
  require @folds < most_folds
  claim result.folds == @folds + 1
  claim result.turns == @turns + [Turn.left] + @turns.reversed().map(turn => turn.swapped())

  longer = turns.unfolded(@turns)
  Track { folds: @folds + 1, stretches: lay_out(longer), turns: longer }
}

// The far end of the paper, round which its copy will swing.
pub fn Track.tip(self) -> Point {
  finish = @stretches[@stretches.size - 1].end
  finish.center.moved(finish.heading, end_margin)
}

// The stretches with the margins at both ends, which is all of the paper.
pub fn Track.paper(self) -> List<Stretch> {
  var paper = copy @stretches
  paper[0].start.center = Point { x: 0, y: 0 }
  paper[paper.size - 1].end.center = @tip()
  paper
}

fn lay_out(turns: [Turn]) -> List<Stretch> {
  claim result.size == turns.size + 2
  claim every i, turn in turns { result[i + 1].turn == turn }

  straight = corner_radius - end_margin
  start_line = Checkpoint { center: Point { x: end_margin, y: 0 }, heading: :east }
  var stretches: List<Stretch> = [straight_from(start_line, straight)]
  for turn in turns {
    stretches.push(corner_from(stretches[stretches.size - 1].end, turn))
  }

  stretches.push(straight_from(stretches[stretches.size - 1].end, straight))
  stretches
}

fn straight_from(start: Checkpoint, length: Int) -> Stretch {
  end = Checkpoint { ..start, center: start.center.moved(start.heading, length) }
  Stretch { start, end, turn: none }
}

fn corner_from(start: Checkpoint, turn: Turn) -> Stretch {
  crease = start.center.moved(start.heading, corner_radius)
  heading = turned(start.heading, turn)
  Stretch { start, end: Checkpoint { center: crease.moved(heading, corner_radius), heading }, turn }
}
