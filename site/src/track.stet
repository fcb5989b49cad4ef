// The track, which is a folded strip of paper with each crease opened to a right angle.
import ./grid { Heading, Point, turned }
import ./stretch { Checkpoint, Stretch, corner_radius, end_margin }
import ./turns { Folds, Turn, most_folds }
import ./vector { Vector }

part proofs/track

// A track can only be made by unfolding a shorter one, so every track is a dragon curve.
pub type Track {
  pub readonly folds: Folds,
  pub readonly turns: List<Turn>,
  pub readonly stretches: List<Stretch>,
}
  claim @turns == dragon_turns(@folds)
  claim follows_turns(@stretches, @turns)

spec fn dragon_turns(folds: Int) -> [Turn] {
  if folds <= 0 { return [] }
  previous = dragon_turns(folds - 1)
  previous + [Turn.left] + previous.reversed().map(turn => turn.swapped())
}

// This leaves only one way to lay out a list of turns, so it fixes where every checkpoint is.
spec fn follows_turns(stretches: [Stretch], turns: [Turn]) -> Bool {
  // There's a corner for each turn, in order, between two straights.
  stretches.size == turns.size + 2
    and stretches[0].turn is none
    and stretches[turns.size + 1].turn is none
    and (every i, turn in turns { stretches[i + 1].turn == turn })
    and is_unbroken(stretches)
}

// From the start line on, each stretch starts where the last ended, and bends as its turn says.
spec fn is_unbroken(stretches: [Stretch]) -> Bool {
  stretches.size > 0
    and stretches[0].start == Checkpoint { center: Point { x: 30, y: 0 }, heading: :east }
    and (every i in 1..stretches.size { stretches[i].start == stretches[i - 1].end })
    and (every stretch in stretches { bends_as_it_says(stretch) })
}

// A straight is 70 long. A corner goes 100 along its old heading and 100 along its new one. As y
// points down, a left takes east, which is (1, 0), to north, which is (0, -1).
spec fn bends_as_it_says(stretch: Stretch) -> Bool {
  Stretch { start, end, turn } = stretch
  (dx, dy) = (start.heading.dx, start.heading.dy)
  heading = (end.heading.dx, end.heading.dy)
  moved = (end.center.x - start.center.x, end.center.y - start.center.y)
  match turn {
    none => heading == (dx, dy) and moved == (70 * dx, 70 * dy)
    some(:left) => heading == (dy, -dx) and moved == (100 * (dx + dy), 100 * (dy - dx))
    some(:right) => heading == (-dy, dx) and moved == (100 * (dx - dy), 100 * (dy + dx))
  }
}

pub fn Track.new(folds: Folds) -> Track {
  claim result.folds == folds

  if folds == 0 { return Track { folds, turns: [], stretches: lay_out([]) } }
  Track(folds - 1).unfolded()
}

pub fn Track.unfolded(self) -> Track {
  require @folds < most_folds
  claim result.folds == @folds + 1
  claim result.turns == @turns + [Turn.left] + @turns.reversed().map(turn => turn.swapped())

  // The old half stays where it was, and its tip becomes the crease of the new turn. The new half
  // is the old one, swung round that crease and driven backward.
  spec middle = @turns.size + 1
  claim every i in 0..middle { result.stretches[i] == @stretches[i] }
  claim result.hinge() == @tip()
  claim every i in 0..middle {
    are_twins(@stretches[i].end, result.stretches[2 * middle - i].start, @tip())
      and are_twins(@stretches[i].start, result.stretches[2 * middle - i].end, @tip())
  }

  longer = turns.unfolded(@turns)
  track = Track { folds: @folds + 1, stretches: lay_out(longer), turns: longer }

  // Each half has an induction of its own, one from the start line and one from the hinge.
  prove every i in 0..middle { track.stretches[i] == @stretches[i] } by {
    old_half_stays(self, track, i)
  }

  prove every i in 0..middle {
    are_twins(@stretches[i].end, track.stretches[2 * middle - i].start, @tip())
      and are_twins(@stretches[i].start, track.stretches[2 * middle - i].end, @tip())
  } by {
    new_half_is_swung(self, track, @tip(), i)
  }

  track
}

// Whether `twin` is `original` after a quarter turn clockwise round `hinge`, and faces backward.
spec fn are_twins(original: Checkpoint, twin: Checkpoint, hinge: Point) -> Bool {
  twin.center.x - hinge.x == hinge.y - original.center.y
    and twin.center.y - hinge.y == original.center.x - hinge.x
    and twin.heading.dx == original.heading.dy
    and twin.heading.dy == -original.heading.dx
}

// The crease in the middle, round which the track last opened.
pub fn Track.hinge(self) -> Point { @stretches[@stretches.size / 2].crease() }

// The far end of the paper, round which its copy will swing.
pub fn Track.tip(self) -> Point {
  finish = @stretches[@stretches.size - 1].end
  finish.center.moved(finish.heading, end_margin)
}

// Whether a mark from the stretch at `index` is on paper, and will be after the track unfolds.
pub fn Track.takes_mark(self, index: Int, position: Vector) -> Bool {
  stretch = @stretches[index]
  if index < @stretches.size - 1 { return stretch.covers(position) }

  // The finish straight is going to be rounded into a left. Its copy is on the same corner, which
  // seen from the far end is a right. So only the paper that those two share will stay.
  Turn.all.all(turn => corner_from(stretch.start, turn).covers(position))
}

// The stretches with the margins at both ends, which is all of the paper.
pub fn Track.paper(self) -> List<Stretch> {
  var paper = copy @stretches
  paper[0].start.center = Point { x: 0, y: 0 }
  paper[paper.size - 1].end.center = @tip()
  paper
}

fn lay_out(turns: [Turn]) -> List<Stretch> {
  claim follows_turns(result, turns)

  straight = corner_radius - end_margin
  start_line = Checkpoint { center: Point { x: end_margin, y: 0 }, heading: :east }
  var stretches: List<Stretch> = [straight_from(start_line, straight)]
  for done, turn in turns {
    // The straight and the corners so far are as they'll be in the whole track.
    invariant stretches.size == done + 1 and stretches[0].turn is none and is_unbroken(stretches)
    invariant every i in 0..done { stretches[i + 1].turn == turns[i] }

    stretches.push(corner_from(stretches[stretches.size - 1].end, turn))
  }

  stretches.push(straight_from(stretches[stretches.size - 1].end, straight))
  stretches
}

fn straight_from(start: Checkpoint, length: Int) -> Stretch {
  end = Checkpoint { ..start, center: start.center.moved(start.heading, length) }
  Stretch { start, end, turn: none }
}

fn corner_from(start: Checkpoint, turn: Turn) -> Stretch {
  claim result.start == start and result.turn == turn and bends_as_it_says(result)

  crease = start.center.moved(start.heading, corner_radius)
  heading = turned(start.heading, turn)
  Stretch { start, end: Checkpoint { center: crease.moved(heading, corner_radius), heading }, turn }
}
