import ./slips { Plan, Slip }
import ./surveyor
import ./vector { wrapped }

const frame = 1.0 / 60.0

pub fn played_until(breed: Breed, lap: Int, phase: Phase) -> Game {
  var game = Game(breed)
  while game.lap_number() != lap or game.phase != phase { game.autoplay(frame) }
  game
}

test "a run goes through its phases, and the track doubles after each lap but the last" {
  var game = Game(:hatchling), seen: List<Text> = []
  while game.phase != :over {
    now = "{game.phase.name} {game.lap.track.turns.size}"
    if seen.last() != now { seen.push(now) }
    game.autoplay(frame)
  }

  expect seen[..6] == ["ready 1", "driving 1", "finished 1", "unfolding 3", "ready 3", "driving 3"]
  expect seen[seen.size - 4..] == ["unfolding 63", "ready 63", "driving 63", "revealing 63"]
  expect game.results.map(lap => (lap.turns, lap.links))
    == [(1, 1), (3, 3), (7, 7), (15, 15), (31, 31), (63, 63)]
}

test "the clock counts only the time spent driving" {
  var game = Game(:hatchling), driven = 0.0
  while game.lap_number() < 4 {
    if game.phase == :driving { driven += longest_step }
    game.step(game.lap.stretch().turn, longest_step)
    expect game.seconds().is_near(driven, 1e-6)
  }
}

test "a run that misses its first corner pays for it in time and links, and in nothing else" {
  var game = played_until(:hatchling, 1, :driving), driven = game.seconds()
  while game.phase == :driving {
    game.advance(if driven < 4.0 { none } else { game.lap.stretch().turn }, longest_step)
    driven += longest_step
  }

  expect game.seconds().is_near(driven, 1e-6) and driven > 5.0
  expect game.results.map(row => (row.lap, row.turns, row.links)) == [(1, 1, 0)]
  expect game.lap.progress.passed == 3
}

test "the guide lies on the new half's paper, and leans the way that its corners turn" {
  for lap in 2..=6 {
    game = played_until(:hatchling, lap, :ready)
    stretches = game.lap.track.stretches
    new_half = stretches[stretches.size / 2..]
    expect game.guide.size == game.old_marks.size > 0
    for skid in game.guide {
      expect stretches[skid.prints[skid.prints.size - 1].stretch].turn == skid.side
      for print in skid.prints {
        expect new_half.any(stretch => stretch.distance_from(print.position) < 36.0)
      }
    }
  }
}

// Drives the third lap with a slip every half second, each of which lasts up to half a second.
fn expect_a_true_guide_after(slips: [Slip]) {
  var game = played_until(:hatchling, 3, :driving), plan = Plan(slips, good_frames: 250)
  while game.phase == :driving and not plan.is_over() { plan.play(edit game, 1.0 / 500.0) }
  while game.phase == :driving { game.autoplay(frame) }
  marks = copy game.lap.trail.skids
  while game.phase != :ready { game.autoplay(frame) }

  // The fourth track's ninth stretch is the new turn.
  turns = game.lap.track.turns
  expect game.old_marks == marks and game.lap.trail.skids.is_empty()
  expect surveyor.are_on_paper(game.old_marks, turns)
  expect surveyor.are_on_paper(game.guide, turns, from: 8)

  // A print on a stretch has its twin as far from the other end of the track.
  originals = marks.flat_map(skid => skid.prints).reversed()
  twins = game.guide.flat_map(skid => skid.prints)
  expect twins.size == originals.size > 0
  for i, twin in twins {
    [stretch] = surveyor.stretches_at(originals[i].position, turns) else continue
    expect surveyor.stretches_at(twin.position, turns) == [16 - stretch]
  }
}

test "however a lap is driven, its guide is on the new half's paper, and is met in order" (
  slips: List<Slip>,
) {
  expect_a_true_guide_after(slips)
}

test "a mark at the edge of the finish straight isn't carried onto the mat" {
  expect_a_true_guide_after([
    Slip(none, 49), Slip(:left, 77), Slip(:left, 77), Slip(none, 61), Slip(none, 62),
    Slip(:left, 77), Slip(:left, 77), Slip(none, 53), Slip(none, 0), Slip(:left, 75),
  ])
}

test "the car stays where it slid to when the results come up" {
  var game = played_until(:hatchling, 6, :revealing)
  game.advance(none, 4.0)
  stopped = game.car()
  while game.phase != :over { game.advance(none, frame) }
  expect (game.car().position - stopped.position).length() < 0.01
  expect game.car().nose().is_near(stopped.nose(), 0.01)
}

// The slips come round again and again, with half a second of good driving after each. They stop
// after 100 seconds, so that every run ends.
test "the car that's seen never jumps, unless it's put back or a lap begins" (slips: List<Slip>) {
  short_slips = slips.map(slip => Slip(slip.steering, slip.frames / 8))
  var game = Game(:hatchling), plan = Plan(short_slips, good_frames: 30).repeated(6000)
  while game.phase != :over {
    (before, lap, was_standing) = (game.car(), game.lap_number(), game.lap.is_standing())
    plan.play(edit game, frame)
    was_put_back = game.lap.is_standing() and not was_standing
    if game.lap_number() != lap or was_put_back { continue }

    // No chain takes the car past 345 units a second, and no flick past 15 radians.
    expect (game.car().position - before.position).length() < 345.0 * frame
    expect wrapped(game.car().nose() - before.nose()).abs() < 15.0 * frame
  }
}

test "steering before the start does nothing" {
  var game = Game(:dragon)
  game.advance(:right, 1.5)
  expect game.phase == :ready and game.lap.car == Game(:dragon).lap.car
}

test "a lap takes the same time on a slow screen as on a fast one" {
  times = [20.0, 144.0].map(rate => {
    var game = Game(:dragon)
    while game.results.is_empty() { game.advance(:left, 1.0 / rate) }
    game.seconds()
  })

  expect times[0].is_near(times[1], 0.02)
}

test "the largest dragon can be driven to its end" {
  game = played_until(:elder, 10, :over)
  expect game.results[9].turns == 1023 and game.lap.progress.passed == 1025
}
