import ./game { Game, Phase }
import ./slips { Plan, Slip }

// The car after one step of a lap, as noted by a test.
data Seen { seconds: F64, place: Place, passed: Int, is_standing: Bool }

fn seen_in(lap: Lap) -> Seen {
  Seen {
    seconds: lap.seconds,
    place: Place { position: lap.car.position, nose: lap.car.nose() },
    passed: lap.progress.passed,
    is_standing: lap.is_standing(),
  }
}

// Drives one lap of an Elder in steps of `tick`, with 60 steps of good driving before each slip.
// It returns the lap's recording, and every step of it.
fn driven(lap: Int, tick: F64, slips: [Slip]) -> (Recording, List<Seen>) {
  var game = Game(:elder)
  while game.lap_number() != lap or game.phase != :driving { game.autoplay(tick) }

  var plan = Plan(slips, good_frames: 60), steps: List<Seen> = [seen_in(game.lap)]
  while game.phase == :driving {
    plan.play(edit game, tick)
    steps.push(seen_in(game.lap))
  }

  (game.recordings[lap - 1], steps)
}

fn expect_a_true_replay(recording: Recording, steps: [Seen]) {
  for step in steps {
    place = recording.place_at(step.seconds)
    expect (place.position - step.place.position).length() < 2.0
    expect wrapped(place.nose - step.place.nose).abs() < 0.15
  }

  passings = List.filled_by(steps[steps.size - 1].passed, i => {
    steps[steps.partition_point(step => step.passed <= i)].seconds
  })

  expect recording.splits == passings
}

test "however a lap is driven, its recording has the car at every step, and each checkpoint's time" (
  slips: List<Slip>,
  is_fast_screen: Bool,
) {
  (recording, steps) = driven(4, if is_fast_screen { 1.0 / 288.0 } else { 1.0 / 120.0 }, slips)
  expect_a_true_replay(recording, steps)
}

test "the longest lap's recording has the car at every step, in about twenty poses a second" {
  (recording, steps) = driven(10, 1.0 / 120.0, [])
  expect_a_true_replay(recording, steps)
  expect F64(recording.poses.size) < 20.1 * recording.seconds()
}

// A recording has each position to the nearest half unit.
pub fn as_recorded(position: Vector) -> Vector {
  Vector { x: (position.x * 2.0).round(), y: (position.y * 2.0).round() } / 2.0
}

test "a car that was put back jumps and waits, and at no moment is partway" {
  (recording, steps) = driven(3, 1.0 / each(120.0, 144.0), [Slip(none, 255)])
  jump = steps.find_where(step => step.is_standing) else panic("it wasn't put back")
  (lost, parked) = (steps[jump - 1], steps[jump])
  expect (lost.place.position - parked.place.position).length() > 90.0

  // This looks every tenth of a millisecond.
  places = List.filled_by(9100, i => recording.place_at(lost.seconds + F64(i - 100) / 10_000.0))
  arrival = places.find(places[places.size - 1]) else panic("it never arrived")
  expect 100 < arrival <= 110
  expect places[..arrival].all(place => (place.position - lost.place.position).length() < 4.0)
  expect places[arrival..].all(place => place.position == as_recorded(parked.place.position))
}

test "a recording starts on the start line, and waits at the finish" {
  (recording, steps) = driven(2, 1.0 / 120.0, [])
  expect recording.place_at(0.0) == Place { position: Vector { x: 30.0 }, nose: 0.0 }

  finish = recording.place_at(recording.seconds() + 0.01)
  expect recording.place_at(9999.0) == finish
  expect (finish.position - steps[steps.size - 1].place.position).length() < 0.5
}

test "a lap that drags on stops growing after an hour, and still has its checkpoints" {
  var game = Game(:elder)
  while not game.is_last_lap() { game.autoplay(0.1) }

  // It takes steering against every corner to make even the longest lap last this long.
  while game.lap.seconds <= 3600.0 { game.advance(game.lap.stretch().turn?.swapped(), 0.1) }
  count = game.recordings[9].poses.size
  for _ in 0..100 { game.advance(none, 0.1) }
  while game.phase == :driving { game.autoplay(0.1) }
  recording = game.recordings[9]
  expect recording.poses.size == count
  expect recording.splits.size == 1025 and recording.seconds() == game.lap.seconds
}
