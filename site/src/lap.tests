import random
import ./surveyor
import ./vector { wrapped }

const tick = 1.0 / 120.0

// Drives as a person does, who holds the key for each corner, and changes keys up to `error`
// seconds early or late. A person who is late on average has a `lag`.
pub fn driven_by_hand(folds: Int, error: F64, lag: F64 = 0.0) -> Lap {
  var lap = Lap(Track(folds)), rng = random.new(1)
  stretches = lap.track.stretches
  delays = List.filled_by(stretches.size + 1, _ => lag + error * (2.0 * rng.float() - 1.0))
  while not lap.is_finished() and lap.seconds < 3600.0 {
    index = lap.progress.passed
    along = lap.stretch().distance_along(lap.car.position)
    is_late = index > 0 and 0.0 < along < delays[index] * lap.car.speed
    is_early = lap.stretch().length() - along < -delays[index + 1] * lap.car.speed
    steered = if is_late { index - 1 } else if is_early { index + 1 } else { index }
    lap.step(stretches.get(steered)?.turn, tick)
  }

  lap
}

fn steer_for(edit lap: Lap, steering: Turn?, seconds: F64) {
  for _ in 0..(seconds / tick).to_int_clamped() { lap.step(steering, tick) }
}

fn drive_to(edit lap: Lap, passed: Int) {
  while lap.progress.passed < passed { lap.step(lap.stretch().turn, tick) }
}

test "holding each corner's key links every corner, with a little slack in the timing" {
  lap = driven_by_hand(7, 0.06)
  expect lap.is_finished() and lap.links == 127 and lap.chain == 127
}

test "a sloppy driver still finishes, but links fewer corners and takes longer" {
  (tidy, sloppy) = (driven_by_hand(7, 0.0), driven_by_hand(7, 0.15, lag: 0.15))
  expect sloppy.is_finished() and sloppy.links < 110
  expect sloppy.seconds > 1.5 * tidy.seconds
}

test "the car doesn't get round without being lost, by itself or with one key held" {
  for (steering, reached) in [(none, 1), (some(Turn.right), 1), (some(Turn.left), 3)] {
    var lap = Lap(Track(4))
    drive_to(edit lap, 1)
    while not lap.is_lost() and not lap.is_finished() { lap.step(steering, tick) }
    expect lap.progress.passed == reached
  }
}

test "a chain of drifts is faster, and leaving the paper ends it" {
  var lap = Lap(Track(6))
  drive_to(edit lap, 4)
  early_speed = lap.car.speed
  drive_to(edit lap, 41)
  expect lap.chain == 40 and lap.car.speed > early_speed + 80.0

  while lap.is_on_paper() { lap.step(none, tick) }
  steer_for(edit lap, none, 0.25)
  expect lap.chain == 0 and lap.links == 40 and lap.car.speed < base_speed
}

// The fourth track's eighth stretch nearly touches its twelfth.
test "a car that runs wide onto a later stretch stays with its own, and is put back on it" {
  var lap = Lap(Track(4))
  later = lap.track.stretches[11]
  drive_to(edit lap, 7)

  var has_been_on_later = false
  while not lap.is_lost() {
    lap.step(none, tick)
    expect lap.progress.passed == 7
    if later.distance_from(lap.car.position) < F64(paper_width) / 2.0 {
      has_been_on_later = true
      expect not lap.is_on_paper()
    }
  }

  // Its own corner is a circle of radius 100 round this point, and is further off than the other.
  (pivot, lost) = (Vector { x: -300.0, y: -300.0 }, lap.car.position)
  spot = pivot + Vector.toward((lost - pivot).angle()) * 100.0
  expect later.distance_from(lost) < (spot - lost).length()

  lap.step(none, tick)
  expect has_been_on_later and lap.progress.passed == 7
  expect (lap.car.position - spot).length() < 1e-6 and lap.car.speed == 0.0
}

// Steers as it's told, and then tries to finish by holding each corner's key.
fn recovers_from(moves: [(Turn?, u8)]) -> Bool {
  var lap = Lap(Track(4))
  for (steering, ticks) in moves {
    for _ in 0..ticks {
      lap.step(steering, tick)
      if lap.stretch().distance_from(lap.car.position) > lost_distance + 3.0 { return false }
    }
  }

  deadline = lap.seconds + 60.0
  while not lap.is_finished() and lap.seconds < deadline { lap.step(lap.stretch().turn, tick) }
  lap.is_finished()
}

test "after any steering, the car is near its own stretch and can still finish" (
  moves: List<(Turn?, u8)>,
) {
  expect recovers_from(moves)
}

test "a car that has turned round doesn't circle for ever" {
  expect recovers_from([
    (:left, 77), (none, 1), (:left, 15), (none, 59), (:left, 97), (:right, 39), (none, 23),
  ])
}

test "the clock runs while a lost car is put back, and the car waits whatever is pressed" {
  var lap = Lap(Track(1))
  while not lap.is_lost() { lap.step(none, tick) }
  lap.step(none, tick)
  (lost_at, parked) = (lap.seconds, lap.car)

  steer_for(edit lap, :left, 0.85)
  expect lap.seconds.is_near(lost_at + 0.85, 1e-6)
  expect lap.car == Car { position: parked.position, course: parked.course }

  steer_for(edit lap, :left, 0.1)
  expect lap.seconds.is_near(lost_at + 0.95, 1e-6) and lap.car.position.x > parked.position.x
}

// Puts a lost car back, and checks the spot against a search of the surveyor's center line.
fn expect_a_fair_put_back(edit lap: Lap) {
  (lost, index) = (lap.car.position, lap.progress.passed)
  line = surveyor.center_line(lap.track.turns, index)
  least = line.map(point => (point - lost).length()).min() else panic("there's no line")
  last_allowed = line.count(point => (point - line[line.size - 1]).length() >= 1.0) - 1

  lap.step(none, tick)
  expect lap.progress.passed == index and lap.standing_left == 0.9 and lap.car.speed == 0.0
  expect lap.is_on_paper() and not lap.is_lost()

  // The line's points are up to 0.16 apart. If several are equally near, any of them will do.
  expect any i, point in line {
    at = min(i, last_allowed)
    (point - lost).length() < least + 1e-9
      and (lap.car.position - line[at]).length() < 0.16
      and wrapped(lap.car.nose() - (line[at + 1] - line[at]).angle()).abs() < 0.003
  }
}

// Whether holding its stretch's key takes the car through its next checkpoint, all on the paper.
fn drives_on(take lap: Lap) -> Bool {
  (index, deadline) = (lap.progress.passed, lap.seconds + 3.0)
  while lap.progress.passed == index and lap.is_on_paper() and lap.seconds < deadline {
    lap.step(lap.stretch().turn, tick)
  }

  lap.progress.passed == index + 1
}

test "wherever a car is lost, it's put at the nearest spot of its stretch, and can be driven on" {
  set_time_limit(120s)

  // The fifth track has both straights, and a left and a right from each of the four headings.
  var arrived = Lap(Track(5))
  drive_to(edit arrived, each(0..33))
  stretch = arrived.stretch()
  for x in -200..=200 by 50 {
    for y in -200..=200 by 50 {
      // It faces backward, and so is lost even where it hasn't strayed.
      var lap = copy arrived
      lap.car.position = stretch.end.center.vector() + Vector { x: F64(x), y: F64(y) }
      lap.car.course = stretch.angle_at(stretch.distance_along(lap.car.position)) + 3.0
      expect_a_fair_put_back(edit lap)
      expect drives_on(lap)
    }
  }
}

test "after any steering, a put-back is at the nearest spot, and no corner off the paper is linked" (
  moves: List<(Turn?, u8)>,
) {
  var lap = Lap(Track(4)), left_paper_in: Int? = none
  for (steering, length) in moves {
    for _ in 0..2 * Int(length) {
      if lap.is_finished() { return }
      (index, links) = (lap.progress.passed, lap.links)
      if not lap.is_on_paper() { left_paper_in = index }
      if lap.is_lost() {
        expect_a_fair_put_back(edit lap)
        expect drives_on(lap)
      }

      lap.step(steering, tick)
      if left_paper_in == index { expect lap.links == links and lap.chain == 0 }
    }
  }
}

test "a car that goes past a checkpoint outside its posts is put just short, and drives through" {
  // The first track's checkpoints are (100, 0), then (200, -100), and the finish at (200, -170).
  (index, lost, spot) = each(
    (0, Vector { x: 170.0, y: 70.0 }, Vector { x: 99.0, y: 0.0 }),
    (1, Vector { x: 270.0, y: -170.0 }, Vector { x: 200.0, y: -99.0 }),
    (2, Vector { x: 270.0, y: -240.0 }, Vector { x: 200.0, y: -169.0 }),
  )
  var lap = Lap(Track(1))
  drive_to(edit lap, index)
  lap.car.position = lost
  steering = each(some(Turn.left), none, some(Turn.right))
  steer_for(edit lap, steering, 0.9)
  expect lap.progress.passed == index and (lap.car.position - spot).length() < 0.01

  steer_for(edit lap, steering, 0.1)
  expect lap.progress.passed == index + 1
}

test "a car is never stuck being put back, even if it's not steered, or one key is held" {
  var lap = Lap(Track(6))
  steer_for(edit lap, each(some(Turn.left), none, some(Turn.right)), 210.0)
  expect lap.is_finished() and lap.seconds > 4.0 * driven_by_hand(6, 0.0).seconds
}

test "the clock stops at the finish" {
  var lap = driven_by_hand(1, 0.0)
  seconds = lap.seconds
  steer_for(edit lap, :left, 1.0)
  expect lap.seconds == seconds and 1.5 < seconds < 2.5
}

test "a clean lap leaves one unbroken mark, with a skid for each run of turns to one side" {
  // The third track's turns are LLRLLRR.
  skids = driven_by_hand(3, 0.0).trail.skids
  expect skids.map(skid => (skid.side, skid.prints[0].stretch))
    == [(:left, 1), (:right, 3), (:left, 4), (:right, 6)]
  for i in 1..skids.size { expect skids[i].prints.first() == skids[i - 1].prints.last() }
}

test "no mark is drawn across the jump when a car is put back" {
  for skid in driven_by_hand(6, 0.2, lag: 0.2).trail.skids {
    for i in 1..skid.prints.size {
      expect (skid.prints[i].position - skid.prints[i - 1].position).length() < 14.0
    }
  }
}

test "a put-back in the middle of a drift on the paper ends that skid" {
  var lap = halfway_round_a_right()
  lap.car.course += 3.0
  lap.step(:right, tick)
  expect lap.is_standing()

  marks = copy lap.trail.skids
  lap.trail.mark(:right, Print { position: lap.car.rear(), angle: 0.0, stretch: 3 })
  expect lap.trail.skids.size == marks.size + 1 and lap.trail.skids[..marks.size] == marks
}

test "the mat takes no marks, even from a tail that hangs over the paper's edge" {
  lap = driven_by_hand(5, each(0.06, 0.1, 0.2), lag: each(-0.1, 0.05, 0.2))
  expect lap.is_finished() and lap.trail.skids.size >= 16
  expect surveyor.are_on_paper(lap.trail.skids, lap.track.turns)
}

test "a drift on the mat leaves a gap in the marks, which begin again on the paper" {
  var lap = Lap(Track(2))
  drive_to(edit lap, 1)
  steer_for(edit lap, none, 0.15)
  while lap.is_on_paper() { lap.step(none, tick) }
  steer_for(edit lap, :left, 0.3)
  expect lap.car.drift() == :left and not lap.is_on_paper() and lap.trail.skids.is_empty()

  drive_to(edit lap, 3)
  expect not lap.trail.skids.is_empty()
}

test "a corner that's hardly drifted ends the chain, even on the paper" {
  var lap = Lap(Track(3))
  drive_to(edit lap, 3)
  while lap.stretch().distance_along(lap.car.position) < 140.0 { lap.step(:right, tick) }
  lap.corner.drifted = 0.1
  drive_to(edit lap, 4)
  expect lap.is_on_paper() and lap.chain == 0 and lap.links == 2
}

// Drives the third track to the middle of its third corner, which is a right, with a chain of two.
fn halfway_round_a_right() -> Lap {
  var lap = Lap(Track(3))
  drive_to(edit lap, 3)
  while lap.stretch().distance_along(lap.car.position) < 80.0 { lap.step(:right, tick) }
  lap
}

test "a corner isn't linked if the car left the paper, even for a moment, but the next one is" {
  var lap = halfway_round_a_right()
  expect lap.chain == 2
  position = lap.car.position
  lap.car.position += Vector.toward(lap.car.course - 1.57) * 60.0
  lap.step(:right, tick)
  lap.car.position = position

  drive_to(edit lap, 4)
  expect lap.chain == 0 and lap.links == 2
  drive_to(edit lap, 5)
  expect lap.chain == 1 and lap.links == 3
}

test "a drift against a corner's turn doesn't count toward linking it" {
  var lap = halfway_round_a_right()
  while lap.car.drift() != :left { lap.step(:left, tick) }
  drifted = lap.corner.drifted
  steer_for(edit lap, :left, 0.1)
  expect lap.progress.passed == 3 and lap.corner.drifted == drifted > 0.0
}

test "a car is on the paper up to 40 from the line, and lost past 92 or when it turns round" {
  // The car starts on a straight that runs east along y = 0.
  side = each(-1.0, 1.0)
  var lap = Lap(Track(1))
  for (aside, is_on_paper, is_lost) in [
    (39.9, true, false), (40.1, false, false), (91.9, false, false), (92.1, false, true),
  ] {
    lap.car.position = Vector { x: 60.0, y: side * aside }
    expect (lap.is_on_paper(), lap.is_lost()) == (is_on_paper, is_lost)
  }

  for (degrees, is_lost) in [(119.0, false), (121.0, true)] {
    lap.car = Car { position: Vector { x: 60.0 }, course: (side * degrees).to_radians() }
    expect lap.is_lost() == is_lost
  }
}
