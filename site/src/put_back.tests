// A lost car being put back, as the page shows it. The tests of the rule itself are in lap.tests.
import test_tabs { BrowserTab, becomes_true, css, role, wait }
import ./driver { drive_to_banner, open_and_start, planned_rate, play_frame, play_until }
import ./game { Game }
import ./reader {
  distance, drawn, is_at, numbers, path_of, round_first_corner, seconds_in, text_of, transform_of,
}
import ./recording { Place }
import ./turns { Turn }
import ./vector { Vector }

with test_tabs

test "a car that misses the corner is put back, with its checkpoints as they were" {
  set_time_limit(120s)
  tab = open_and_start(:dragon)
  expect becomes_true(6s, () => tab.count(css(".car.waiting")) == 1)
  expect tab.is_visible("Back on the paper") and tab.is_visible("1 of 3 checkpoints")
  expect tab.texts(role(:timer)) == ["0:02.0"]

  // This is 58.6 degrees round a circle of radius 100, whose center is (100, -100).
  expect transform_of(tab, ".car") == "translate(185.4 -47.9) rotate(-58.6)"

  // The clock runs while it waits.
  lost_at = seconds_in(tab.texts(role(:timer))[0])
  wait(600ms)
  expect tab.count(css(".car.waiting")) == 1
  expect seconds_in(tab.texts(role(:timer))[0]).is_near(lost_at + 0.6, 0.11)

  drive_to_banner(tab, "Lap 1 in")
  expect tab.is_visible("0 of 1 turn linked")
}

fn says_put_back(tab: BrowserTab) -> Bool { text_of(tab, ".banner") == "Back on the paper" }

fn hold_until_put_back(tab: BrowserTab, edit game: Game, steering: Turn?) {
  while not says_put_back(tab) { play_frame(tab, edit game, steering) }
}

test "holding right is put back 25 degrees round the first corner, and then left finishes the lap" {
  set_time_limit(120s)
  tab = open_and_start(:hatchling, frame_rate: planned_rate)
  var game = Game(:hatchling)
  hold_until_put_back(tab, edit game, :right)
  expect is_at(drawn(tab, ".car"), round_first_corner(25.0))

  while says_put_back(tab) { play_frame(tab, edit game, :left) }
  while game.phase == :driving {
    play_frame(tab, edit game, if game.lap.progress.passed == 1 { :left } else { none })
    expect not says_put_back(tab)
  }

  expect tab.is_visible("0 of 1 turn linked")
}

// The length of each straight piece of this lap's tire marks.
fn mark_pieces(tab: BrowserTab) -> List<F64> {
  var lengths = List<F64>()
  for i in 1..=tab.count(css(".fresh path")) {
    for line in path_of(tab, ".fresh path:nth-of-type({i})").split('M') {
      points = numbers(line).chunks(2).map(pair => Vector { x: pair[0], y: pair[1] })
      for at in 1..points.size { lengths.push(distance(points[at - 1], points[at])) }
    }
  }

  lengths
}

test "holding left in lap 2 is put back 48 degrees round the red corner, with no chain or mark" {
  set_time_limit(120s)
  tab = open_and_start(:hatchling, frame_rate: planned_rate)
  var game = Game(:hatchling)
  play_until(tab, edit game, 2, :ready)
  hold_until_put_back(tab, edit game, :left)

  // That corner is a right that sets off west from (100, -200).
  angle = 48.0.to_radians()
  position = Vector { x: 100.0 - 100.0 * angle.sin(), y: -300.0 + 100.0 * angle.cos() }
  expect is_at(drawn(tab, ".car"), Place { position, nose: 228.0.to_radians() })
  expect text_of(tab, ".chain strong") == "×0"

  // The marks begin again as it drives off. One across the jump would be over 90 long.
  before = mark_pieces(tab).size
  while game.phase == :driving { play_frame(tab, edit game, :left) }
  expect mark_pieces(tab).size > before > 0 and mark_pieces(tab).all(length => length < 16.0)
  expect tab.is_visible("2 of 3 turns linked")
}

test "a pause while the car stands in lap 6 keeps its spot, and the rest of its 0.9 seconds" {
  set_time_limit(360s)
  tab = open_and_start(:hatchling, frame_rate: planned_rate)
  var game = Game(:hatchling)
  play_until(tab, edit game, 6, :ready)
  hold_until_put_back(tab, edit game, none)
  spot = drawn(tab, ".car")
  expect is_at(spot, round_first_corner(59.0))

  wait(300ms)
  tab.press("p")
  wait(10s)
  tab.click("Keep driving")
  wait(800ms)
  expect text_of(tab, "h1") == "Lap 6 of 6" and drawn(tab, ".car") == spot
  for _ in 0..5 {
    wait(100ms)
    expect says_put_back(tab) and drawn(tab, ".car") == spot
  }

  wait(100ms)
  expect not says_put_back(tab) and 0.0 < distance(drawn(tab, ".car").position, spot.position) < 2.0
}
