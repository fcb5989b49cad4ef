// The ghost as the page draws it. Its gaps are in gap.tests, and keeping it is in records.tests.
import test_tabs { BrowserTab, css, wait }
import ./driver {
  drive_hatchling_by_plan, open_and_start, open_title, planned_rate, planned_run, play_frame,
  play_until, start, store_best, store_ghost, store_times,
}
import ./game { Game }
import ./reader { distance, drawn, gap_column, is_at, round_first_corner, text_of, transform_of }
import ./recording { as_recorded }
import ./vector { Vector, wrapped }
import ./wording

with test_tabs

fn race(best: Game) -> BrowserTab {
  tab = open_title(frame_rate: planned_rate)
  store_best(tab, best)
  start(tab, best.breed)
  tab
}

test "a ghost jumps to the spot 59 degrees round, stands there with the car, and is never between" {
  set_time_limit(120s)
  tab = race(planned_run(:hatchling, idle_frames: 40))
  wait(3500ms)
  tab.set_frame_rate(100)
  seen = List.filled_by(110, _ => {
    wait(10ms)
    (drawn(tab, ".ghost"), drawn(tab, ".car"))
  })

  // Until they're lost, both run straight along y = 0.
  spot = round_first_corner(59.0)
  jump = seen.find_where(((_, car)) => is_at(car, spot)) else panic("it wasn't put back")
  expect 20 < jump < 25
  expect seen[..jump].all(((pale, _)) => pale.position.y == 0.0 and pale.position.x > 230.0)
  expect seen[jump..].all(((pale, car)) => is_at(pale, spot) and is_at(car, spot))
}

test "the same keys again keep the ghost level with the car, and draw the same dragon" {
  set_time_limit(360s)
  tab = open_and_start(:hatchling, frame_rate: planned_rate)

  // The first corner is missed, so that both are put back.
  drive_hatchling_by_plan(tab, idle_frames: 40)
  tab.click("Save")
  tab.reload()

  start(tab, :hatchling)
  var game = Game(:hatchling)
  for frame in 0..10_000 {
    play_frame(tab, edit game, if frame < 40 { none } else { game.lap.stretch().turn })
    is_racing = game.phase is :ready | :driving | :finished
    expect tab.count(css(".ghost")) == if is_racing { 1 } else { 0 }
    if game.phase == :over { break }
    if game.phase is not :ready | :driving { continue }

    (pale, car) = (drawn(tab, ".ghost"), drawn(tab, ".ghost + .car"))
    expect distance(pale.position, car.position) < 4.0
      and wrapped(pale.nose - car.nose).abs() < 0.15
    expect text_of(tab, ".to-best strong") == "0.0"
  }

  expect gap_column(tab) == List.filled(6, "0.0")
  expect tab.texts(css(".totals dt"))[0].starts_with("your best is")
  tab.click("Save")
  [first, second] = tab.downloads() else panic("there should be two downloads")
  expect first == second
}

// A Hatchling at 60 frames a second, which runs wide at lap 4's third corner. It also returns the
// lap's clock when it was put back, where it was just before, and where it was put.
fn best_with_a_put_back() -> (Game, F64, Vector, Vector) {
  var game = Game(:hatchling), lost = Vector {}
  while game.lap_number() < 4 or game.lap.progress.passed < 3 { game.autoplay(1.0 / 60.0) }
  while not game.lap.is_standing() {
    lost = game.lap.car.position
    game.advance(none, 1.0 / 60.0)
  }

  (put_back_at, spot) = (game.lap.seconds, as_recorded(game.lap.car.position))
  while not game.is_ending() { game.autoplay(1.0 / 60.0) }
  (game, put_back_at, lost, spot)
}

test "where the best run was put back, the ghost jumps and stands, at any frame rate" {
  set_time_limit(360s)
  (best, put_back_at, lost, spot) = best_with_a_put_back()
  tab = race(best)
  var game = Game(:hatchling)
  play_until(tab, edit game, 4, :driving)

  // The car isn't steered in this lap, and so stays behind.
  wait(Duration.from_ms(recording.ms_of(put_back_at - game.lap.seconds - 0.5)))
  (rate, pause) = each((10, 100ms), (144, 7ms))
  tab.set_frame_rate(rate)
  seen = List.filled_by(2 * rate, _ => {
    wait(pause)
    drawn(tab, ".ghost").position
  })

  frame = F64(pause.ms()) / 1000.0
  jump = seen.find(spot) else panic("it never stood at the spot")
  expect (F64(jump + 1) * frame).is_near(0.5, frame + 0.03)
  expect distance(seen[jump - 1], lost) < 200.0 * frame + 4.0 and distance(lost, spot) > 90.0
  for i in 1..seen.size {
    expect i == jump or distance(seen[i - 1], seen[i]) < 345.0 * frame
  }

  expect 0.9 <= F64(seen.count(position => position == spot)) * frame <= 1.0
}

// The page stored this when a lost car went back to its last checkpoint. It's a Hatchling that ran
// straight off the first corner of lap 1, and was lost at 0:02.0.
const checkpoint_ghost: [u8] = embed "golden/checkpoint_ghost.json"

test "an older page's best is still shown and raced, and its ghost jumps to the corner's start" {
  set_time_limit(120s)
  tab = open_title(frame_rate: planned_rate)
  store_times(tab, [(:hatchling, 90.8166666666645)])
  store_ghost(tab, :hatchling, checkpoint_ghost.utf8_lossy())
  tab.reload()
  expect tab.is_visible("best 1:30.8")

  start(tab, :hatchling)
  wait(3700ms)
  expect distance(drawn(tab, ".ghost").position, Vector { x: 262.0 }) < 4.0
  for _ in 0..9 {
    wait(100ms)
    expect transform_of(tab, ".ghost") == "translate(100 0) rotate(0.0)"
  }
}

test "the ghost stands through a pause, drives on while the car is lost, and waits at the finish" {
  set_time_limit(360s)
  best = planned_run(:hatchling)
  tab = race(best)
  var game = Game(:hatchling)
  play_until(tab, edit game, 5, :driving)
  while game.lap.progress.passed < 7 { play_frame(tab, edit game, game.lap.stretch().turn) }

  before = drawn(tab, ".ghost")
  tab.press("p")
  wait(10s)
  expect drawn(tab, ".ghost") == before
  tab.click("Keep driving")
  for _ in 0..8 {
    wait(100ms)
    expect drawn(tab, ".ghost") == before
  }

  // The eighth stretch nearly touches the twelfth, which the car swerves onto.
  for _ in 0..3 { play_frame(tab, edit game, :left) }
  var has_crossed_later = false, has_waited = false
  while game.lap.progress.passed == 7 {
    expect text_of(tab, ".to-best strong") == "0.0"
    was = drawn(tab, ".ghost").position
    play_frame(tab, edit game, if has_waited { game.lap.stretch().turn } else { none })
    expect distance(was, drawn(tab, ".ghost").position) > 15.0
    if game.lap.track.stretches[11].covers(drawn(tab, ".car").position) { has_crossed_later = true }
    if tab.count(css(".car.waiting")) == 1 { has_waited = true }
  }

  seconds_lost = game.recordings[4].splits[7] - best.recordings[4].splits[7]
  expect has_crossed_later and has_waited and seconds_lost.is_near(1.76, 0.01)
  expect text_of(tab, ".to-best strong") == wording.gap(seconds_lost)

  finish = game.lap.track.stretches[32].end.center.vector()
  while game.lap.progress.passed < 30 { play_frame(tab, edit game, game.lap.stretch().turn) }
  waiting = drawn(tab, ".ghost")
  expect distance(waiting.position, finish) < 36.0
  play_until(tab, edit game, 5, :finished)
  expect drawn(tab, ".ghost") == waiting
  play_until(tab, edit game, 6, :ready)
  expect transform_of(tab, ".ghost") == transform_of(tab, ".car") == "translate(30 0) rotate(0.0)"
}

test "a ghost that's still out on the lap stops when the car finishes" {
  set_time_limit(120s)
  tab = race(planned_run(:hatchling, idle_frames: 40))
  var game = Game(:hatchling)
  play_until(tab, edit game, 1, :finished)
  stopped = drawn(tab, ".ghost")
  wait(1s)
  expect drawn(tab, ".ghost") == stopped and tab.is_visible("Lap 1 in 0:02.2")
}
