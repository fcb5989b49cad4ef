// Helpers for page tests, which play the game as a person would. Those that read the page are in
// reader.tests.
import test_tabs { BrowserTab, css, open_tab, wait }
import ./game { Breed, Game, Phase }
import ./ghost
import ./reader { is_muted, text_of }
import ./turns { Turn }

// A planned run has this many frames a second, so its page has to have as many.
pub const planned_rate = 10

pub const pads = css(".pads")

// Opens the title screen, muted. Sound would move the test to Chromium, which is far slower.
pub fn open_title(frame_rate: Int = 60) -> BrowserTab {
  tab = open_tab("/")
  tab.set_frame_rate(frame_rate)
  if not is_muted(tab) { tab.click("Mute") }
  tab
}

// Starts a run from the title screen.
pub fn start(tab: BrowserTab, breed: Breed) {
  for button in [breed.title, "Start driving"] { tab.click(button) }
}

// Both of those at once, for a test that has nothing to do on the title screen.
pub fn open_and_start(breed: Breed, frame_rate: Int = 60) -> BrowserTab {
  tab = open_title(frame_rate: frame_rate)
  start(tab, breed)
  tab
}

pub fn give_up(tab: BrowserTab) {
  for button in ["Pause", "Give up this run", "Give up"] { tab.click(button) }
}

// Reloads the page, and returns whether the browser asked first. A test's tab always agrees to go.
pub fn reload_asks(tab: BrowserTab) -> Bool {
  asked = tab.browser_messages().size
  tab.reload()
  tab.browser_messages()[asked..] == ["Leave site?"]
}

// Each of these is the buttons that lead from a new run to one of its screens.
pub const ways_to_screens: List<List<Text>> = [
  [],
  ["Pause"],
  ["Pause", "Keep driving"],
  ["Pause", "Give up this run"],
  ["Pause", "Give up this run", "Go back"],
]

// Holds one key for a while.
pub fn hold(tab: BrowserTab, key: Str, time: Duration) {
  tab.key_down(key)
  wait(time)
  tab.key_up(key)
}

// Holds the key that the first pace note calls for, until `is_done`. It looks twenty times a
// second.
pub fn drive_until(tab: BrowserTab, is_done: fn() -> Bool) {
  var held: Text? = none
  while not is_done() {
    wanted = ["left", "right"]
      .first_where(side => tab.count(css(".pace-notes .now.{side}")) == 1)
      .map(side => "{side}")
    if wanted != held {
      if wanted is some(key) { tab.key_down(key) }
      if held is some(key) { tab.key_up(key) }
      held = wanted
    }

    wait(50ms)
  }

  if held is some(key) { tab.key_up(key) }
}

pub fn drive_to_banner(tab: BrowserTab, words: Str) {
  drive_until(tab, () => text_of(tab, ".banner").contains(words))
}

pub fn drive_to_the_end(tab: BrowserTab) {
  tab.set_frame_rate(20)
  drive_until(tab, () => tab.count(css(".finale")) == 1)
}

pub type RunPoint = ready | driving | paused | resuming | finished | unfolding

// Opens the page, and takes a new run to this point.
pub fn run_at(point: RunPoint) -> BrowserTab {
  tab = open_and_start(:dragon, frame_rate: 20)
  match point {
    :ready => {}
    :driving => wait(2s)
    :paused => tab.press("p")
    :resuming => for _ in 0..2 { tab.press("p") }
    :finished => drive_to_banner(tab, "Lap 1 in")
    :unfolding => drive_to_banner(tab, "new turn")
  }

  tab
}

// The run that `drive_hatchling_by_plan` comes to, and the same for the other sizes.
pub fn planned_run(breed: Breed, idle_frames: Int = 0) -> Game {
  var game = Game(breed)
  for _ in 0..idle_frames { game.advance(none, 0.1) }
  while game.phase != :over { game.autoplay(0.1) }
  game
}

// Each question to a page is slow, so this works out a whole run's steering first. Each hold lasts
// for a number of frames.
fn planned_holds(idle_frames: Int) -> List<(Turn?, Int)> {
  var game = Game(:hatchling), holds: List<(Turn?, Int)> = [(none, idle_frames)]
  for _ in 0..idle_frames { game.advance(none, 0.1) }
  while game.phase != :over {
    turn = game.lap.stretch().turn
    if holds[holds.size - 1].0 != turn { holds.push((turn, 0)) }
    holds[holds.size - 1].1 += 1
    game.advance(turn, 0.1)
  }

  holds
}

// Drives a Hatchling that has just been started, at `planned_rate`, to its results. It doesn't
// steer for the first `idle_frames`, so 40 or more make it miss a corner and take longer.
pub fn drive_hatchling_by_plan(tab: BrowserTab, idle_frames: Int = 0) {
  // A test's page draws a frame after each click and each wait, so the keys change just as planned.
  for (turn, frames) in planned_holds(idle_frames) {
    if turn is some(side) { hold(tab, side.name, 100ms * frames) } else { wait(100ms * frames) }
  }

  wait(1050ms)
}

// Goes from the title screen to a Hatchling's results.
pub fn finish_hatchling(tab: BrowserTab, idle_frames: Int = 0) {
  start(tab, :hatchling)
  drive_hatchling_by_plan(tab, idle_frames: idle_frames)
}

// Plays a tenth of a second both on the page and in `game`, which tells a test where the page is.
pub fn play_frame(tab: BrowserTab, edit game: Game, steering: Turn?) {
  if steering is some(side) { hold(tab, side.name, 100ms) } else { wait(100ms) }
  game.advance(steering, 0.1)
}

// Drives cleanly, both on the page and in `game`, to this phase of this lap.
pub fn play_until(tab: BrowserTab, edit game: Game, lap: Int, phase: Phase) {
  while game.lap_number() != lap or game.phase != phase {
    play_frame(tab, edit game, game.lap.stretch().turn)
  }
}

// Replaces all of the browser's best times, as another tab would.
pub fn store_times(tab: BrowserTab, times: [(Breed, F64)], is_heard: Bool = true) {
  fields = times.map(((breed, seconds)) => "\"{breed.name}\":{seconds}").join(",")
  tab.store(:local, "dragon-records", `{"best_seconds":{` + fields + `}}`, is_heard: is_heard)
}

pub fn store_ghost(tab: BrowserTab, breed: Breed, text: Text?, is_heard: Bool = true) {
  tab.store(:local, "dragon-ghost-{breed.name}", text, is_heard: is_heard)
}

// Leaves a finished run's time and its ghost.
pub fn store_best(tab: BrowserTab, best: Game, is_heard: Bool = true) {
  store_times(tab, [(best.breed, best.seconds())], is_heard: is_heard)
  store_ghost(tab, best.breed, ghost.text_for(best), is_heard: is_heard)
}
