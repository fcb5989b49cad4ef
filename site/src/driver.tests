// Helpers for page tests, which play the game as a person would.
import test_tabs { BrowserTab, css, open_tab, wait }
import ./game { Breed, Game }
import ./turns { Turn }

// Opens the page and starts a run. Sound would move the test to Chromium, which is far slower.
pub fn start_run(breed: Str = "Dragon") -> BrowserTab {
  tab = open_tab("/")
  tab.click("Mute")
  tab.click(breed)
  tab.click("Start driving")
  tab
}

// Holds one key for a while.
pub fn hold(tab: BrowserTab, key: Str, time: Duration) {
  tab.key_down(key)
  wait(time)
  tab.key_up(key)
}

// The side that the page shows the car being steered to, if any.
pub fn lit_pad(tab: BrowserTab) -> Text {
  ["left", "right"].filter(side => tab.count(css(".pads .held.{side}")) == 1).join("")
}

// The heading of the dialog that's up, or else whether a run is being driven.
pub fn screen_of(tab: BrowserTab) -> Text {
  if tab.count(css(".title")) == 1 { return "title" }
  tab.texts(css("dialog h2")).first() else "driving"
}

pub fn is_muted(tab: BrowserTab) -> Bool {
  tab.attribute(css("[aria-label=Mute]"), "aria-pressed") == "true"
}

pub fn path_of(tab: BrowserTab, selector: Str) -> Text {
  tab.attribute(css(selector), "d") else panic("it has no path")
}

// The transform of the one element that matches.
pub fn transform_of(tab: BrowserTab, selector: Str) -> Text {
  tab.attribute(css(selector), "transform") else panic("it has no transform")
}

// Holds the key that the first pace note calls for, until `is_done`. It looks twenty times a
// second.
pub fn drive_until(tab: BrowserTab, is_done: fn() -> Bool) {
  var held: Text? = none
  while not is_done() {
    wanted = ["left", "right"]
      .first_where(side => tab.count(css(".pace-notes .now.{side}")) == 1)
      .map(side => "{side}")
    if wanted != held {
      if wanted is some(key) { tab.key_down(key) }
      if held is some(key) { tab.key_up(key) }
      held = wanted
    }

    wait(50ms)
  }

  if held is some(key) { tab.key_up(key) }
}

// The run that `drive_hatchling_by_plan` comes to, and the same for the other sizes.
pub fn planned_run(breed: Breed, idle_frames: Int = 0) -> Game {
  var game = Game(breed)
  for _ in 0..idle_frames { game.advance(none, 0.1) }
  while game.phase != :over { game.autoplay(0.1) }
  game
}

// Each question to a page is slow, so this works out a whole run's steering first. Each hold lasts
// for a number of frames.
fn planned_holds(idle_frames: Int) -> List<(Turn?, Int)> {
  var game = Game(:hatchling), holds: List<(Turn?, Int)> = [(none, idle_frames)]
  for _ in 0..idle_frames { game.advance(none, 0.1) }
  while game.phase != :over {
    turn = game.lap.stretch().turn
    if holds[holds.size - 1].0 != turn { holds.push((turn, 0)) }
    holds[holds.size - 1].1 += 1
    game.advance(turn, 0.1)
  }

  holds
}

// Drives a Hatchling that has just been started, at ten frames a second, to its results. It doesn't
// steer for the first `idle_frames`, so 40 or more make it miss a corner and take longer.
pub fn drive_hatchling_by_plan(tab: BrowserTab, idle_frames: Int = 0) {
  // A test's page draws a frame after each click and each wait, so the keys change just as planned.
  for (turn, frames) in planned_holds(idle_frames) {
    if turn is some(side) { hold(tab, side.name, 100ms * frames) } else { wait(100ms * frames) }
  }

  wait(1050ms)
}

// Plays a tenth of a second both on the page and in `game`, which tells a test where the page is.
pub fn play_frame(tab: BrowserTab, edit game: Game, steering: Turn?) {
  if steering is some(side) { hold(tab, side.name, 100ms) } else { wait(100ms) }
  game.advance(steering, 0.1)
}

// Leaves a best time and its ghost in the browser, as another tab would.
pub fn store_best(
  tab: BrowserTab,
  breed: Breed,
  seconds: F64,
  ghost_text: Text?,
  is_heard: Bool = true,
) {
  tab.store(
    :local,
    "dragon-records",
    `{"best_seconds":{` + "\"{breed.name}\":{seconds}}}",
    is_heard: is_heard,
  )
  tab.store(:local, "dragon-ghost-{breed.name}", ghost_text, is_heard: is_heard)
}

// Opens the title screen, muted and at ten frames a second.
pub fn open_title() -> BrowserTab {
  tab = open_tab("/")
  tab.set_frame_rate(10)
  if tab.attribute("Mute", "aria-pressed") != "true" { tab.click("Mute") }
  tab
}

pub fn start(tab: BrowserTab, breed: Breed) {
  for button in [breed.title, "Start driving"] { tab.click(button) }
}

pub fn give_up(tab: BrowserTab) {
  for button in ["Pause", "Give up this run", "Give up"] { tab.click(button) }
}

// The results' "To best" column.
pub fn gap_column(tab: BrowserTab) -> List<Text> { tab.texts(css(".laps td:nth-child(5)")) }

pub fn text_of(tab: BrowserTab, selector: Str) -> Text { tab.texts(css(selector)).join(" | ") }

pub fn drive_to_banner(tab: BrowserTab, words: Str) {
  drive_until(tab, () => text_of(tab, ".banner").contains(words))
}

// The numbers in a path or a viewBox.
pub fn numbers(text: Text?) -> List<F64> {
  (text else "")
    .replace("M", " ")
    .replace("L", " ")
    .words()
    .list()
    .filter_map(word => word.to_float())
}
