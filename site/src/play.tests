import test_tabs { BrowserTab, css, open_tab, wait }
import ./driver {
  drive_to_banner, drive_until, give_up, lit_pad, open_and_start, run_as_shown, text_of,
}

with test_tabs

// Reloads the page, and returns whether the browser asked first. A test's tab always agrees to go.
fn reload_asks(tab: BrowserTab) -> Bool {
  asked = tab.browser_messages().size
  tab.reload()
  tab.browser_messages()[asked..] == ["Leave site?"]
}

// This event is all that a page hears when the browser asks, and the player stays.
fn ask_and_stay(tab: BrowserTab) {
  frontmost = if tab.count(css(".pause")) == 1 { ".pause" } else { "main" }
  tab.fire_event(css(frontmost), "beforeunload")
}

fn is_pulling_back(tab: BrowserTab) -> Bool { tab.count(css(".stage.sliding")) == 1 }

test "the title screen doesn't ask before a reload, even after a run is given up" {
  expect not reload_asks(open_tab("/", browser: "new"))

  tab = open_and_start(:dragon)
  give_up(tab)
  expect not reload_asks(tab)
}

test "staying leaves the question of giving up as it was, and a reload asks again" {
  tab = open_and_start(:dragon)
  for button in ["Pause", "Give up this run"] { tab.click(button) }
  ask_and_stay(tab)
  wait(10s)
  expect tab.is_visible("Give up this run?") and reload_asks(tab)
}

type Point = ready | driving | paused | resuming | finished | unfolding

fn run_at(point: Point) -> BrowserTab {
  tab = open_and_start(:dragon, frame_rate: 20)
  match point {
    :ready => {}
    :driving => wait(2s)
    :paused => tab.press("p")
    :resuming => for _ in 0..2 { tab.press("p") }
    :finished => drive_to_banner(tab, "Lap 1 in")
    :unfolding => drive_to_banner(tab, "new turn")
  }

  tab
}

test "staying at any point of a run leaves it paused where it was, and a reload asks again" {
  set_time_limit(120s)
  tab = run_at(each(Point.all))
  before = run_as_shown(tab)
  ask_and_stay(tab)
  wait(5s)
  expect tab.is_visible("Keep driving") and run_as_shown(tab) == before
  expect reload_asks(tab)
}

test "a reload asks at any point of a run, paused or not" {
  set_time_limit(120s)
  expect reload_asks(run_at(each(Point.all)))
}

test "going back from a run asks too" {
  tab = open_tab("/?before")
  tab.visit("/")
  tab.click("Mute")
  driver.start(tab, :dragon)
  tab.back()
  expect tab.browser_messages() == ["Leave site?"]
}

test "a key that's let go while the browser asks isn't stuck down" {
  tab = open_and_start(:dragon)
  tab.key_down("left")
  expect lit_pad(tab) == "left"
  ask_and_stay(tab)
  tab.click("Keep driving")
  expect tab.is_visible(css(".pads")) and lit_pad(tab) == ""
}

test "a run goes on to its finish after staying in lap 4, and its results don't ask" {
  set_time_limit(360s)
  tab = open_and_start(:hatchling, frame_rate: 20)
  drive_until(tab, () => text_of(tab, ".checkpoint-count") == "8 of 17 checkpoints")
  before = run_as_shown(tab)
  expect text_of(tab, "h1") == "Lap 4 of 6" and text_of(tab, ".chain strong") == "×7"
  expect before.size > 2
  for _ in 0..2 {
    ask_and_stay(tab)
    wait(5s)
    expect tab.is_visible("Keep driving") and run_as_shown(tab) == before
  }

  tab.click("Keep driving")
  drive_until(tab, () => is_pulling_back(tab))

  // The pull-back can't be paused, so it goes on.
  ask_and_stay(tab)
  expect is_pulling_back(tab) and not tab.is_visible("Keep driving")
  wait(5500ms)
  [time, links] = tab.texts(css(".totals dd")) else panic("there should be two totals")
  expect links == "120 of 120"

  expect not reload_asks(tab)
  expect tab.is_visible("best {time}") and not tab.is_visible("Your last dragon")
}

test "a reload still asks in the last moment of the pull-back" {
  set_time_limit(360s)
  tab = open_and_start(:hatchling, frame_rate: 20)
  drive_until(tab, () => is_pulling_back(tab))
  wait(4800ms)
  expect is_pulling_back(tab) and reload_asks(tab)
}
