// Pausing and resuming, by each thing that can do it, and what a pause does to the controls.
import test_tabs { BrowserTab, becomes_true, css, open_tab, role, wait }
import ./driver {
  RunPoint, drive_until, open_and_start, pads, reload_asks, run_at, ways_to_screens,
}
import ./reader {
  is_muted, is_pulling_back, lit_pad, run_as_shown, screen_of, text_of, transform_of,
}

with test_tabs

test "a pause stops the car and the clock, and they wait a moment before going on" {
  tab = open_and_start(:dragon)
  wait(2s)
  tab.press("escape")
  before = (transform_of(tab, ".car"), tab.texts(role(:timer)))
  wait(5s)
  tab.click("Keep driving")
  wait(700ms)
  expect (transform_of(tab, ".car"), tab.texts(role(:timer))) == before
  wait(400ms)
  expect transform_of(tab, ".car") != before.0 and tab.texts(role(:timer)) != before.1
}

test "pausing again while the game is resuming keeps it paused" {
  tab = open_and_start(:dragon)
  for _ in 0..3 { tab.press("p") }
  wait(5s)
  expect tab.is_visible("Keep driving") and tab.texts(role(:timer)) == ["0:00.0"]
}

test "P pauses, and P again goes on" {
  tab = open_and_start(:dragon)
  tab.press("p")
  expect tab.is_visible("Keep driving")
  tab.press("p")
  wait(3s)
  expect not tab.is_visible("Keep driving") and tab.texts(role(:timer)) != ["0:00.0"]
}

test "holding Escape a moment too long doesn't undo the pause" {
  tab = open_and_start(:dragon)
  tab.key_down("escape")
  tab.key_repeat("escape")
  tab.key_up("escape")
  wait(5s)
  expect tab.is_visible("Keep driving") and tab.texts(role(:timer)) == ["0:00.0"]
}

test "Control with P, which prints, doesn't end a pause" {
  tab = open_and_start(:dragon)
  tab.press("p")
  tab.press("ctrl+p")
  expect tab.is_visible("Keep driving")
}

test "a shortcut flips its own switch once for each press, paused or not, however long it's held" {
  set_time_limit(120s)
  tab = open_and_start(:dragon, frame_rate: 4)
  var screen = "driving", should_be_muted = true

  // Each key comes both in and out of a pause, and Escape comes just after resuming too.
  for key in ["m", "p", "m", "p", "escape", "escape"] {
    for modifier in ["ctrl", "alt", "meta"] {
      if key != "escape" { tab.press("{modifier}+{key}") }
    }

    expect screen_of(tab) == screen and is_muted(tab) == should_be_muted
    if key == "m" {
      should_be_muted = not should_be_muted
    } else {
      screen = if screen == "Paused" { "driving" } else { "Paused" }
    }

    tab.key_down(key)
    for _ in 0..3 {
      expect screen_of(tab) == screen and is_muted(tab) == should_be_muted
      tab.key_repeat(key)
    }

    tab.key_up(key)
    wait(250ms)
    expect screen_of(tab) == screen and is_muted(tab) == should_be_muted
  }
}

// `press` would hold Shift for a capital, but `key_down` sends it alone, as Caps Lock does.
test "P and M work with Caps Lock on" {
  tab = open_and_start(:dragon)
  for (key, screen, should_be_muted) in [
    ("P", "Paused", true), ("M", "Paused", false), ("P", "driving", false),
  ] {
    tab.key_down(key)
    tab.key_up(key)
    expect screen_of(tab) == screen and is_muted(tab) == should_be_muted
  }

  wait(3s)
  expect tab.texts(role(:timer)) != ["0:00.0"]
}

test "a key that's let go during a pause isn't stuck down" {
  tab = open_and_start(:dragon)
  tab.key_down("right")
  tab.click("Pause")
  tab.key_up("right")
  tab.press("escape")
  wait(3s)
  expect transform_of(tab, ".car").ends_with(" 0) rotate(0.0)")
  expect transform_of(tab, ".car") != "translate(30 0) rotate(0.0)"
}

test "a key that's held through a pause goes on steering, and its corner is linked" {
  tab = open_and_start(:dragon)
  wait(2300ms)
  tab.key_down("left")
  wait(300ms)
  for _ in 0..2 { tab.press("p") }
  expect becomes_true(3s, () => tab.is_visible("1 of 1 turn linked"))
}

test "a finger that's lifted during a pause isn't stuck down" {
  tab = open_and_start(:dragon, frame_rate: 4)
  tab.finger_down(pads, 300.0, 400.0)
  expect lit_pad(tab) == "left"
  tab.press("p")
  tab.finger_up()
  tab.press("p")
  expect tab.is_visible(pads) and lit_pad(tab) == ""
}

test "a finger that has only just landed doesn't resume the run by being lifted" {
  set_time_limit(120s)
  tab = open_and_start(:dragon, frame_rate: 4)

  // Two fingers outside the menu make no click, which leaves the dialog waiting for one.
  tab.press("p")
  for finger in 1..=2 {
    tab.finger_down(css("dialog"), 100.0 * F64(finger), -50.0, finger: finger)
  }

  for finger in 1..=2 { tab.finger_up(finger: finger) }
  tab.press("p")

  tab.finger_down(pads, 300.0, 400.0)
  tab.press("p")
  tab.finger_up()
  expect tab.is_visible("Keep driving")
}

test "switching to another tab pauses the run, and lets go of the keys" {
  tab = open_and_start(:dragon)
  tab.key_down("left")
  tab.hide()
  wait(5s)
  tab.show()
  expect tab.is_visible("Keep driving")
  tab.click("Keep driving")
  expect tab.is_visible(css(".pads")) and lit_pad(tab) == ""
}

// This event is all that a page hears when the browser asks before leaving, and the player stays.
fn ask_and_stay(tab: BrowserTab) {
  frontmost = if tab.count(css(".pause")) == 1 { ".pause" } else { "main" }
  tab.fire_event(css(frontmost), "beforeunload")
}

test "refusing to leave, at any point of a run, pauses it where it was, and a reload asks again" {
  set_time_limit(120s)
  tab = run_at(each(RunPoint.all))
  before = run_as_shown(tab)
  ask_and_stay(tab)
  wait(5s)
  expect tab.is_visible("Keep driving") and run_as_shown(tab) == before
  expect reload_asks(tab)
}

test "refusing to leave the page keeps the question of giving up on show, and a reload asks again" {
  tab = open_and_start(:dragon)
  for button in ["Pause", "Give up this run"] { tab.click(button) }
  ask_and_stay(tab)
  wait(10s)
  expect tab.is_visible("Give up this run?") and reload_asks(tab)
}

test "a key that's let go while the browser asks before leaving isn't stuck down" {
  tab = open_and_start(:dragon)
  tab.key_down("left")
  expect lit_pad(tab) == "left"
  ask_and_stay(tab)
  tab.click("Keep driving")
  expect tab.is_visible(css(".pads")) and lit_pad(tab) == ""
}

test "a run goes on to its finish after a refusal to leave in lap 4, and its results don't ask" {
  set_time_limit(360s)
  tab = open_and_start(:hatchling, frame_rate: 20)
  drive_until(tab, () => text_of(tab, ".checkpoint-count") == "8 of 17 checkpoints")
  before = run_as_shown(tab)
  expect text_of(tab, "h1") == "Lap 4 of 6" and text_of(tab, ".chain strong") == "×7"
  expect before.size > 2
  for _ in 0..2 {
    ask_and_stay(tab)
    wait(5s)
    expect tab.is_visible("Keep driving") and run_as_shown(tab) == before
  }

  tab.click("Keep driving")
  drive_until(tab, () => is_pulling_back(tab))

  // The pull-back can't be paused, so it goes on.
  ask_and_stay(tab)
  expect is_pulling_back(tab) and not tab.is_visible("Keep driving")
  wait(5500ms)
  [time, links] = tab.texts(css(".totals dd")) else panic("there should be two totals")
  expect links == "120 of 120"

  expect not reload_asks(tab)
  expect tab.is_visible("best {time}") and not tab.is_visible("Your last dragon")
}

test "in a pause Mute is where it was and leaves the run paused, and a click on the mat resumes" {
  set_time_limit(120s)
  tab = open_tab("/")
  tab.set_frame_rate(10)
  tab.click("Start driving")
  wait(2s)
  place = tab.bounding_box("Mute")
  tab.click("Pause")
  before = run_as_shown(tab)
  for should_be_muted in [true, false] {
    tab.click("Mute")
    wait(2s)
    expect is_muted(tab) == should_be_muted and tab.bounding_box("Mute") == place
    expect screen_of(tab) == "Paused" and run_as_shown(tab) == before
  }

  tab.point_at(css("dialog"), -200.0, 0.0)
  tab.pointer_down()
  tab.pointer_up()
  wait(2s)
  expect screen_of(tab) == "driving" and run_as_shown(tab) != before and not is_muted(tab)
}

type MutePress = click | tap | enter | m

test "on every screen of a run, Mute has one place, and any press of it flips the sound alone" {
  set_time_limit(120s)
  tab = open_and_start(:dragon, frame_rate: 4)
  tab.resize(320, 568)
  place = tab.bounding_box("Mute")
  for button in each(ways_to_screens) { tab.click(button) }
  screen = screen_of(tab)
  for press in MutePress.all {
    was_muted = is_muted(tab)
    match press {
      :click => tab.click("Mute")
      :tap => tab.tap("Mute")
      :enter => tab.press_in("Mute", "enter")
      :m => tab.press("m")
    }

    wait(1s)
    expect is_muted(tab) != was_muted and tab.bounding_box("Mute") == place
    expect screen_of(tab) == screen and lit_pad(tab) == ""
  }
}
