import test_tabs { BrowserTab, css, wait }
import ./driver { open_and_start, pads }
import ./reader { is_muted, lit_pad, screen_of }

with test_tabs

fn start_on_a_phone() -> BrowserTab {
  tab = open_and_start(:dragon, frame_rate: 10)
  tab.resize(390, 664)
  tab
}

// The thumb is finger 1.
fn tap_with_another_finger(tab: BrowserTab, button: Str) {
  tab.finger_down(button, 20.0, 20.0, finger: 2)
  tab.finger_up(finger: 2)
}

test "Mute and Pause work while a thumb steers, and lifting it then presses nothing" {
  set_time_limit(120s)
  tab = start_on_a_phone()
  tab.click("Mute")
  wait(2200ms)
  tab.finger_down(pads, 80.0, 400.0)
  wait(300ms)
  tap_with_another_finger(tab, "Mute")
  for _ in 0..4 {
    expect is_muted(tab) and lit_pad(tab) == "left"
    wait(100ms)
  }

  tap_with_another_finger(tab, "Pause")
  expect screen_of(tab) == "Paused"
  tab.finger_up()
  wait(2s)
  expect screen_of(tab) == "Paused" and is_muted(tab)
}

// Every button on every screen of a run, and the screen that it leads to.
const tour: List<(Text, Text)> = [
  ("Mute", "driving"),
  ("Pause", "Paused"),
  ("Mute", "Paused"),
  ("Give up this run", "Give up this run?"),
  ("Mute", "Give up this run?"),
  ("Go back", "Paused"),
  ("Keep driving", "driving"),
  ("Pause", "Paused"),
  ("Give up this run", "Give up this run?"),
  ("Give up", "title"),
]

// What the thumb does. It may come and go with each tap, before the finger lands or just after.
type Thumb = stays_up | stays_down | lands_first | lands_on_dialog | lands_second

// A thumb never keeps still, and a browser may take that for the start of a scroll.
fn put_thumb_down(tab: BrowserTab, is_on_dialog: Bool = false) {
  (target, y) = if screen_of(tab) == "driving" {
    (pads, 600.0)
  } else {
    (css("dialog"), if is_on_dialog { 20.0 } else { 380.0 })
  }

  tab.finger_down(target, 15.0, y)
  tab.finger_move(target, 15.0, y + 40.0)
}

test "each button of a run counts a tap once and doesn't steer, whatever the thumb does" {
  set_time_limit(120s)
  thumb = each(Thumb.all)
  tab = start_on_a_phone()
  var should_be_muted = true
  if thumb == :stays_down { put_thumb_down(tab) }
  for (button, screen) in tour {
    if thumb == :lands_first { put_thumb_down(tab) }
    if thumb == :lands_on_dialog { put_thumb_down(tab, is_on_dialog: true) }
    steering = lit_pad(tab)
    tab.finger_down(button, 20.0, 20.0, finger: 2)
    expect lit_pad(tab) == steering
    if thumb == :lands_second { put_thumb_down(tab) }
    tab.finger_up(finger: 2)
    if thumb is not :stays_up | :stays_down { tab.finger_up() }
    if button == "Mute" { should_be_muted = not should_be_muted }
    wait(100ms)
    expect screen_of(tab) == screen and is_muted(tab) == should_be_muted
  }
}

test "a thumb that was steering presses nothing, wherever it's lifted during a pause" {
  set_time_limit(120s)
  tab = start_on_a_phone()
  for button in ["Mute", "Keep driving", "Give up this run"] {
    put_thumb_down(tab)
    tap_with_another_finger(tab, "Pause")
    tab.finger_move(button, 20.0, 20.0)
    tab.finger_up()
    expect screen_of(tab) == "Paused" and is_muted(tab)
    tab.press("p")
  }
}

test "a finger that slides off a button, or is interrupted, doesn't press it" {
  set_time_limit(120s)
  tab = start_on_a_phone()
  tab.finger_down("Pause", 20.0, 20.0)
  tab.finger_move("Pause", -100.0, 200.0)
  expect lit_pad(tab) == ""
  tab.finger_up()
  tab.finger_down("Pause", 20.0, 20.0)
  tab.cancel_touch()
  expect screen_of(tab) == "driving"
}

test "a finger that's lifted 15 pixels left of Pause doesn't press it, and one 5 pixels left does" {
  set_time_limit(120s)
  tab = start_on_a_phone()
  for (x, screen) in [(-15.0, "driving"), (-5.0, "Paused")] {
    tab.finger_down("Pause", 20.0, 20.0)
    tab.finger_move("Pause", x, 20.0)
    tab.finger_up()
    expect screen_of(tab) == screen
  }
}
