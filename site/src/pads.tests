import test_tabs { becomes_true, css, wait }
import ./driver { lit_pad, open_and_start }

with test_tabs

const pads = css(".pads")

test "a finger on the left half takes the car round the first corner" {
  set_time_limit(120s)
  tab = open_and_start(:dragon, frame_rate: 10)
  wait(2200ms)
  tab.finger_down(pads, 300.0, 400.0)
  expect becomes_true(2s, () => tab.is_visible("1 of 1 turn linked"))
}

test "the newer of two fingers steers, a finger can slide across, and an interruption lets go" {
  tab = open_and_start(:dragon, frame_rate: 4)
  tab.finger_down(pads, 300.0, 400.0)
  tab.finger_down(pads, 900.0, 400.0, finger: 2)
  expect lit_pad(tab) == "right"
  tab.finger_up(finger: 2)
  expect lit_pad(tab) == "left"
  tab.finger_move(pads, 800.0, 400.0)
  expect lit_pad(tab) == "right"
  tab.cancel_touch()
  expect lit_pad(tab) == ""
}

test "the mouse steers only while its button is down" {
  tab = open_and_start(:dragon, frame_rate: 4)
  tab.point_at(pads, 900.0, 400.0)
  expect lit_pad(tab) == ""
  tab.pointer_down()
  expect lit_pad(tab) == "right"
  tab.pointer_up()
  expect lit_pad(tab) == ""
}

test "a finger that's lifted during a pause isn't stuck down" {
  tab = open_and_start(:dragon, frame_rate: 4)
  tab.finger_down(pads, 300.0, 400.0)
  expect lit_pad(tab) == "left"
  tab.press("p")
  tab.finger_up()
  tab.press("p")
  expect tab.is_visible(pads) and lit_pad(tab) == ""
}

test "a finger that has only just landed doesn't resume the run by being lifted" {
  set_time_limit(120s)
  tab = open_and_start(:dragon, frame_rate: 4)

  // Two fingers outside the menu make no click, which leaves the dialog waiting for one.
  tab.press("p")
  for finger in 1..=2 {
    tab.finger_down(css("dialog"), 100.0 * F64(finger), -50.0, finger: finger)
  }

  for finger in 1..=2 { tab.finger_up(finger: finger) }
  tab.press("p")

  tab.finger_down(pads, 300.0, 400.0)
  tab.press("p")
  tab.finger_up()
  expect tab.is_visible("Keep driving")
}
