import test_tabs { becomes_true, wait }
import ./driver { open_and_start, pads }
import ./reader { lit_pad }

with test_tabs

test "a finger on the left half takes the car round the first corner" {
  set_time_limit(120s)
  tab = open_and_start(:dragon, frame_rate: 10)
  wait(2200ms)
  tab.finger_down(pads, 300.0, 400.0)
  expect becomes_true(2s, () => tab.is_visible("1 of 1 turn linked"))
}

test "the newer of two fingers steers, a finger can slide across, and an interruption lets go" {
  tab = open_and_start(:dragon, frame_rate: 4)
  tab.finger_down(pads, 300.0, 400.0)
  tab.finger_down(pads, 900.0, 400.0, finger: 2)
  expect lit_pad(tab) == "right"
  tab.finger_up(finger: 2)
  expect lit_pad(tab) == "left"
  tab.finger_move(pads, 800.0, 400.0)
  expect lit_pad(tab) == "right"
  tab.cancel_touch()
  expect lit_pad(tab) == ""
}

test "the mouse steers only while its button is down" {
  tab = open_and_start(:dragon, frame_rate: 4)
  tab.point_at(pads, 900.0, 400.0)
  expect lit_pad(tab) == ""
  tab.pointer_down()
  expect lit_pad(tab) == "right"
  tab.pointer_up()
  expect lit_pad(tab) == ""
}
