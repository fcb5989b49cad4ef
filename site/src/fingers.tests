import test_tabs { BrowserTab, css, wait }
import ./driver { is_muted, lit_pad, screen_of, start_run }

with test_tabs

const pads = css(".pads")

fn start_on_a_phone() -> BrowserTab {
  tab = start_run()
  tab.set_frame_rate(10)
  tab.resize(390, 664)
  tab
}

// The thumb is finger 1.
fn tap_with_another_finger(tab: BrowserTab, button: Str) {
  tab.finger_down(button, 20.0, 20.0, finger: 2)
  tab.finger_up(finger: 2)
}

test "Mute and Pause work while a thumb steers, and lifting it then presses nothing" {
  set_time_limit(120s)
  tab = start_on_a_phone()
  tab.click("Mute")
  wait(2200ms)
  tab.finger_down(pads, 80.0, 400.0)
  wait(300ms)
  tap_with_another_finger(tab, "Mute")
  for _ in 0..4 {
    expect is_muted(tab) and lit_pad(tab) == "left"
    wait(100ms)
  }

  tap_with_another_finger(tab, "Pause")
  expect screen_of(tab) == "Paused"
  tab.finger_up()
  wait(2s)
  expect screen_of(tab) == "Paused" and is_muted(tab)
}
