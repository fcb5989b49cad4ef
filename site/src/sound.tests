import test_tabs { becomes_true, open_tab, role, wait }
import ./reader { is_muted }

with test_tabs

test "the sound can be muted by its button or by M, and stays that way" {
  tab = open_tab("/")
  expect tab.is_visible(role(:button, "Mute")) and not is_muted(tab)
  tab.press("m")
  tab.reload()
  expect is_muted(tab)
  tab.click("Mute")
  expect not is_muted(tab)
}

test "a lap can be driven with the sound on" {
  set_time_limit(120s)
  tab = open_tab("/")
  tab.set_frame_rate(10)
  tab.click("Start driving")
  for _ in 0..2 { tab.click("Mute") }
  wait(2200ms)
  tab.key_down("left")
  expect becomes_true(2s, () => tab.is_visible("1 of 1 turn linked"))
}
