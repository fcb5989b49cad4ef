// When the browser asks before the page is left. What happens if you stay is in pause.tests.
import test_tabs { open_tab, wait }
import ./driver { RunPoint, drive_until, give_up, open_and_start, reload_asks, run_at, start }
import ./reader { is_pulling_back }

with test_tabs

test "the title screen doesn't ask before a reload, even after a run is given up" {
  expect not reload_asks(open_tab("/", browser: "new"))

  tab = open_and_start(:dragon)
  give_up(tab)
  expect not reload_asks(tab)
}

test "a reload asks at any point of a run, paused or not" {
  set_time_limit(120s)
  expect reload_asks(run_at(each(RunPoint.all)))
}

test "the browser's Back button asks before it leaves a run" {
  tab = open_tab("/?before")
  tab.visit("/")
  tab.click("Mute")
  start(tab, :dragon)
  tab.back()
  expect tab.browser_messages() == ["Leave site?"]
}

test "a reload still asks in the last moment of the pull-back" {
  set_time_limit(360s)
  tab = open_and_start(:hatchling, frame_rate: 20)
  drive_until(tab, () => is_pulling_back(tab))
  wait(4800ms)
  expect is_pulling_back(tab) and reload_asks(tab)
}
