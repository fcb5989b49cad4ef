import test_tabs { becomes_true, css, open_blank_tab, open_tab, role, wait }
import ./driver { open_title, planned_rate, start }
import ./reader { best_times, text_of, transform_of }

with test_tabs

test "the title screen plays by itself, and Enter starts a run from the first lap" {
  tab = open_tab("/")
  expect tab.is_visible(role(:img, "A paper track with 63 turns"))
  wait(6s)
  expect tab.is_visible(role(:img, "A paper track with 127 turns"))
  tab.press("m")
  tab.press("enter")
  expect text_of(tab, "h1") == "Lap 1 of 8" and tab.count(css(".marks path")) == 0
}

test "each size of dragon has the laps that it says" {
  for (breed, laps) in [("Hatchling", 6), ("Dragon", 8), ("Elder", 10)] {
    tab = open_tab("/", browser: breed)
    tab.press("m")
    tab.click(breed)
    expect tab.has_text(css(".choice", showing: breed), "{laps} laps")
    tab.click("Start driving")
    expect text_of(tab, "h1") == "Lap 1 of {laps}"
    tab.close()
  }
}

test "on the title screen, the arrows still choose a size" {
  tab = open_tab("/")
  tab.press_in("Dragon", "right")
  expect tab.is_checked("Elder")
}

test "the title screen's own run leaves no last dragon, no best time and no ghost" {
  set_time_limit(360s)
  tab = open_title(frame_rate: planned_rate)
  expect not tab.is_visible("Your last dragon")

  // The mat goes when the run is over, and the finished dragon then stays for five seconds.
  while tab.count(css(".mat-lines")) > 0 { wait(1s) }
  expect tab.count(css(".portrait")) == 1
  expect not tab.is_visible("Your last dragon") and best_times(tab).is_empty()
  expect becomes_true(6s, () => tab.count(css(".portrait")) == 0)
  expect not tab.is_visible("Your last dragon") and best_times(tab).is_empty()
  expect tab.stored_keys(:local) == ["dragon-muted"]
}

test "with reduced motion the title screen's run stands still, and a run can still be driven" {
  set_time_limit(120s)
  tab = open_blank_tab()
  tab.set_reduced_motion(true)
  tab.visit("/")
  tab.set_frame_rate(10)
  car = transform_of(tab, ".car")
  wait(10s)
  expect tab.is_visible(role(:img, "A paper track with 63 turns"))
  expect transform_of(tab, ".car") == car

  start(tab, :hatchling)
  wait(2200ms)
  tab.key_down("left")
  expect becomes_true(2s, () => tab.is_visible("1 of 1 turn linked"))
}
