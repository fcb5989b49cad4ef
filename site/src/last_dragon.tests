// "Your last dragon", which brings back the results of the last run that was finished.
import test_tabs { BrowserTab, css, wait }
import ./driver {
  drive_hatchling_by_plan, drive_to_banner, finish_hatchling, give_up, open_title, planned_rate,
}
import ./reader { best_times, path_of, skids_of, text_of, total_time, transform_of }

with test_tabs

const last_dragon = "Your last dragon"

data Results { words: Text, rows: List<Text>, frame: Text?, car: Text, skids: List<Text> }

fn results(tab: BrowserTab) -> Results {
  Results {
    words: text_of(tab, ".finale h1, .totals dt, .totals dd"),
    rows: tab.texts(css(".laps tbody tr")).filter(row => not row.is_empty()),
    frame: tab.attribute(css(".scene"), "viewBox"),
    car: transform_of(tab, ".car"),
    skids: List.filled_by(6, i => skids_of(tab, i + 1)),
  }
}

test "the last dragon comes back just as it was, and enters no best time" {
  set_time_limit(360s)
  tab = open_title(frame_rate: planned_rate)
  finish_hatchling(tab)
  first = results(tab)
  expect tab.is_visible("your time") and first.rows.size == 6
  tab.click("Save")
  tab.click("Menu")
  expect tab.is_focused("Start driving")

  // With the best time gone, entering it again would show.
  expect tab.stored(:local, "dragon-records") is not none
  tab.store(:local, "dragon-records", none)
  for _ in 0..2 {
    wait(2s)
    tab.click(last_dragon)
    expect results(tab) == first and tab.is_focused("Drive again")
    expect tab.attribute(css("main"), "class") == "dark night"
    wait(6s)
    expect results(tab) == first
    tab.click("Save")
    tab.click("Menu")
  }

  expect tab.stored(:local, "dragon-records") is none
  files = tab.downloads()
  expect files.size == 3 and files.all(file => file == files[0])

  // Its results don't ask before a reload, which is the end of it.
  tab.click(last_dragon)
  tab.reload()
  expect tab.browser_messages().is_empty() and not tab.is_visible(last_dragon)
}

test "a run that's started by mistake, and given up, leaves the last dragon and its words" {
  set_time_limit(360s)
  tab = open_title(frame_rate: planned_rate)
  finish_hatchling(tab, idle_frames: 40)
  slower_time = total_time(tab)
  tab.click("Drive again")
  drive_hatchling_by_plan(tab)
  faster = results(tab)
  expect tab.is_visible("new best, was {slower_time}")

  tab.press("space")
  drive_to_banner(tab, "Lap 2 in")
  give_up(tab)
  tab.click(last_dragon)
  expect results(tab) == faster
}

test "the last dragon keeps its own size, and a slower finish replaces it but not the best time" {
  set_time_limit(360s)
  tab = open_title(frame_rate: planned_rate)
  finish_hatchling(tab)
  (faster, faster_time) = (results(tab), total_time(tab))
  for button in ["Menu", "Elder", last_dragon] { tab.click(button) }
  expect tab.is_visible("Your hatchling, drawn in skids")
  tab.click("Drive again")
  expect text_of(tab, "h1") == "Lap 1 of 6"

  drive_hatchling_by_plan(tab, idle_frames: 40)
  slower = results(tab)
  expect slower != faster and tab.is_visible("your best is {faster_time}")
  tab.click("Menu")
  expect best_times(tab) == ["best {faster_time}"]
  tab.click(last_dragon)
  expect results(tab) == slower
}

test "Your last dragon fits beside Start driving on a phone either way up, and can be seen closer" {
  set_time_limit(360s)
  tab = open_title(frame_rate: planned_rate)

  // A small window is quicker for Chromium to draw.
  tab.resize(480, 360)
  finish_hatchling(tab)
  first = results(tab)
  for (width, height) in [(360, 700), (320, 568), (800, 360), (568, 320)] {
    tab.resize(width, height)
    tab.click("Menu")
    wait(1s)
    (start, last) = (tab.bounding_box("Start driving"), tab.bounding_box(last_dragon))
    expect tab.is_focused("Start driving") and not tab.overflows_horizontally(css(".panel"))
    expect not start.overlaps(last)
    for box in [start, last] {
      expect box.height >= 44.0 and box.y + box.height <= F64(height)
    }

    tab.tap(last_dragon)
    expect results(tab) == first
  }

  tab.click("Look closer")
  for lap in 1..=6 {
    expect path_of(tab, ".close-up g:nth-child({lap}) > .skids") == first.skids[lap - 1]
  }
}
