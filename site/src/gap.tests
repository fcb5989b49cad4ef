import test_tabs { BrowserTab, css, wait }
import ./driver {
  drive_hatchling_by_plan, drive_to_banner, finish_hatchling, give_up, open_and_start, open_title,
  planned_rate, planned_run, play_frame, start, store_ghost, store_times,
}
import ./game { Game }
import ./ghost { retimed, text_of_laps }
import ./reader { gap_column, text_of }
import ./wording { clock }

with test_tabs

// Stores a best whose laps the planned run is this much slower than, and returns its time.
fn store_best_with_gaps(tab: BrowserTab, gaps: [F64]) -> F64 {
  mine = planned_run(:hatchling)
  laps = retimed(mine, mine.results.map(row => row.seconds - gaps[row.lap - 1]))
  seconds = laps.sum(lap => lap.seconds())
  store_times(tab, [(:hatchling, seconds)])
  store_ghost(tab, :hatchling, text_of_laps(laps))
  seconds
}

// The gauge, with the class that gives its color.
fn gauge(tab: BrowserTab) -> Text {
  "{text_of(tab, ".to-best strong")} {tab.attribute(css(".to-best .gap"), "class") else ""}"
}

test "with no ghost, there's no gauge, no gap in a banner and no column" {
  set_time_limit(360s)
  tab = open_and_start(:hatchling, frame_rate: planned_rate)
  var game = Game(:hatchling)
  while game.phase != :over {
    play_frame(tab, edit game, game.lap.stretch().turn)
    if game.phase == :finished {
      expect tab.count(css(".gap, .ghost")) == 0 and tab.count(css(".gauge")) == 3
    }
  }

  expect tab.texts(css(".laps th")) == ["Lap", "Turns", "Linked", "Time"]
}

test "the gauge, the banners and the column compare with the ghost that was raced and beaten" {
  set_time_limit(360s)
  tab = open_title(frame_rate: planned_rate)
  was = store_best_with_gaps(tab, [-0.04, 0.37, 0.0, -0.46, 2.38, -3.47])
  gauges = ["0.0 gap", "+0.3 gap behind", "+0.3 gap behind", "−0.1 gap ahead", "+2.2 gap behind"]
  column: List<Text> = ["0.0", "+0.3", "0.0", "−0.4", "+2.3", "−3.4"]

  start(tab, :hatchling)
  expect gauge(tab) == "0.0 gap" and text_of(tab, ".to-best p") == "to best"
  var game = Game(:hatchling)
  while game.phase != :over {
    play_frame(tab, edit game, game.lap.stretch().turn)
    done = game.results.size
    if game.phase == :finished {
      expect tab.texts(css(".lap-figures > span"))[1] == "{column[done - 1]} to best"
    }

    // It holds from a finish until the next lap's first checkpoint.
    if done > 0 and (game.phase == :finished or game.lap.progress.passed == 0) {
      expect gauge(tab) == gauges[done - 1]
    }
  }

  expect tab.texts(css(".laps th")).last() == "To best" and gap_column(tab) == column
  expect tab.is_visible("new best, was {clock(was)}")

  tab.click("Drive again")
  give_up(tab)
  tab.click("Your last dragon")
  expect gap_column(tab) == column and tab.count(css(".ghost")) == 0

  // The next run races the one that was just driven, and drives it again.
  tab.click("Drive again")
  drive_hatchling_by_plan(tab)
  expect gap_column(tab) == List.filled(6, "0.0")
}

const phones = [(320, 568), (360, 700), (568, 320), (800, 360)]

test "the gauge and the column fit a phone either way up, even with a gap of many minutes" {
  set_time_limit(360s)
  tab = open_title(frame_rate: planned_rate)
  _ = store_best_with_gaps(tab, [-2000.0, 0.0, 0.0, 0.0, 0.0, 0.0])
  start(tab, :hatchling)
  wait(2800ms)
  expect text_of(tab, ".to-best strong") == "−12:11.8"
  drive_to_banner(tab, "Lap 1 in")
  for (width, height) in phones {
    tab.resize(width, height)
    boxes = [".dashboard", ".corner-buttons", ".banner > div", ".pads .left", ".pads .right"].map(
      part => tab.bounding_box(css(part))
    )
    for i, box in boxes {
      expect box.x + box.width <= F64(width) and not boxes[..i].any(other => other.overlaps(box))
    }

    expect not tab.overflows_horizontally(css(".dashboard"))
  }

  // A small window is quicker for Chromium to draw.
  tab.resize(480, 360)
  give_up(tab)
  finish_hatchling(tab)
  for (width, height) in phones {
    tab.resize(width, height)
    (panel, table) = (tab.bounding_box(css(".laps")), tab.bounding_box(css(".laps table")))
    expect table.x + table.width <= panel.x + panel.width <= F64(width)
    expect not tab.overflows_horizontally(css(".panel")) and gap_column(tab)[0] == "−33:20.0"
  }
}
