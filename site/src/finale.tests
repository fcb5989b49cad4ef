import codec
import sha256 { sha256 }
import test_tabs { BoundingBox, BrowserTab, css, role, wait }
import ./driver {
  drive_hatchling_by_plan, drive_to_the_end, finish_hatchling, open_and_start, open_title,
  planned_rate,
}
import ./reader { numbers, path_of, skids_of, text_of }

with test_tabs

fn tenths(time: Str) -> Int {
  (minutes, some(seconds)) = time.cut(':') else panic("that isn't a time")
  (minutes.to_int() else 0) * 600 + (seconds.replace(".", "").to_int() else 0)
}

test "the last lap ends on the whole dragon in skids, with a row for each lap" {
  set_time_limit(360s)
  tab = open_and_start(:hatchling)

  // The first corner is missed, so that the turns and the links differ.
  wait(4s)
  drive_to_the_end(tab)
  expect tab.is_visible("Your hatchling, drawn in skids")
    and not tab.is_visible(role(:button, "Pause"))

  // The sixth track's corners reach from (-1000, -400) to (400, 1800).
  points = List
    .filled_by(6, i => numbers(skids_of(tab, i + 1)))
    .flat_map(layer => layer)
    .chunks(2)
    .map(pair => (pair[0], pair[1]))
  (xs, ys) = (points.map(point => point.0), points.map(point => point.1))
  reached = [xs.min(), ys.min(), xs.max(), ys.max()].map(edge => edge else 0.0)
  for i, edge in [-1000.0, -400.0, 400.0, 1800.0] { expect reached[i].is_near(edge, 45.0) }

  [left, top, width, height] = numbers(tab.attribute(css(".scene"), "viewBox")) else panic("no box")
  expect points.all(((x, y)) => left < x < left + width and top < y < top + height)

  rows = tab.texts(css(".laps tbody tr"))
    .filter(row => not row.is_empty())
    .map(row => row.words().list().map(word => "{word}"))
  expect rows.map(row => row[..3].join(" "))
    == ["1 1 0", "2 3 3", "3 7 7", "4 15 15", "5 31 31", "6 63 63"]
  totals = tab.texts(css(".totals dd"))
  expect totals[1] == "119 of 120"
  expect 0 <= tenths(totals[0]) - rows.sum(row => tenths(row[3])) <= 5

  expect tab.is_focused("Drive again")

  // The saved picture has the same skids as the one on the screen.
  tab.click("Save")
  [file] = tab.downloads() else panic("there should be one download")
  expect file.name == "hatchling-in-skids.svg" and file.text().contains("6 laps in {totals[0]}")
  for lap in 1..=6 { expect file.text().contains("d=\"{skids_of(tab, lap)}\"") }

  wait(10s)
  expect tab.texts(css(".totals dd")) == totals
  tab.click("Drive again")
  expect text_of(tab, "h1") == "Lap 1 of 6" and tab.count(css(".portrait")) == 0
}

// These figures are from the page as it was when a lost car went back to its last checkpoint.
test "a run that's never lost has the results and the saved file that it always had" {
  set_time_limit(360s)
  tab = open_and_start(:hatchling, frame_rate: planned_rate)
  drive_hatchling_by_plan(tab)
  expect tab.texts(css(".laps tbody tr")) == [
    "1 1 1 0:02.2", "2 3 3 0:04.0", "3 7 7 0:07.0", "4 15 15 0:12.4", "5 31 31 0:21.8",
    "6 63 62 0:40.6",
  ]

  tab.click("Save")
  expect tab.downloads().map(file => codec.hex(sha256(file.text())))
    == ["fde7fb57768e0520b4dd27788fb09197fba7a744a2f665bbbfc333d818e946b1"]
}

// Plays a run in Chromium, in a small window since that's quicker to draw.
fn finished_run_in_chromium() -> BrowserTab {
  tab = open_title(frame_rate: planned_rate)
  tab.resize(480, 360)
  finish_hatchling(tab)
  tab.resize(1280, 800)
  tab
}

fn shows_whole(box: BoundingBox, width: F64, height: F64) -> Bool {
  0.0 < box.x and box.x + box.width < width and 0.0 < box.y and box.y + box.height < height
}

test "Look closer shows the same dragon, which can be zoomed, dragged, pinched and closed" {
  set_time_limit(360s)
  tab = finished_run_in_chromium()
  (skids, totals) = (List.filled_by(6, i => skids_of(tab, i + 1)), tab.texts(css(".totals dd")))
  (close_up, dragon) = (role(:dialog, "Your dragon"), css(".close-up .portrait"))
  expect not tab.is_visible(close_up)

  // It opens on the whole dragon, nearly as tall as the window.
  tab.click("Look closer")
  expect tab.is_visible(close_up)
  for i, path in skids {
    expect not path.is_empty() and path_of(tab, ".close-up g:nth-child({i + 1}) > .skids") == path
  }

  whole = tab.bounding_box(dragon)
  expect shows_whole(whole, 1280.0, 800.0) and whole.height > 600.0

  tab.click("Zoom in")
  zoomed = tab.bounding_box(dragon)
  expect zoomed.height.is_near(2.0 * whole.height, 1.0)

  tab.point_at(close_up, 600.0, 300.0)
  tab.pointer_down()
  tab.point_at(close_up, 600.0, 400.0)
  expect tab.bounding_box(dragon).y.is_near(zoomed.y + 100.0, 1.0)
  tab.pointer_up()

  tab.click("Show all")
  expect tab.bounding_box(dragon) == whole
  tab.scroll_by(dragon, 0.0, -300.0)
  expect tab.bounding_box(dragon).height > 1.1 * whole.height

  // Its button closes it, and it opens afresh, here on a phone.
  tab.click("Close")
  expect not tab.is_visible(close_up)
  tab.resize(360, 700)
  tab.click("Look closer")
  expect shows_whole(tab.bounding_box(dragon), 360.0, 700.0)

  // Two fingers that end up twice as far apart double it.
  small = tab.bounding_box(dragon)
  tab.finger_down(close_up, 140.0, 350.0)
  tab.finger_down(close_up, 220.0, 350.0, finger: 2)
  tab.finger_move(close_up, 300.0, 350.0, finger: 2)
  for finger in [1, 2] { tab.finger_up(finger: finger) }
  expect tab.bounding_box(dragon).height.is_near(2.0 * small.height, 1.0)

  // From the keyboard, 0 shows it all again, and + zooms in.
  tab.press("0")
  expect tab.bounding_box(dragon) == small
  tab.press("+")
  expect tab.bounding_box(dragon).height > 1.1 * small.height

  // Escape closes it too, where in a run it would pause.
  tab.press("escape")
  expect not tab.is_visible(close_up) and tab.is_focused("Look closer")
  expect tab.texts(css(".totals dd")) == totals
  tab.click("Look closer")
  expect tab.is_visible(close_up)
}
