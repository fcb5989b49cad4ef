// The page as a whole. README.md's map of the code says where each part's tests are.
import test_tabs { becomes_true, css, open_tab, role, wait }
import ./driver { hold, open_and_start }
import ./reader { text_of }

with test_tabs

test "the first two laps go as README.md shows a new player" {
  set_time_limit(120s)
  tab = open_and_start(:hatchling, frame_rate: each(30, 60, 144))
  hold(tab, "left", 4500ms)
  expect text_of(tab, ".banner h2, .banner p") == "Lap 1 in 0:02.1 | 1 of 1 turn linked"

  expect becomes_true(5s, () => tab.is_visible("Get ready: 3 turns"))
  tab.key_down("left")
  expect becomes_true(5s, () => tab.count(css(".pace-notes .now.right")) == 1)
  tab.key_up("left")
  tab.key_down("right")
  expect becomes_true(3s, () => tab.is_visible("3 of 3 turns linked"))
}

test "on a screen that stalls, the game slows down" {
  tab = open_and_start(:dragon)
  wait(2s)
  tab.set_frame_rate(1)
  wait(5s)

  // The clock stood at 0.3, and no frame counts for more than a tenth of a second.
  expect tab.texts(role(:timer)) == ["0:00.7"]
}

test "nothing hides the car or the start button on a phone, either way up" {
  set_time_limit(120s)
  for (width, height) in [(360, 700), (800, 360)] {
    tab = open_tab("/", browser: "phone {width}")
    tab.set_frame_rate(10)
    tab.resize(width, height)
    start = tab.bounding_box("Start driving")
    expect start.y + start.height <= F64(height) and not tab.overflows_horizontally(css(".panel"))

    tab.click("Start driving")
    wait(1500ms)
    boxes = [
      ".car", ".banner > div", ".dashboard", ".corner-buttons", ".pads .left", ".pads .right",
      ".pace-notes .now",
    ].map(part => tab.bounding_box(css(part)))
    for i, box in boxes { expect not boxes[..i].any(other => other.overlaps(box)) }
    tab.close()
  }
}

test "clicking and typing at random breaks nothing" {
  set_time_limit(120s)
  tab = open_tab("/")
  tab.set_frame_rate(4)
  tab.run_random_steps(40)
}
