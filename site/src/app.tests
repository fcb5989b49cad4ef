// The page as a whole. The code's map in README.md says where each part's tests are.
import test_tabs { css, open_tab, role, wait }
import ./driver { open_and_start }

with test_tabs

test "on a screen that stalls, the game slows down" {
  tab = open_and_start(:dragon)
  wait(2s)
  tab.set_frame_rate(1)
  wait(5s)

  // The clock stood at 0.3, and no frame counts for more than a tenth of a second.
  expect tab.texts(role(:timer)) == ["0:00.7"]
}

test "nothing hides the car or the start button on a phone, either way up" {
  set_time_limit(120s)
  for (width, height) in [(360, 700), (800, 360)] {
    tab = open_tab("/", browser: "phone {width}")
    tab.set_frame_rate(10)
    tab.resize(width, height)
    start = tab.bounding_box("Start driving")
    expect start.y + start.height <= F64(height) and not tab.overflows_horizontally(css(".panel"))

    tab.click("Start driving")
    wait(1500ms)
    boxes = [
      ".car", ".banner > div", ".dashboard", ".corner-buttons", ".pads .left", ".pads .right",
      ".pace-notes .now",
    ].map(part => tab.bounding_box(css(part)))
    for i, box in boxes { expect not boxes[..i].any(other => other.overlaps(box)) }
    tab.close()
  }
}

test "clicking and typing at random breaks nothing" {
  set_time_limit(120s)
  tab = open_tab("/")
  tab.set_frame_rate(4)
  tab.run_random_steps(40)
}
