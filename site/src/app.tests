import test_tabs { becomes_true, css, open_tab, role, wait }
import ./driver { hold, numbers, open_and_start, path_of, text_of, transform_of }

with test_tabs

test "holding left finishes the first lap, and the track then swings out a copy with the marks" {
  tab = open_and_start(:dragon)
  wait(2300ms)
  expect tab.is_visible(role(:img, "A paper track with 1 turn"))
  hold(tab, "left", 1200ms)
  expect tab.count(css(".fresh .left")) == 1 and tab.count(css(".guide path")) == 0

  expect becomes_true(3s, () => tab.count(css(".new-half")) == 1)
  expect transform_of(tab, ".new-half") == "rotate(-90.00 200 -200)"
  expect tab.count(css(".new-half .guide .right")) == 1
  expect path_of(tab, ".new-half .strip") == "M100 -200A100 100 0 0 1 0 -300L0 -400"
  first_lap_marks = path_of(tab, ".fresh path")
  swinging_guide = path_of(tab, ".new-half .guide path")
  wait(2300ms)
  expect transform_of(tab, ".new-half") == "rotate(0.00 200 -200)"

  wait(500ms)
  expect tab.is_visible(role(:img, "A paper track with 3 turns"))
  expect tab.count(css(".guide .right")) == 1 and tab.count(css(".fresh path")) == 0
  expect path_of(tab, ".faded path") == first_lap_marks
  expect path_of(tab, ".strip")
    == "M0 0L100 0A100 100 0 0 0 200 -100A100 100 0 0 0 100 -200A100 100 0 0 1 0 -300L0 -400"
  expect transform_of(tab, ".car") == "translate(30 0) rotate(0.0)"
  expect transform_of(tab, ".finish-line") == "translate(0 -370) rotate(-90.0)"

  // Each tire's line is drawn backward, after a quarter turn round (200, -200).
  expect path_of(tab, ".guide path") == swinging_guide
  (marks, guide) = (numbers(first_lap_marks), numbers(swinging_guide))
  expected = marks.chunks(marks.size / 2)
    .list()
    .flat_map(line => line.chunks(2).map(point => [-point[1], point[0] - 400.0]).reversed())
    .flat_map(point => point)
  expect guide.size == expected.size > 40
  for i, number in guide { expect number.is_near(expected[i], 0.11) }
}

test "the title screen plays by itself, and Enter starts a run from the first lap" {
  tab = open_tab("/")
  expect tab.is_visible(role(:img, "A paper track with 63 turns"))
  wait(6s)
  expect tab.is_visible(role(:img, "A paper track with 127 turns"))
  tab.press("m")
  tab.press("enter")
  expect text_of(tab, "h1") == "Lap 1 of 8" and tab.count(css(".marks path")) == 0
}

test "each size of dragon has the laps that it says" {
  for (breed, laps) in [("Hatchling", 6), ("Dragon", 8), ("Elder", 10)] {
    tab = open_tab("/", browser: breed)
    tab.press("m")
    tab.click(breed)
    expect tab.has_text(css(".choice", showing: breed), "{laps} laps")
    tab.click("Start driving")
    expect text_of(tab, "h1") == "Lap 1 of {laps}"
    tab.close()
  }
}

test "on a screen that stalls, the game slows down" {
  tab = open_and_start(:dragon)
  wait(2s)
  tab.set_frame_rate(1)
  wait(5s)

  // The clock stood at 0.3, and no frame counts for more than a tenth of a second.
  expect tab.texts(role(:timer)) == ["0:00.7"]
}

test "a browser's shortcut, such as Alt with an arrow, doesn't steer" {
  tab = open_and_start(:dragon)
  modifier = each("alt", "control", "meta")
  tab.key_down(modifier)
  tab.key_down("left")
  expect tab.count(css(".pads .held")) == 0

  for key in ["left", modifier] { tab.key_up(key) }
  tab.key_down("left")
  expect tab.count(css(".pads .held")) == 1
}

test "with two keys down the newer one steers, and the older one takes over again" {
  tab = open_and_start(:dragon)
  tab.key_down("d")
  tab.key_down("a")
  tab.key_repeat("d")
  wait(2s)
  expect transform_of(tab, ".car").contains("rotate(-")
  tab.key_up("a")
  wait(300ms)
  expect not transform_of(tab, ".car").contains("rotate(-")
}

test "nothing hides the car or the start button on a phone, either way up" {
  set_time_limit(120s)
  for (width, height) in [(360, 700), (800, 360)] {
    tab = open_tab("/", browser: "phone {width}")
    tab.set_frame_rate(10)
    tab.resize(width, height)
    start = tab.bounding_box("Start driving")
    expect start.y + start.height <= F64(height) and not tab.overflows_horizontally(css(".panel"))

    tab.click("Start driving")
    wait(1500ms)
    boxes = [
      ".car", ".banner > div", ".dashboard", ".corner-buttons", ".pads .left", ".pads .right",
      ".pace-notes .now",
    ].map(part => tab.bounding_box(css(part)))
    for i, box in boxes { expect not boxes[..i].any(other => other.overlaps(box)) }
    tab.close()
  }
}

test "clicking and typing at random breaks nothing" {
  set_time_limit(120s)
  tab = open_tab("/")
  tab.set_frame_rate(4)
  tab.run_random_steps(40)
}
