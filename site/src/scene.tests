import test_tabs { becomes_true, css, role, wait }
import ./driver { hold, open_and_start }
import ./reader { numbers, path_of, transform_of }

with test_tabs

test "holding left finishes the first lap, and the track then swings out a copy with the marks" {
  tab = open_and_start(:dragon)
  wait(2300ms)
  expect tab.is_visible(role(:img, "A paper track with 1 turn"))
  hold(tab, "left", 1200ms)
  expect tab.count(css(".fresh .left")) == 1 and tab.count(css(".guide path")) == 0

  expect becomes_true(3s, () => tab.count(css(".new-half")) == 1)
  expect transform_of(tab, ".new-half") == "rotate(-90.00 200 -200)"
  expect tab.count(css(".new-half .guide .right")) == 1
  expect path_of(tab, ".new-half .strip") == "M100 -200A100 100 0 0 1 0 -300L0 -400"
  first_lap_marks = path_of(tab, ".fresh path")
  swinging_guide = path_of(tab, ".new-half .guide path")
  wait(2300ms)
  expect transform_of(tab, ".new-half") == "rotate(0.00 200 -200)"

  wait(500ms)
  expect tab.is_visible(role(:img, "A paper track with 3 turns"))
  expect tab.count(css(".guide .right")) == 1 and tab.count(css(".fresh path")) == 0
  expect path_of(tab, ".faded path") == first_lap_marks
  expect path_of(tab, ".strip")
    == "M0 0L100 0A100 100 0 0 0 200 -100A100 100 0 0 0 100 -200A100 100 0 0 1 0 -300L0 -400"
  expect transform_of(tab, ".car") == "translate(30 0) rotate(0.0)"
  expect transform_of(tab, ".finish-line") == "translate(0 -370) rotate(-90.0)"

  // Each tire's line is drawn backward, after a quarter turn round (200, -200).
  expect path_of(tab, ".guide path") == swinging_guide
  (marks, guide) = (numbers(first_lap_marks), numbers(swinging_guide))
  expected = marks.chunks(marks.size / 2)
    .list()
    .flat_map(line => line.chunks(2).map(point => [-point[1], point[0] - 400.0]).reversed())
    .flat_map(point => point)
  expect guide.size == expected.size > 40
  for i, number in guide { expect number.is_near(expected[i], 0.11) }
}
