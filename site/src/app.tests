import test_tabs { becomes_true, css, open_tab, role, wait }
import ./driver { hold, transform_of }

with test_tabs

test "holding left finishes the first lap, and the track then swings out a copy with the marks" {
  tab = open_tab("/")
  wait(2300ms)
  expect tab.is_visible(role(:img, "A paper track with 1 turn"))
  hold(tab, "left", 1200ms)
  expect tab.count(css(".fresh .left")) == 1 and tab.count(css(".guide path")) == 0

  expect becomes_true(3s, () => tab.count(css(".new-half")) == 1)
  expect transform_of(tab, ".new-half") == "rotate(-90.00 200 -200)"
  expect tab.count(css(".new-half .guide .right")) == 1
  wait(2300ms)
  expect transform_of(tab, ".new-half") == "rotate(0.00 200 -200)"

  wait(500ms)
  expect tab.is_visible(role(:img, "A paper track with 3 turns"))
  expect tab.count(css(".guide .right")) == 1 and tab.count(css(".fresh path")) == 0
  expect transform_of(tab, ".car") == "translate(30 0) rotate(0.0)"
  expect transform_of(tab, ".finish-line") == "translate(0 -370) rotate(-90.0)"
}
