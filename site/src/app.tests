import test_tabs { css, open_tab, wait }

with test_tabs

test "holding left takes the car round the first corner" {
  tab = open_tab("/")
  wait(700ms)
  tab.key_down("left")
  wait(1300ms)
  expect tab.attribute(css(".gate"), "transform") == "translate(100 -200) rotate(180.0)"
  expect tab.count(css(".marks .left")) == 1 and tab.count(css(".marks .right")) == 0
}
