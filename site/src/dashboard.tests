import test_tabs { BrowserTab, css, role, wait }
import ./driver { drive_to_banner, drive_until, open_and_start }
import ./reader { seconds_in, text_of, transform_of }

with test_tabs

fn pace_notes(tab: BrowserTab) -> Text {
  count = tab.count(css(".pace-notes li"))
  List.filled_by(count, i => tab.name_of(css(".pace-notes li:nth-child({i + 1})"))).join(" ")
}

test "the clock waits for the start, and then keeps time" {
  tab = open_and_start(:dragon)
  wait(1500ms)
  expect tab.is_visible("Get ready: 1 turn") and tab.texts(role(:timer)) == ["0:00.0"]
  wait(2250ms)
  expect tab.texts(role(:timer)) == ["0:02.0"]
}

test "the third lap's turns are spelled out as it unfolds, and then called in order" {
  set_time_limit(120s)
  tab = open_and_start(:dragon)
  drive_to_banner(tab, "Lap 2 in")
  expect tab.is_visible("3 of 3 turns linked") and text_of(tab, ".chain strong") == "×3"

  drive_to_banner(tab, "new turn")
  expect text_of(tab, ".formula dd").replace(" ", "") == "LLR|L|LRR"

  drive_to_banner(tab, "Get ready: 7 turns")
  expect text_of(tab, "h1") == "Lap 3 of 8" and text_of(tab, ".chain strong") == "×0"
  expect pace_notes(tab) == "straight left left right left left right"

  drive_until(tab, () => text_of(tab, ".checkpoint-count") == "5 of 9 checkpoints")
  expect pace_notes(tab) == "left right right finish" and text_of(tab, ".chain strong") == "×4"
  expect ["value", "max"].map(name => tab.attribute(role(:progressbar), name) else "") == ["5", "9"]
  expect transform_of(tab, ".gate") == "translate(-200 -300) rotate(90.0)"

  // The posts are drawn where they count.
  expect [2, 3].map(i => tab.attribute(css(".gate :nth-child({i})"), "cy") else "") == ["-58", "58"]
}

test "a long list of turns is cut down to the seven on each side of the new one" {
  set_time_limit(120s)
  tab = open_and_start(:dragon, frame_rate: 20)
  drive_to_banner(tab, "Lap 4 in")
  drive_to_banner(tab, "new turn")
  expect text_of(tab, ".formula dd").replace(" ", "") == "…LLRRLRR|L|LLRLLRR…"
}

test "a finish shows that lap's time, while the clock has the whole run's" {
  set_time_limit(120s)
  tab = open_and_start(:dragon)
  drive_to_banner(tab, "Lap 1 in")
  first = seconds_in(text_of(tab, ".banner h2"))
  drive_to_banner(tab, "Lap 2 in")
  second = seconds_in(text_of(tab, ".banner h2"))
  expect seconds_in(tab.texts(role(:timer))[0]).is_near(first + second, 0.11) and first > 2.0
}
