// The pause menu, and the question before a run is given up.
import test_tabs { BrowserTab, css, role, wait }
import ./driver { start_run, transform_of }

with test_tabs

const question = "Give up this run?"

// The heading of the dialog that's up, or else whether a run is being driven.
fn screen_of(tab: BrowserTab) -> Text {
  if tab.count(css(".title")) == 1 { return "title" }
  tab.texts(css("dialog h2")).first() else "driving"
}

fn standing(tab: BrowserTab) -> (List<Text>, Text) {
  (tab.texts(role(:timer)), transform_of(tab, ".car"))
}

test "Give up this run asks first, and Go back, Enter, Escape and P each bring the pause menu" {
  tab = start_run()
  wait(2s)
  tab.press("p")
  before = standing(tab)
  for way_back in ["Go back", "enter", "escape", "p"] {
    tab.click("Give up this run")
    wait(10s)
    expect screen_of(tab) == question and tab.is_focused("Go back")
    if way_back == "Go back" { tab.click(way_back) } else { tab.press(way_back) }
    wait(2s)
    expect screen_of(tab) == "Paused" and standing(tab) == before
  }
}

// Each of these is the buttons that lead from a new run to one of its screens.
const ways: List<List<Text>> = [
  [],
  ["Pause"],
  ["Pause", "Keep driving"],
  ["Pause", "Give up this run"],
  ["Pause", "Give up this run", "Go back"],
]

// Tab reaches every control, so this tries those that are added later too.
test "no control on any screen of a run ends it, but Give up under the question" {
  set_time_limit(120s)
  tab = start_run()
  for button in each(ways) { tab.click(button) }
  for _ in 0..each(0..4) { tab.press("tab") }
  is_yes = screen_of(tab) == question and tab.is_focused("Give up")
  tab.press("enter")
  expect (screen_of(tab) == "title") == is_yes
}
