// Helpers for page tests, which play the game as a person would.
import test_tabs { BrowserTab, css, open_tab, wait }

// Opens the page and starts a run. Sound would move the test to Chromium, which is far slower.
pub fn start_run(breed: Str = "Dragon") -> BrowserTab {
  tab = open_tab("/")
  tab.click("Mute")
  tab.click(breed)
  tab.click("Start driving")
  tab
}

// Holds one key for a while.
pub fn hold(tab: BrowserTab, key: Str, time: Duration) {
  tab.key_down(key)
  wait(time)
  tab.key_up(key)
}

// The side that the page shows the car being steered to, if any.
pub fn lit_pad(tab: BrowserTab) -> Text {
  ["left", "right"].filter(side => tab.count(css(".pads .held.{side}")) == 1).join("")
}

pub fn path_of(tab: BrowserTab, selector: Str) -> Text {
  tab.attribute(css(selector), "d") else panic("it has no path")
}

// The transform of the one element that matches.
pub fn transform_of(tab: BrowserTab, selector: Str) -> Text {
  tab.attribute(css(selector), "transform") else panic("it has no transform")
}

// Holds the key that the first pace note calls for, until `is_done`. It looks twenty times a
// second.
pub fn drive_until(tab: BrowserTab, is_done: fn() -> Bool) {
  var held: Text? = none
  while not is_done() {
    wanted = ["left", "right"]
      .first_where(side => tab.count(css(".pace-notes .now.{side}")) == 1)
      .map(side => "{side}")
    if wanted != held {
      if wanted is some(key) { tab.key_down(key) }
      if held is some(key) { tab.key_up(key) }
      held = wanted
    }

    wait(50ms)
  }

  if held is some(key) { tab.key_up(key) }
}

pub fn text_of(tab: BrowserTab, selector: Str) -> Text { tab.texts(css(selector)).join(" | ") }

pub fn drive_to_banner(tab: BrowserTab, words: Str) {
  drive_until(tab, () => text_of(tab, ".banner").contains(words))
}

// The numbers in a path or a viewBox.
pub fn numbers(text: Text?) -> List<F64> {
  (text else "")
    .replace("M", " ")
    .replace("L", " ")
    .words()
    .list()
    .filter_map(word => word.to_float())
}
