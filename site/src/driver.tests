// Helpers for page tests, which play the game as a person would.
import test_tabs { BrowserTab, css, wait }

// Holds one key for a while.
pub fn hold(tab: BrowserTab, key: Str, time: Duration) {
  tab.key_down(key)
  wait(time)
  tab.key_up(key)
}

// The transform of the one element that matches.
pub fn transform_of(tab: BrowserTab, selector: Str) -> Text {
  tab.attribute(css(selector), "transform") else panic("it has no transform")
}
