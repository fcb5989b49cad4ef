import test_tabs { css, open_tab }
import ./driver { lit_pad, open_title }

with test_tabs

table SteeringKey | side: Str {
  left            | "left"
  right           | "right"
  a               | "left"
  d               | "right"
}

// `flip` presses a key that's up, or lets go of one that's down. `go_on` starts, pauses or resumes.
type Step = flip(SteeringKey) | go_on | give_up
type Steps = List<Step> where it.size <= 16

test "the newest key that's down steers, on whichever screen it was pressed" (steps: Steps) {
  set_time_limit(120s)
  tab = open_title()
  var down = List<SteeringKey>()
  for step in steps {
    (is_title, is_paused) = (tab.count(css(".title")) == 1, tab.count(css(".pause")) == 1)
    match step {
      :flip(key) if down.has(key) => {
        tab.key_up(key.name)
        down.retain(other => other != key)
      }
      :flip(key) => {
        tab.key_down(key.name)
        down.push(key)
      }
      :go_on => if is_title { tab.click("Start driving") } else { tab.press("p") }
      :give_up => if is_paused {
        for button in ["Give up this run", "Give up"] { tab.click(button) }
      }
    }

    if tab.count(css(".pads")) == 1 { expect lit_pad(tab) == (down.last()?.side else "") }
  }
}

test "on the title screen, the arrows still choose a size" {
  tab = open_tab("/")
  tab.press_in("Dragon", "right")
  expect tab.is_checked("Elder")
}
