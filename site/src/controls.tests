import test_tabs { css, wait }
import ./driver { open_and_start, open_title }
import ./reader { lit_pad, transform_of }

with test_tabs

table SteeringKey | side: Str {
  left            | "left"
  right           | "right"
  a               | "left"
  d               | "right"
}

// `flip` presses a key that's up, or lets go of one that's down. `go_on` starts, pauses or resumes.
type Step = flip(SteeringKey) | go_on | give_up
type Steps = List<Step> where it.size <= 16

test "the newest key that's down steers, on whichever screen it was pressed" (steps: Steps) {
  set_time_limit(120s)
  tab = open_title()
  var down = List<SteeringKey>()
  for step in steps {
    (is_title, is_paused) = (tab.count(css(".title")) == 1, tab.count(css(".pause")) == 1)
    match step {
      :flip(key) if down.has(key) => {
        tab.key_up(key.name)
        down.retain(other => other != key)
      }
      :flip(key) => {
        tab.key_down(key.name)
        down.push(key)
      }
      :go_on => if is_title { tab.click("Start driving") } else { tab.press("p") }
      :give_up => if is_paused {
        for button in ["Give up this run", "Give up"] { tab.click(button) }
      }
    }

    if tab.count(css(".pads")) == 1 { expect lit_pad(tab) == (down.last()?.side else "") }
  }
}

test "with two keys down the newer one steers, and the older one takes over again" {
  tab = open_and_start(:dragon)
  tab.key_down("d")
  tab.key_down("a")
  tab.key_repeat("d")
  wait(2s)
  expect transform_of(tab, ".car").contains("rotate(-")
  tab.key_up("a")
  wait(300ms)
  expect not transform_of(tab, ".car").contains("rotate(-")
}

test "a browser's shortcut, such as Alt with an arrow, doesn't steer" {
  tab = open_and_start(:dragon)
  modifier = each("alt", "control", "meta")
  tab.key_down(modifier)
  tab.key_down("left")
  expect tab.count(css(".pads .held")) == 0

  for key in ["left", modifier] { tab.key_up(key) }
  tab.key_down("left")
  expect tab.count(css(".pads .held")) == 1
}
