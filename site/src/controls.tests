import test_tabs { css, open_tab, role, wait }
import ./driver { is_muted, lit_pad, open_and_start, open_title, screen_of }

with test_tabs

table SteeringKey | side: Str {
  left            | "left"
  right           | "right"
  a               | "left"
  d               | "right"
}

// `flip` presses a key that's up, or lets go of one that's down. `go_on` starts, pauses or resumes.
type Step = flip(SteeringKey) | go_on | give_up
type Steps = List<Step> where it.size <= 16

test "the newest key that's down steers, on whichever screen it was pressed" (steps: Steps) {
  set_time_limit(120s)
  tab = open_title()
  var down = List<SteeringKey>()
  for step in steps {
    (is_title, is_paused) = (tab.count(css(".title")) == 1, tab.count(css(".pause")) == 1)
    match step {
      :flip(key) if down.has(key) => {
        tab.key_up(key.name)
        down.retain(other => other != key)
      }
      :flip(key) => {
        tab.key_down(key.name)
        down.push(key)
      }
      :go_on => if is_title { tab.click("Start driving") } else { tab.press("p") }
      :give_up => if is_paused {
        for button in ["Give up this run", "Give up"] { tab.click(button) }
      }
    }

    if tab.count(css(".pads")) == 1 { expect lit_pad(tab) == (down.last()?.side else "") }
  }
}

test "on the title screen, the arrows still choose a size" {
  tab = open_tab("/")
  tab.press_in("Dragon", "right")
  expect tab.is_checked("Elder")
}

test "a shortcut flips its own switch once for each press, paused or not, however long it's held" {
  set_time_limit(120s)
  tab = open_and_start(:dragon, frame_rate: 4)
  var screen = "driving", should_be_muted = true

  // Each key comes both in and out of a pause, and Escape comes just after resuming too.
  for key in ["m", "p", "m", "p", "escape", "escape"] {
    for modifier in ["ctrl", "alt", "meta"] {
      if key != "escape" { tab.press("{modifier}+{key}") }
    }

    expect screen_of(tab) == screen and is_muted(tab) == should_be_muted
    if key == "m" {
      should_be_muted = not should_be_muted
    } else {
      screen = if screen == "Paused" { "driving" } else { "Paused" }
    }

    tab.key_down(key)
    for _ in 0..3 {
      expect screen_of(tab) == screen and is_muted(tab) == should_be_muted
      tab.key_repeat(key)
    }

    tab.key_up(key)
    wait(250ms)
    expect screen_of(tab) == screen and is_muted(tab) == should_be_muted
  }
}

// `press` would hold Shift for a capital, but `key_down` sends it alone, as Caps Lock does.
test "P and M work with Caps Lock on" {
  tab = open_and_start(:dragon)
  for (key, screen, should_be_muted) in [
    ("P", "Paused", true), ("M", "Paused", false), ("P", "driving", false),
  ] {
    tab.key_down(key)
    tab.key_up(key)
    expect screen_of(tab) == screen and is_muted(tab) == should_be_muted
  }

  wait(3s)
  expect tab.texts(role(:timer)) != ["0:00.0"]
}
