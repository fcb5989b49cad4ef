import test_tabs { BrowserTab, css, open_tab, role, wait }
import ./driver { lit_pad, start_run }

with test_tabs

table SteeringKey | side: Str {
  left            | "left"
  right           | "right"
  a               | "left"
  d               | "right"
}

// `flip` presses a key that's up, or lets go of one that's down. `go_on` starts, pauses or resumes.
type Step = flip(SteeringKey) | go_on | give_up
type Steps = List<Step> where it.size <= 16

test "the newest key that's down steers, on whichever screen it was pressed" (steps: Steps) {
  set_time_limit(120s)
  tab = open_tab("/")
  tab.click("Mute")
  var down = List<SteeringKey>()
  for step in steps {
    (is_title, is_paused) = (tab.count(css(".title")) == 1, tab.count(css(".pause")) == 1)
    match step {
      :flip(key) if down.has(key) => {
        tab.key_up(key.name)
        down.retain(other => other != key)
      }
      :flip(key) => {
        tab.key_down(key.name)
        down.push(key)
      }
      :go_on => if is_title { tab.click("Start driving") } else { tab.press("p") }
      :give_up => if is_paused {
        for button in ["Give up this run", "Give up"] { tab.click(button) }
      }
    }

    if tab.count(css(".pads")) == 1 { expect lit_pad(tab) == (down.last()?.side else "") }
  }
}

test "on the title screen, the arrows still choose a size" {
  tab = open_tab("/")
  tab.press_in("Dragon", "right")
  expect tab.is_checked("Elder")
}

data Switches { is_paused: Bool, is_muted: Bool }

fn switches(tab: BrowserTab) -> Switches {
  Switches {
    is_paused: tab.count(css(".pause")) == 1,
    is_muted: tab.attribute(css("[aria-label=Mute]"), "aria-pressed") == "true",
  }
}

test "a shortcut flips its own switch once for each press, paused or not, however long it's held" {
  set_time_limit(120s)
  tab = start_run()
  tab.set_frame_rate(4)
  var expected = Switches { is_paused: false, is_muted: true }

  // Each key comes both in and out of a pause, and Escape comes just after resuming too.
  for key in ["m", "p", "m", "p", "escape", "escape"] {
    for modifier in ["ctrl", "alt", "meta"] {
      if key != "escape" { tab.press("{modifier}+{key}") }
    }

    expect switches(tab) == expected
    if key == "m" {
      expected.is_muted = not expected.is_muted
    } else {
      expected.is_paused = not expected.is_paused
    }

    tab.key_down(key)
    for _ in 0..3 {
      expect switches(tab) == expected
      tab.key_repeat(key)
    }

    tab.key_up(key)
    wait(250ms)
    expect switches(tab) == expected
  }
}

// `press` would hold Shift for a capital, but `key_down` sends it alone, as Caps Lock does.
test "P and M work with Caps Lock on" {
  tab = start_run()
  for (key, expected) in [
    ("P", Switches { is_paused: true, is_muted: true }),
    ("M", Switches { is_paused: true, is_muted: false }),
    ("P", Switches { is_paused: false, is_muted: false }),
  ] {
    tab.key_down(key)
    tab.key_up(key)
    expect switches(tab) == expected
  }

  wait(3s)
  expect tab.texts(role(:timer)) != ["0:00.0"]
}
