// Giving up a run, and the question that comes first.
import test_tabs { BoundingBox, BrowserTab, css, role, wait }
import ./driver { drive_to_banner, drive_until, give_up, open_and_start, ways_to_screens }
import ./reader { run_as_shown, screen_of, text_of }

with test_tabs

const question = "Give up this run?"

test "Give up this run asks first, and Go back, Enter, Escape and P each bring the pause menu" {
  tab = open_and_start(:dragon)
  wait(2s)
  tab.press("p")
  before = run_as_shown(tab)
  for way_back in ["Go back", "enter", "escape", "p"] {
    tab.click("Give up this run")
    wait(10s)
    expect screen_of(tab) == question and tab.is_focused("Go back")
    if way_back == "Go back" { tab.click(way_back) } else { tab.press(way_back) }
    wait(2s)
    expect screen_of(tab) == "Paused" and run_as_shown(tab) == before
  }
}

// Tab reaches every control, so this tries those that are added later too.
test "no control on any screen of a run ends it, but Give up under the question" {
  set_time_limit(120s)
  tab = open_and_start(:dragon)
  for button in each(ways_to_screens) { tab.click(button) }
  for _ in 0..each(0..4) { tab.press("tab") }
  is_yes = screen_of(tab) == question and tab.is_focused("Give up")
  tab.press("enter")
  expect (screen_of(tab) == "title") == is_yes
}

test "Enter, pressed twice or held on Give up this run, leaves the run paused" {
  tab = open_and_start(:dragon)
  tab.press("p")
  tab.press_in("Give up this run", "enter")
  tab.press("enter")
  expect screen_of(tab) == "Paused"

  tab.focus("Give up this run")
  tab.key_down("enter")
  for _ in 0..60 {
    expect screen_of(tab) == question
    tab.key_repeat("enter")
  }
}

const windows = [(320, 568), (390, 664), (568, 320), (1280, 800)]

fn widened(box: BoundingBox, by: F64) -> BoundingBox {
  BoundingBox {
    x: box.x - by,
    y: box.y - by,
    width: box.width + 2.0 * by,
    height: box.height + 2.0 * by,
  }
}

test "a double tap or click on Give up this run leaves the question up, and a tap outside goes back" {
  set_time_limit(120s)
  tab = open_and_start(:dragon)
  tab.press("p")
  for (width, height) in windows {
    tab.resize(width, height)
    menu_buttons = ["Keep driving", "Give up this run"].map(label => tab.bounding_box(label))
    tab.double_click("Give up this run")
    expect screen_of(tab) == question

    // Wherever the first tap was, the second is far from both answers.
    for answer in ["Go back", "Give up"] {
      expect not menu_buttons.any(box => widened(box, 24.0).overlaps(tab.bounding_box(answer)))
    }

    tap_outside(tab)
    expect screen_of(tab) == "Paused"
    tab.tap("Give up this run")
    wait(100ms)
    (box, first) = (tab.bounding_box(css("dialog")), menu_buttons[1])
    tap_at(tab, first.x + first.width - 2.0 - box.x, first.y + 2.0 - box.y)
    expect screen_of(tab) == question
    tab.tap("Go back")
    expect screen_of(tab) == "Paused"
  }
}

// The point is measured from the dialog's top left corner.
fn tap_at(tab: BrowserTab, x: F64, y: F64) {
  tab.finger_down(css("dialog"), x, y)
  tab.finger_up()
}

fn tap_outside(tab: BrowserTab) { tap_at(tab, 100.0, -15.0) }

test "a run can be finished after Go back, and giving up the next leaves all that it won" {
  set_time_limit(360s)
  tab = open_and_start(:hatchling, frame_rate: 10)
  drive_until(tab, () => text_of(tab, ".checkpoint-count") == "9 of 33 checkpoints")
  before = run_as_shown(tab)
  for button in ["Pause", "Give up this run"] { tab.click(button) }
  wait(10s)
  expect run_as_shown(tab) == before
  for button in ["Go back", "Keep driving"] { tab.click(button) }
  drive_until(tab, () => tab.count(css(".finale")) == 1)
  totals = text_of(tab, ".totals")
  kept = ["dragon-records", "dragon-ghost-hatchling"].map(key => tab.stored(:local, key))
  expect kept.all(text => text is not none)

  tab.click("Drive again")
  drive_to_banner(tab, "Get ready: 3 turns")
  give_up(tab)
  expect ["dragon-records", "dragon-ghost-hatchling"].map(key => tab.stored(:local, key)) == kept
  tab.click("Your last dragon")
  expect text_of(tab, ".totals") == totals

  for button in ["Drive again", "Pause"] { tab.click(button) }
  expect screen_of(tab) == "Paused"
}

test "giving up goes back to the title, and the next run starts afresh" {
  set_time_limit(120s)
  tab = open_and_start(:hatchling)
  drive_to_banner(tab, "Get ready: 3 turns")
  give_up(tab)
  expect tab.is_checked("Hatchling")
  tab.click("Start driving")
  expect text_of(tab, "h1") == "Lap 1 of 6" and tab.texts(role(:timer)) == ["0:00.0"]
  expect tab.count(css(".marks path")) == 0
}
