import test_tabs { BrowserTab, css }
import ./driver { drive_hatchling_by_plan, give_up, open_title, planned_run, start, transform_of }
import ./wording { clock }

with test_tabs

// Not steering for this many frames makes a Hatchling take about 1:50.
const slow = 230

fn finish_hatchling(tab: BrowserTab, idle_frames: Int = 0) {
  start(tab, :hatchling)
  drive_hatchling_by_plan(tab, idle_frames: idle_frames)
  tab.click("Menu")
}

// Starts a run from the title screen, and gives it up.
fn has_ghost(tab: BrowserTab, breed: Breed) -> Bool {
  start(tab, breed)
  found = tab.count(css(".ghost")) == 1
  give_up(tab)
  found
}

fn stored_ghost(tab: BrowserTab) -> Text? { tab.stored(:local, "dragon-ghost-hatchling") }

test "the first finish leaves a ghost for its own size, which outlasts a reload" {
  set_time_limit(360s)
  tab = open_title()
  expect not has_ghost(tab, :hatchling)
  finish_hatchling(tab)
  expect stored_ghost(tab) == ghost.text_for(planned_run(:hatchling))

  tab.reload()
  start(tab, :hatchling)
  expect transform_of(tab, ".ghost") == "translate(30 0) rotate(0.0)"
  give_up(tab)
  expect tab.count(css(".ghost")) == 0
  expect not has_ghost(tab, :dragon) and has_ghost(tab, :hatchling)
}

test "an old page's best has no ghost until it's beaten, and a ghost that's cut short is ignored" {
  set_time_limit(360s)
  tab = open_title()
  tab.store(:local, "dragon-records", `{"best_seconds":{"hatchling":100}}`)
  expect tab.is_visible("best 1:40.0") and not has_ghost(tab, :hatchling)
  finish_hatchling(tab, idle_frames: slow)
  expect tab.is_visible("best 1:40.0") and not has_ghost(tab, :hatchling)
  finish_hatchling(tab)
  expect has_ghost(tab, :hatchling)

  best = "best {clock(planned_run(:hatchling).seconds())}"
  tab.store(:local, "dragon-ghost-hatchling", stored_ghost(tab)?.first_bytes(5000))
  tab.reload()
  expect tab.is_visible(best) and not has_ghost(tab, :hatchling)

  // This run ties, and so leaves no ghost either.
  finish_hatchling(tab)
  expect tab.is_visible(best) and not has_ghost(tab, :hatchling)
}
