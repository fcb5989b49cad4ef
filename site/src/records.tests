import test_tabs { BrowserTab, css, open_tab, role, wait }
import ./driver {
  drive_hatchling_by_plan, drive_to_the_end, finish_hatchling, give_up, open_and_start, open_title,
  planned_rate, planned_run, start, store_best, store_ghost, store_times,
}
import ./ghost { retimed, text_of_laps }
import ./reader { gap_column, total_time, transform_of }
import ./recording { Recording }
import ./wording { clock }

with test_tabs

// Not steering for this many frames makes a Hatchling take about 1:50, or 2:10.
const slow = 430
const slowest = 770

// The first of those starts to steer in lap 3, and the second in lap 4.
const slow_to_slowest: List<Text> = ["0.0", "0.0", "−5.8", "−15.1", "0.0", "0.0"]

test "a run's time is kept only if it's the best for its size" {
  set_time_limit(360s)
  best = each(50.0, 500.0)
  tab = open_and_start(:hatchling)
  store_times(tab, [(:elder, 1234.56), (:hatchling, best)])
  drive_to_the_end(tab)
  time = total_time(tab)
  expect tab.is_visible(if best == 50.0 { "your best is 0:50.0" } else { "new best, was 8:20.0" })

  tab.click("Menu")
  tab.reload()
  expect tab.texts(css(".choice span:last-child"))
    == ["best {if best == 50.0 { "0:50.0" } else { time }}", "about 6 min", "best 20:34.5"]
}

test "records that can't be read are ignored" {
  tab = open_tab("/")
  tab.store(:local, "dragon-records", "scribble")
  tab.reload()
  expect tab.texts(css(".choice span:last-child")) == ["about 2 min", "about 6 min", "about 22 min"]
}

// Starts a run from the title screen, and gives it up.
fn has_ghost(tab: BrowserTab, breed: Breed) -> Bool {
  start(tab, breed)
  found = tab.count(css(".ghost")) == 1
  give_up(tab)
  found
}

fn stored_ghost(tab: BrowserTab) -> Text? { tab.stored(:local, "dragon-ghost-hatchling") }

test "the first finish leaves a ghost for its own size, which outlasts a reload" {
  set_time_limit(360s)
  tab = open_title(frame_rate: planned_rate)
  expect not has_ghost(tab, :hatchling)
  finish_hatchling(tab)
  tab.click("Menu")
  expect stored_ghost(tab) == ghost.text_for(planned_run(:hatchling))

  tab.reload()
  start(tab, :hatchling)
  expect transform_of(tab, ".ghost") == "translate(30 0) rotate(0.0)"
  give_up(tab)
  expect tab.count(css(".ghost")) == 0
  expect not has_ghost(tab, :dragon) and has_ghost(tab, :hatchling)
}

test "an old page's best has no ghost until it's beaten, and a ghost that's cut short is ignored" {
  set_time_limit(360s)
  tab = open_title(frame_rate: planned_rate)
  store_times(tab, [(:hatchling, 100.0)])
  expect tab.is_visible("best 1:40.0") and not has_ghost(tab, :hatchling)
  finish_hatchling(tab, idle_frames: slow)
  tab.click("Menu")
  expect tab.is_visible("best 1:40.0") and not has_ghost(tab, :hatchling)
  finish_hatchling(tab)
  tab.click("Menu")
  expect has_ghost(tab, :hatchling)

  best = "best {clock(planned_run(:hatchling).seconds())}"
  store_ghost(tab, :hatchling, stored_ghost(tab)?.first_bytes(5000))
  tab.reload()
  expect tab.is_visible(best) and not has_ghost(tab, :hatchling)

  // This run ties, and so leaves no ghost either.
  finish_hatchling(tab)
  tab.click("Menu")
  expect tab.is_visible(best) and not has_ghost(tab, :hatchling)
}

test "a run races the best of its start, and doesn't replace a better one from another tab" {
  set_time_limit(360s)
  fast = planned_run(:hatchling)
  first = open_title(frame_rate: planned_rate)
  store_best(first, planned_run(:hatchling, idle_frames: slowest))
  start(first, :hatchling)
  first.press("p")

  second = open_title(frame_rate: planned_rate)
  finish_hatchling(second)
  second.click("Menu")
  second.close()
  first.click("Keep driving")
  wait(800ms)
  drive_hatchling_by_plan(first, idle_frames: slow)
  expect gap_column(first) == slow_to_slowest
  expect first.is_visible("your best is {clock(fast.seconds())}")
  expect stored_ghost(first) == ghost.text_for(fast)

  first.click("Drive again")
  drive_hatchling_by_plan(first)
  expect gap_column(first) == List.filled(6, "0.0")
}

test "a tab that never heard of another's best races its own, and leaves the better one stored" {
  set_time_limit(360s)
  fast = planned_run(:hatchling)
  tab = open_title(frame_rate: planned_rate)
  store_best(tab, planned_run(:hatchling, idle_frames: slowest))
  start(tab, :hatchling)
  store_best(tab, fast, is_heard: false)
  drive_hatchling_by_plan(tab, idle_frames: slow)
  expect gap_column(tab) == slow_to_slowest and stored_ghost(tab) == ghost.text_for(fast)

  dragon = planned_run(:dragon)
  tab.click("Menu")
  store_best(tab, dragon, is_heard: false)
  expect has_ghost(tab, :dragon)
}

test "two tabs that finish side by side leave one time, and its ghost" {
  set_time_limit(360s)
  fast = planned_run(:hatchling)
  tabs = [open_title(frame_rate: planned_rate), open_title(frame_rate: planned_rate)]
  for tab in tabs { start(tab, :hatchling) }

  // They're steered alike, and so tie.
  var game = Game(:hatchling)
  while game.phase != :over {
    key = game.lap.stretch().turn?.name
    for tab in tabs {
      if key is some(side) { tab.key_down(side) }
    }

    wait(100ms)
    for tab in tabs {
      if key is some(side) { tab.key_up(side) }
    }

    game.autoplay(0.1)
  }

  for tab in tabs {
    tab.click("Menu")
    expect tab.is_visible("best {clock(fast.seconds())}") and has_ghost(tab, :hatchling)
    expect stored_ghost(tab) == ghost.text_for(fast)
  }
}

test "a run that's given up, or a ghost of another time or size, is never raced" {
  (hatchling, dragon) = (planned_run(:hatchling), planned_run(:dragon))
  tab = open_and_start(:hatchling, frame_rate: planned_rate)
  wait(3s)
  give_up(tab)
  expect tab.stored_keys(:local) == ["dragon-muted"]

  // An old page that's still open can beat a time, and knows nothing of its ghost.
  store_times(tab, [(:hatchling, 80.0)])
  store_ghost(tab, :hatchling, ghost.text_for(hatchling))
  expect tab.is_visible("best 1:20.0") and not has_ghost(tab, :hatchling)
  store_times(tab, [(:hatchling, dragon.seconds())])
  store_ghost(tab, :hatchling, ghost.text_for(dragon))
  expect not has_ghost(tab, :hatchling)
}

// A Hatchling of 126 seconds. It keeps a third of its poses, so any real ghost takes more room.
fn small_ghost() -> Text {
  laps = retimed(planned_run(:hatchling), [3.0, 5.0, 8.0, 15.0, 30.0, 65.0])
  text_of_laps(laps.map(lap => Recording {
    ..lap,
    poses: lap.poses.chunks(3).map(three => three[0]) + [lap.poses[lap.poses.size - 1]],
  }))
}

// Chromium has room for five million characters or so. This leaves about a thousand.
fn fill_storage(tab: BrowserTab) {
  used = tab.stored_keys(:local).sum(key => key.size + (tab.stored(:local, key)?.size else 0))
  tab.store(:local, "filler", "x".repeat(5 * 1024 * 1024 - used - 1000))
}

test "a best whose ghost has no room keeps its time alone, and the other sizes keep their ghosts" {
  set_time_limit(360s)
  (dragon, elder) = (planned_run(:dragon), planned_run(:elder))
  tab = open_title(frame_rate: planned_rate)
  tab.resize(480, 360)
  store_times(tab, [(:hatchling, 126.0), (:dragon, dragon.seconds()), (:elder, elder.seconds())])
  store_ghost(tab, :hatchling, small_ghost())
  for best in [dragon, elder] { store_ghost(tab, best.breed, ghost.text_for(best)) }

  tab.reload()
  expect Breed.all.map(breed => has_ghost(tab, breed)) == [true, true, true]

  fill_storage(tab)
  finish_hatchling(tab)
  time = total_time(tab)
  expect tab.is_visible("new best, was 2:06.0") and not tab.is_visible(role(:alert))
  tab.reload()
  expect tab.is_visible("best {time}") and stored_ghost(tab) is none
  expect Breed.all.map(breed => has_ghost(tab, breed)) == [false, true, true]
}
