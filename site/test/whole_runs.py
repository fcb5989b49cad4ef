#!/usr/bin/env python3
"""Finishes every size on the built page, and races the Elder's ghost to the end of lap 10.

A page test is too slow for that, so this gives the page its frames as fast as it can take them.
"""
import sys

sys.dont_write_bytecode = True
from in_chromium import main

# Each frame is a tenth of a second. `drive` holds the key that the first pace note calls for, and
# returns the furthest that the ghost was from the car, and the last lap that it was seen in.
DRIVER = """
let waiting = new Map(), lastId = 0, now = 0
requestAnimationFrame = callback => (waiting.set(++lastId, callback), lastId)
cancelAnimationFrame = id => waiting.delete(id)

const find = selector => document.querySelector(selector)
const key = (type, code) =>
    find("main").dispatchEvent(new KeyboardEvent(type, { code, key: code, bubbles: true }))
const place = selector => find(selector).getAttribute("transform").match(/-?[\\d.]+/g)

async function frame() {
    const callbacks = waiting
    waiting = new Map()
    now += 100
    callbacks.forEach(callback => callback(now))
    await scheduler.yield()
}

async function drive(until, idleFrames = 0) {
    let held = null, furthest = 0, lap = null
    for (let i = 0; i < idleFrames; i++) await frame()
    while (!find(".finale") && !(until && find(".dashboard").textContent.includes(until))) {
        const wanted = find(".now.left") ? "ArrowLeft" : find(".now.right") ? "ArrowRight" : null
        if (wanted != held && held) key("keyup", held)
        if (wanted != held && wanted) key("keydown", wanted)
        held = wanted
        await frame()
        if (find(".ghost") && find(".pace-notes")) {
            const [ghost, car] = [place(".ghost"), place(".car")]
            furthest = Math.max(furthest, Math.hypot(ghost[0] - car[0], ghost[1] - car[1]))
            lap = find("h1").textContent
        }
    }
    if (held) key("keyup", held)
    return [furthest, lap]
}

// Leaves no room for even one more character.
function fillStorage() {
    for (let size = 1 << 22, filler = ""; size >= 1; size /= 2) {
        try {
            localStorage.filler = filler + "x".repeat(size)
            filler = localStorage.filler
        } catch {}
    }
}
"""

SIZES = ["Hatchling", "Dragon", "Elder"]


def start(tab, size):
    tab.evaluate(f"find('[aria-label={size}]').click()")
    tab.press("Start driving")


def has_ghost(tab, size):
    start(tab, size)
    found = tab.evaluate("find('.ghost') != null")
    tab.press("Pause")
    tab.press("Give up this run")
    tab.press("Give up")
    return found


def right_edge(tab, selector):
    return tab.evaluate(f"find({selector!r}).getBoundingClientRect().right")


def play(tab, url):
    tab.call("Page.addScriptToEvaluateOnNewDocument", source=DRIVER)
    tab.call("Emulation.setDeviceMetricsOverride", width=320, height=568, deviceScaleFactor=1,
             mobile=False)
    tab.load("Page.navigate", url=url)
    tab.press("Mute")
    for size in SIZES:
        start(tab, size)
        assert tab.evaluate("drive()") == [0, None], size
        tab.press("Menu")

    tab.load("Page.reload")
    assert all(has_ghost(tab, size) for size in SIZES)

    # The same driving again keeps the ghost level, and the largest figures still fit the phone.
    start(tab, "Elder")
    furthest, lap = tab.evaluate("drive('1024 of 1025')")
    assert furthest < 4 and lap == "Lap 10 of 10", (furthest, lap)
    assert right_edge(tab, ".to-best") < right_edge(tab, ".dashboard") < 264
    assert tab.evaluate("drive()")[0] < 4
    assert tab.evaluate("[...document.querySelectorAll('.gap')].map(e => e.textContent)") == ["0.0"] * 10
    assert right_edge(tab, ".laps table") <= right_edge(tab, ".laps") <= 320
    tab.press("Menu")

    # This new best has more digits than the old, and fits only once the old ghost has gone.
    tab.evaluate("""localStorage["dragon-ghost-hatchling"] = "x".repeat(100)
        localStorage["dragon-records"] =
            localStorage["dragon-records"].replace(/"hatchling":[\\d.]+/, '"hatchling":200')
        fillStorage()""")
    tab.load("Page.reload")
    start(tab, "Hatchling")
    tab.evaluate("drive()")
    time = tab.text_of(".totals dd")
    tab.load("Page.reload")
    assert tab.text_of(".best") == f"best {time}"
    assert [has_ghost(tab, size) for size in SIZES] == [False, True, True]


if __name__ == "__main__":
    main(play)
