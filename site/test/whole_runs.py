#!/usr/bin/env python3
"""Finishes every size on the built page, and races the Elder's ghost to the end of lap 10.

A page test is too slow for that, so this gives the page its frames as fast as it can take them.
"""
import sys

sys.dont_write_bytecode = True
from driver import SIZES, give_up, start, take_over_frames
from harness import main

FILLER = """
// Leaves no room for even one more character.
function fillStorage() {
    for (let size = 1 << 22, filler = ""; size >= 1; size /= 2) {
        try {
            localStorage.filler = filler + "x".repeat(size)
            filler = localStorage.filler
        } catch {}
    }
}
"""


def has_ghost(tab, size):
    start(tab, size)
    found = tab.evaluate("find('.ghost') != null")
    give_up(tab)
    return found


def right_edge(tab, selector):
    return tab.evaluate(f"find({selector!r}).getBoundingClientRect().right")


def play(tab, url):
    take_over_frames(tab, FILLER)
    tab.resize(320, 568)
    tab.load("Page.navigate", url=url)
    tab.press("Mute")
    for size in SIZES:
        start(tab, size)
        assert tab.evaluate("drive()") == [0, None], size
        tab.press("Menu")

    tab.load("Page.reload")
    assert all(has_ghost(tab, size) for size in SIZES)

    # The same driving again keeps the ghost level, and the largest figures still fit the phone.
    start(tab, "Elder")
    furthest, lap = tab.evaluate("drive('1024 of 1025')")
    assert furthest < 4 and lap == "Lap 10 of 10", (furthest, lap)
    assert right_edge(tab, ".to-best") < right_edge(tab, ".dashboard") < 264
    assert tab.evaluate("drive()")[0] < 4
    assert tab.evaluate("[...document.querySelectorAll('.gap')].map(e => e.textContent)") == ["0.0"] * 10
    assert right_edge(tab, ".laps table") <= right_edge(tab, ".laps") <= 320
    tab.press("Menu")

    # This new best has more digits than the old, and fits only once the old ghost has gone.
    tab.evaluate("""localStorage["dragon-ghost-hatchling"] = "x".repeat(100)
        localStorage["dragon-records"] =
            localStorage["dragon-records"].replace(/"hatchling":[\\d.]+/, '"hatchling":200')
        fillStorage()""")
    tab.load("Page.reload")
    start(tab, "Hatchling")
    tab.evaluate("drive()")
    time = tab.text_of(".totals dd")
    tab.load("Page.reload")
    assert tab.text_of(".best") == f"best {time}"
    assert [has_ghost(tab, size) for size in SIZES] == [False, True, True]


if __name__ == "__main__":
    main(play)
