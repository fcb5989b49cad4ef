#!/usr/bin/env python3
"""Checks on the built page that no banner hides the car, a gauge, a button or a pace note.

That takes a layout for each of thousands of frames, which is too slow for a page test.
"""
import sys

sys.dont_write_bytecode = True
from in_chromium import main
from whole_runs import DRIVER, start

WATCHER = """
const box = element => element.getBoundingClientRect()
const overlap = (a, b) => a.left < b.right && b.left < a.right && a.top < b.bottom && b.top < a.bottom
const words = () => find(".banner")?.textContent ?? ""

// What's wrong with the banner as it's drawn now, given the things that it has to stay clear of.
function faults(clearOf) {
    const banner = box(find(".banner > div")), text = document.createRange()
    text.selectNodeContents(find(".banner > div"))
    const holds = (outer, inner) => outer.left <= inner.left && inner.right <= outer.right
        && outer.top <= inner.top && inner.bottom <= outer.bottom
    const isWhole = holds(new DOMRect(0, 0, innerWidth, innerHeight), banner) && holds(banner, box(text))
    return [".dashboard", ".corner-buttons", ".pads span", ".pace-notes span", ...clearOf]
        .filter(part => [...document.querySelectorAll(part)].some(e => overlap(box(e), banner)))
        .concat(isWhole ? [] : ["cut off"])
        .map(fault => `${innerWidth}x${innerHeight}, ${words()}: ${fault}`)
}

// Never steers. It returns the faults on any frame of a wait, and the number of put-backs.
async function watchPutBacks() {
    let found = [], putBacks = 0, wasWaiting = false
    while (find(".dashboard")) {
        const isWaiting = find(".car.waiting") != null
        if (isWaiting && !wasWaiting) putBacks++
        if (isWaiting) found.push(...words() == "Back on the paper" ? faults([".car"]) : [words()])
        wasWaiting = isWaiting
        await frame()
    }
    return [found, putBacks]
}

// Drives cleanly. It returns the faults in the last 0.4 seconds before any lap, and each banner.
async function watchStarts() {
    let found = [], banners = []
    for (let lap = 1; lap <= 6; lap++) {
        await drive(`Lap ${lap} of`)
        while (!/Get ready|Last lap/.test(words())) await frame()
        banners.push([find(".banner h2").textContent, find(".banner p").textContent])
        const frames = []
        for (; words(); await frame()) frames.push(faults([".car"]))
        found.push(...frames.slice(-4).flat())
    }
    await drive()
    return [found, banners]
}
"""


def resize(tab, width, height):
    tab.call("Emulation.setDeviceMetricsOverride", width=width, height=height, deviceScaleFactor=1,
             mobile=False)


def play(tab, url):
    tab.call("Page.addScriptToEvaluateOnNewDocument", source=DRIVER + WATCHER)
    tab.load("Page.navigate", url=url)
    tab.press("Mute")
    for window in [(1366, 650), (1280, 800), (390, 664), (320, 568), (568, 320)]:
        resize(tab, *window)
        start(tab, "Hatchling")
        found, put_backs = tab.evaluate("watchPutBacks()")
        assert not found and put_backs > 100, (found[:3], len(found), put_backs)
        tab.evaluate("drive()")
        tab.press("Menu")

    tab.evaluate("localStorage.removeItem('dragon-records')")
    tab.load("Page.reload")
    resize(tab, 320, 568)
    for has_ghost in [False, True]:
        start(tab, "Hatchling")
        assert (tab.text_of(".to-best") is not None) == has_ghost
        found, banners = tab.evaluate("watchStarts()")
        assert not found, found
        assert [heading for heading, _ in banners] == [
            "Get ready: 1 turn", "Get ready: 3 turns", "Get ready: 7 turns", "Get ready: 15 turns",
            "Get ready: 31 turns", "Last lap: 63 turns"]
        assert all(advice.endswith(".") for _, advice in banners)
        tab.press("Menu")


if __name__ == "__main__":
    main(play)
