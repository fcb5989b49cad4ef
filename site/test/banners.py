#!/usr/bin/env python3
"""Checks on the built page that no banner hides the car, a gauge, a button or a pace note.

That takes a layout for each of thousands of frames, which is too slow for a page test.
"""
import sys

sys.dont_write_bytecode = True
from driver import start, take_over_frames
from harness import main

WATCHER = """
const box = element => element.getBoundingClientRect()
const overlap = (a, b) => a.left < b.right && b.left < a.right && a.top < b.bottom && b.top < a.bottom
const words = () => find(".banner")?.textContent ?? ""

// What's wrong with the banner as it's drawn now, given the things that it has to stay clear of.
function faults(clearOf) {
    const banner = box(find(".banner > div")), text = document.createRange()
    text.selectNodeContents(find(".banner > div"))
    const holds = (outer, inner) => outer.left <= inner.left && inner.right <= outer.right
        && outer.top <= inner.top && inner.bottom <= outer.bottom
    const isWhole = holds(new DOMRect(0, 0, innerWidth, innerHeight), banner) && holds(banner, box(text))
    return [".dashboard", ".corner-buttons", ".pads span", ".pace-notes span", ...clearOf]
        .filter(part => [...document.querySelectorAll(part)].some(e => overlap(box(e), banner)))
        .concat(isWhole ? [] : ["cut off"])
        .map(fault => `${innerWidth}x${innerHeight}, ${words()}: ${fault}`)
}

// Wherever a car is put back, its middle is within a quarter of the view from the view's middle, as
// camera.tests checks. The view is 600 units across or more, and the car reaches 21 from its middle.
function mayHideAPutBack() {
    const banner = box(find(".banner > div")), [x, y] = [innerWidth / 2, innerHeight / 2]
    const distance = Math.hypot(Math.max(banner.left - x, x - banner.right, 0),
        Math.max(banner.top - y, y - banner.bottom, 0))
    return distance < Math.min(innerWidth, innerHeight) * (0.251 + 21 / 600)
}

// The banner's faults with the gauges as they are, and then as wide as a very slow Elder makes them.
function faultsAtAnyFigures() {
    const look = () => faults(/Get ready|Last lap/.test(words()) ? [".car"] : []).concat(
        find(".car.waiting") && mayHideAPutBack() ? [`${innerWidth}x${innerHeight}: in the car's way`] : [])
    const found = look(), gauges = find(".dashboard"), widest = gauges.cloneNode(true)
    for (const [part, text] of [[".checkpoint-count", "1024 of 1025 checkpoints"],
        ["[role=timer]", "106:24.7"], [".gap", "+84:48.8"]]) {
        widest.querySelector(part)?.replaceChildren(text)
    }
    gauges.replaceWith(widest)
    found.push(...look())
    widest.replaceWith(gauges)
    return found
}

async function wait(frames) {
    for (let i = 0; i < frames; i++) await frame()
}

// Never steers. It returns the faults on any frame of a wait, and the number of put-backs.
async function watchPutBacks() {
    let found = [], putBacks = 0, wasWaiting = false
    while (find(".dashboard")) {
        const isWaiting = find(".car.waiting") != null
        if (isWaiting && !wasWaiting) putBacks++
        if (isWaiting) found.push(...words() == "Back on the paper" ? faults([".car"]) : [words()])
        wasWaiting = isWaiting
        await frame()
    }
    return [found, putBacks]
}

// Drives cleanly. It returns the faults in the last 0.4 seconds before any lap, and each banner.
async function watchStarts() {
    let found = [], banners = []
    for (let lap = 1; lap <= 6; lap++) {
        await drive(`Lap ${lap} of`)
        while (!/Get ready|Last lap/.test(words())) await frame()
        banners.push([find(".banner h2").textContent, find(".banner p").textContent])
        const frames = []
        for (; words(); await frame()) frames.push(faults([".car"]))
        found.push(...frames.slice(-4).flat())
    }
    await drive()
    return [found, banners]
}
"""


# These are on both sides of each width and height at which the style sheets change, and between them.
WINDOWS = [(width, height)
           for width in [320, 360, 400, 480, 481, 568, 640, 641, 760, 900, 901, 1366, 1920]
           for height in [320, 400, 500, 501, 568, 650, 900] if max(width, height) >= 568]


def check_every_window(tab):
    """Tries each kind of banner, with the longest advice and the longest formula."""
    start(tab, "Hatchling")
    for code in ["drive('5 of 5')", "waitFor('.pace-notes').then(() => wait(13))",
                 "waitFor('.car.waiting')", "drive('17 of 17').then(() => waitFor('.formula'))"]:
        tab.evaluate(code)
        found = []
        for window in WINDOWS:
            tab.resize(*window)
            found += tab.evaluate("faultsAtAnyFigures()")
        assert not found, sorted(set(found))
    tab.evaluate("drive()")
    tab.press("Menu")


def play(tab, url):
    take_over_frames(tab, WATCHER)
    tab.load("Page.navigate", url=url)
    tab.press("Mute")
    for _ in ["with no ghost", "with one"]:
        check_every_window(tab)

    for window in [(1366, 650), (1280, 800), (390, 664), (320, 568), (568, 320)]:
        tab.resize(*window)
        start(tab, "Hatchling")
        found, put_backs = tab.evaluate("watchPutBacks()")
        assert not found and put_backs > 100, (found[:3], len(found), put_backs)
        tab.evaluate("drive()")
        tab.press("Menu")

    tab.evaluate("localStorage.removeItem('dragon-records')")
    tab.load("Page.reload")
    tab.resize(320, 568)
    for has_ghost in [False, True]:
        start(tab, "Hatchling")
        assert (tab.text_of(".to-best") is not None) == has_ghost
        found, banners = tab.evaluate("watchStarts()")
        assert not found, found
        assert [heading for heading, _ in banners] == [
            "Get ready: 1 turn", "Get ready: 3 turns", "Get ready: 7 turns", "Get ready: 15 turns",
            "Get ready: 31 turns", "Last lap: 63 turns"]
        assert all(advice.endswith(".") for _, advice in banners)
        tab.press("Menu")


if __name__ == "__main__":
    main(play)
