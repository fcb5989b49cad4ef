#!/usr/bin/env python3
"""Drives a whole Dragon on the built page, and reads its advice, its colors and its saved file.

A page test is too slow for eight laps.
"""
import pathlib
import sys
import tempfile
from xml.etree import ElementTree

sys.dont_write_bytecode = True
from driver import start, take_over_frames
from harness import main

BANNERS = [
    ["Get ready: 1 turn", "Hold left all the way round a blue corner."],
    ["Get ready: 3 turns", "Blue is left, and red is right."],
    ["Get ready: 7 turns", "Flick from one drift into the next to gain speed."],
    ["Get ready: 15 turns", "The colored marks are your last lap, backward."],
    ["Get ready: 31 turns", "Change sides just before each checkpoint."],
    ["Get ready: 63 turns", "Stay on the paper to keep your chain."],
    ["Get ready: 127 turns", "Stay on the paper to keep your chain."],
    ["Last lap: 255 turns", "Stay on the paper to keep your chain."],
]
COLORS = ["#fbf4e2", "#fbf4e2", "#ff9ad5", "#b79bff", "#5cc2ff", "#6fe3a1", "#ffc53d", "#ff6f61"]


def read_each(tab, selector, code):
    return tab.evaluate(f"[...document.querySelectorAll({selector!r})].map(e => {code})")


def as_rgb(color):
    return "rgb({}, {}, {})".format(*bytes.fromhex(color[1:]))


def save(tab):
    """Presses Save, and returns the file's name and its picture."""
    with tempfile.TemporaryDirectory() as folder:
        tab.call("Browser.setDownloadBehavior", behavior="allow", downloadPath=folder)
        tab.press("Save")
        tab.wait_until(lambda: any(pathlib.Path(folder).glob("*.svg")))
        [file] = pathlib.Path(folder).glob("*.svg")
        return file.name, ElementTree.parse(file)


def play(tab, url):
    take_over_frames(tab)
    tab.load("Page.navigate", url=url)
    tab.press("Mute")
    start(tab, "Dragon")
    for lap, banner in enumerate(BANNERS, start=1):
        tab.evaluate(f"drive('Lap {lap} of').then(() => waitFor('.pace-notes'))")
        assert read_each(tab, ".banner h2, .banner p", "e.textContent") == banner, lap
    tab.evaluate("drive()")

    swatches = read_each(tab, ".swatch", "[e.textContent, getComputedStyle(e).borderLeftColor]")
    assert swatches == [[str(lap), as_rgb(color)] for lap, color in enumerate(COLORS, start=1)]
    assert read_each(tab, ".portrait g", "e.getAttribute('stroke')") == COLORS

    name, picture = save(tab)
    assert name == "dragon-in-skids.svg"
    time = tab.text_of(".totals dd")
    assert picture.findtext("{*}title") == f"Drifting the Dragon Curve: 8 laps in {time}"
    skids = read_each(tab, ".portrait .skids", "e.getAttribute('d')")
    assert [(layer.get("stroke"), layer[1].get("d")) for layer in picture.findall("{*}g")] == list(
        zip(COLORS, skids))


if __name__ == "__main__":
    main(play)
