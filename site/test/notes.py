#!/usr/bin/env python3
"""Checks the pitch of each note that the built page rings, which a page test can't hear."""
import sys

sys.dont_write_bytecode = True
from driver import start, take_over_frames
from harness import main

# The notes are triangle waves, and the engine isn't.
LISTENER = """
const rung = [], startTone = OscillatorNode.prototype.start
OscillatorNode.prototype.start = function (...when) {
    if (this.type == "triangle") rung.push(Math.round(this.frequency.value))
    startTone.apply(this, when)
}
"""

FINISH = [440, 554, 659, 880]


def notes_until(tab, words):
    """Drives until the gauges have these words, and returns what rang on the way."""
    return tab.evaluate(f"drive({words!r}).then(() => rung.splice(0))")


def play(tab, url):
    take_over_frames(tab, LISTENER)
    tab.load("Page.navigate", url=url)
    start(tab, "Hatchling")
    assert notes_until(tab, "2 of 3 checkpoints") == [247]
    assert notes_until(tab, "3 of 3 checkpoints") == FINISH
    assert notes_until(tab, "4 of 5 checkpoints") == [247, 277, 247]
    assert notes_until(tab, "5 of 5 checkpoints") == FINISH

    tab.press("Mute")
    assert notes_until(tab, "9 of 9 checkpoints") == []
    assert tab.text_of(".lap-figures") == "7 of 7 turns linked"


if __name__ == "__main__":
    main(play)
