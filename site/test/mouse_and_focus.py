#!/usr/bin/env python3
"""Holds each of the mouse's buttons on the built page, and gives another window the focus.

A page test has only the main button, and only one window.
"""
import sys

sys.dont_write_bytecode = True
from driver import start
from harness import main


def lit_pads(tab):
    assert tab.text_of(".pads") is not None
    return [side for side in ["left", "right"] if tab.text_of(f".pads .held.{side}") is not None]


def check_mouse_buttons(tab):
    tab.evaluate("var menus = []; addEventListener('contextmenu', event => menus.push(event))")
    for button, pads in [("right", []), ("middle", []), ("left", ["right"])]:
        press = dict(x=900, y=400, button=button, clickCount=1)
        tab.call("Input.dispatchMouseEvent", type="mousePressed", **press)
        assert lit_pads(tab) == pads, button
        tab.call("Input.dispatchMouseEvent", type="mouseReleased", **press)
    assert tab.evaluate("menus.map(event => event.defaultPrevented)") == [True]


def visit_another_window(tab):
    """The page loses the focus but stays in sight, and then gets the focus back.

    Headless Chromium's windows never lose it to each other, so the other window is a frame's. It
    goes in the dialog if one is up, since nothing behind that can have the focus.
    """
    tab.evaluate("""{
        const other = document.createElement("iframe"), focused = document.activeElement
        const front = document.querySelector("dialog") ?? document.body
        front.append(other)
        const blurred = new Promise(done => addEventListener("blur", done, { once: true }))
        other.contentWindow.focus()
        blurred.then(() => { window.focus(); focused.focus(); other.remove() })
    }""")
    assert tab.evaluate("document.visibilityState") == "visible"


def check_focus(tab):
    tab.call("Input.dispatchKeyEvent", type="keyDown", code="ArrowLeft", key="ArrowLeft")
    assert lit_pads(tab) == ["left"]
    visit_another_window(tab)
    assert tab.text_of(".pause h2") == "Paused"

    tab.press("Give up this run")
    visit_another_window(tab)
    assert tab.text_of(".pause h2") == "Give up this run?"

    # The page never heard the key being let go.
    tab.press("Go back")
    tab.press("Keep driving")
    assert lit_pads(tab) == []


def play(tab, url):
    tab.resize(1280, 800)
    tab.load("Page.navigate", url=url)
    start(tab, "Dragon")
    check_mouse_buttons(tab)
    check_focus(tab)


if __name__ == "__main__":
    main(play)
