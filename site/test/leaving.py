#!/usr/bin/env python3
"""Tries the two ways out of a run on the built page, as a page test can't.

It answers the browser's own question with "Stay", and presses two of the buttons for giving up
before the page is drawn again.
"""
import sys
import time

sys.dont_write_bytecode = True
from driver import start
from harness import main

# The run's lap, checkpoints, clock and chain, and the car.
RUN_AS_SHOWN = """[document.querySelector(".dashboard").textContent,
    document.querySelector(".car").getAttribute("transform")]"""


def leave_but_stay(tab, method, **params):
    """Tries to leave, and takes a while to decide to stay."""
    tab.send(method, **params)
    while (message := tab.receive()).get("method") != "Page.javascriptDialogOpening":
        assert message.get("method") != "Page.frameNavigated", "it should have asked"
    assert message["params"]["type"] == "beforeunload"
    time.sleep(1)
    tab.call("Page.handleJavaScriptDialog", accept=False)


def check_staying(tab):
    # This notes the run at the very moment that the browser asks.
    tab.evaluate(f"addEventListener('beforeunload', () => {{ window.asked_at = {RUN_AS_SHOWN} }}, true)")
    earlier = tab.call("Page.getNavigationHistory")["entries"][0]["id"]
    for method, params in [
        ("Page.reload", {}),
        ("Page.navigateToHistoryEntry", {"entryId": earlier}),
        ("Page.close", {}),
    ]:
        clock = tab.text_of("[role=timer]")
        tab.wait_until(lambda: tab.text_of("[role=timer]") != clock)
        for _ in ["while driving", "while paused"]:
            leave_but_stay(tab, method, **params)
            time.sleep(0.5)
            assert tab.text_of(".pause h2") == "Paused", method
            assert tab.evaluate(RUN_AS_SHOWN) == tab.evaluate("asked_at"), method
        tab.press("Keep driving")


def check_two_presses_at_once(tab):
    # Resuming doesn't get past the question, and going back just after giving up doesn't take over
    # the title screen's run.
    tab.press("Pause")
    tab.press("Give up this run", "Keep driving")
    assert tab.text_of(".pause h2") == "Give up this run?"
    tab.press("Give up", "Go back")
    time.sleep(1.5)
    assert tab.text_of(".title") and tab.text_of(".dashboard") is None


def play(tab, url):
    tab.load("Page.navigate", url=url)
    start(tab, "Dragon")
    check_staying(tab)
    check_two_presses_at_once(tab)
    tab.load("Page.reload")


if __name__ == "__main__":
    main(play)
