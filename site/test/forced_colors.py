#!/usr/bin/env python3
"""Looks at the built page with the browser's forced colors on, which a page test can't turn on."""
import base64
import sys
import zlib

sys.dont_write_bytecode = True
from driver import SIZES, choose, give_up
from harness import main


def first_pixel(png):
    """No filter changes a picture's first pixel, so it just follows its row's one byte of header."""
    at, packed = 8, b""
    while at < len(png):
        size = int.from_bytes(png[at:at + 4], "big")
        if png[at + 4:at + 8] == b"IDAT":
            packed += png[at + 8:at + 8 + size]
        at += size + 12
    return zlib.decompress(packed)[1:4]


def brightness_of(tab, selector):
    """The luminance of the pixel that's drawn just inside the middle of an element's left edge."""
    box = tab.evaluate(f"document.querySelector({selector!r}).getBoundingClientRect().toJSON()")
    clip = dict(x=box["x"] + 6, y=box["y"] + box["height"] / 2, width=1, height=1, scale=1)
    png = base64.b64decode(tab.call("Page.captureScreenshot", clip=clip)["data"])
    pixel = first_pixel(png)
    return sum(weight * (part / 255) ** 2.2 for weight, part in zip([0.2126, 0.7152, 0.0722], pixel))


def standing_out(tab, parts, ground):
    """The names of the parts that have a contrast of 3 to 1 with what they lie on."""
    behind = brightness_of(tab, ground)
    lights = {name: brightness_of(tab, selector) for name, selector in parts.items()}
    return [name for name, light in lights.items()
            if max(light, behind) + 0.05 >= 3 * (min(light, behind) + 0.05)]


def marked_sizes(tab):
    return standing_out(tab, {size: f".choice:has([aria-label={size}])" for size in SIZES}, ".title")


def play(tab, url):
    for scheme in ["light", "dark"]:
        tab.call("Emulation.setEmulatedMedia", features=[
            dict(name="forced-colors", value="active"), dict(name="prefers-color-scheme", value=scheme)])
        tab.load("Page.navigate", url=url)
        tab.evaluate("document.querySelector('.title').getAnimations().forEach(fade => fade.finish())")
        assert marked_sizes(tab) == ["Dragon"], scheme
        for size in SIZES:
            choose(tab, size)
            for focused in [f"[aria-label={size}]", ".primary"]:
                tab.evaluate(f"document.querySelector({focused!r}).focus()")
                assert marked_sizes(tab) == [size], (scheme, focused)

        # The only other thing that's on or off by its color is the pad that's steering.
        tab.press("Start driving")
        pads = {side: f".pads .{side}" for side in ["left", "right"]}
        for side, code in [("left", "KeyA"), ("right", "KeyD")]:
            tab.call("Input.dispatchKeyEvent", type="keyDown", code=code)
            assert standing_out(tab, pads, ".dashboard") == [side], scheme
            tab.call("Input.dispatchKeyEvent", type="keyUp", code=code)
        give_up(tab)


if __name__ == "__main__":
    main(play)
