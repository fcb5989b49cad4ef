"""How the scripts here play the game, in a tab from harness.py. It's no test itself."""

SIZES = ["Hatchling", "Dragon", "Elder"]

# Each frame is a tenth of a second. `drive` holds the key that the first pace note calls for, and
# returns the furthest that the ghost was from the car, and the last lap that it was seen in.
DRIVER = """
let waiting = new Map(), lastId = 0, now = 0
requestAnimationFrame = callback => (waiting.set(++lastId, callback), lastId)
cancelAnimationFrame = id => waiting.delete(id)

const find = selector => document.querySelector(selector)
const key = (type, code) =>
    find("main").dispatchEvent(new KeyboardEvent(type, { code, key: code, bubbles: true }))
const place = selector => find(selector).getAttribute("transform").match(/-?[\\d.]+/g)

async function frame() {
    const callbacks = waiting
    waiting = new Map()
    now += 100
    callbacks.forEach(callback => callback(now))
    await scheduler.yield()
}

async function waitFor(selector) {
    while (!find(selector)) await frame()
}

async function drive(until, idleFrames = 0) {
    let held = null, furthest = 0, lap = null
    for (let i = 0; i < idleFrames; i++) await frame()
    while (!find(".finale") && !(until && find(".dashboard").textContent.includes(until))) {
        const wanted = find(".now.left") ? "ArrowLeft" : find(".now.right") ? "ArrowRight" : null
        if (wanted != held && held) key("keyup", held)
        if (wanted != held && wanted) key("keydown", wanted)
        held = wanted
        await frame()
        if (find(".ghost") && find(".pace-notes")) {
            const [ghost, car] = [place(".ghost"), place(".car")]
            furthest = Math.max(furthest, Math.hypot(ghost[0] - car[0], ghost[1] - car[1]))
            lap = find("h1").textContent
        }
    }
    if (held) key("keyup", held)
    return [furthest, lap]
}
"""


def take_over_frames(tab, more_code=""):
    """From the next load on, the page has a frame only when DRIVER gives it one."""
    tab.call("Page.addScriptToEvaluateOnNewDocument", source=DRIVER + more_code)


def choose(tab, size):
    tab.evaluate(f"document.querySelector('[aria-label={size}]').click()")


def start(tab, size):
    choose(tab, size)
    tab.press("Start driving")


def give_up(tab):
    for button in ["Pause", "Give up this run", "Give up"]:
        tab.press(button)
