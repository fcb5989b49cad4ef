// A button for a player who has a thumb on the screen. A browser makes a click only of a lone
// finger, so this follows each finger itself. The mouse, the keys and a screen reader still click
// it.

// A finger rolls as it's lifted, so it may end this many pixels outside the button.
const slack = 10.0

pub view TapButton(on.press, children: view(), ...button) {
  // These landed on the button. One that only slid here presses nothing.
  var fingers: List<Int> = []

  fn forget(event: PointerEvent) { @fingers.retain(id => id != event.id) }

  fn lift(event: PointerEvent) {
    is_tap = @fingers.has(event.id) and is_on_button(event)
    forget(event)
    if is_tap { on.press() }
  }

  // Preventing the touch stops a lone finger's click, which would land on whatever came up next.
  <button
    ...
    on.touchstart.prevent={}
    on.pointerdown={if is_finger(event) and event.button == 0 { @fingers.push(event.id) }}
    on.pointerup={lift(event)}
    on.pointercancel={forget(event)}
    on.click={if not is_finger(event) { on.press() }}
  >
    children()
  </button>
}

// A tablet's pen sends touches too.
fn is_finger(event: PointerEvent) -> Bool { event.touch or event.pen }

fn is_on_button(event: PointerEvent) -> Bool {
  -slack <= event.x <= event.width + slack and -slack <= event.y <= event.height + slack
}
