// Which way the player is steering.
import ./turns { Turn }

// Something that's being held down to steer. `source` names the key or the finger.
data Hold { source: Text, turn: Turn }

var holds: List<Hold> = []

// People press the next key before they let go of the last, so the newest one wins.
pub live steering = @holds.last()?.turn

fn hold(source: Str, turn: Turn) {
  if @holds.any(other => other.source == source) { return }
  @holds.push(Hold { source, turn })
}

pub fn release(source: Str) { @holds.retain(other => other.source != source) }
pub fn release_all() { @holds.clear() }

// Keys go by their position, so these are under the left hand on any keyboard.
table turn_for_key(code: Str) -> Turn? {
  "ArrowLeft" or "KeyA"  => :left
  "ArrowRight" or "KeyD" => :right
  else                   => none
}

pub fn press_key(event: KeyEvent) {
  turn = turn_for_key(event.code) else return
  if event.ctrl or event.meta or event.alt { return }
  event.prevent_default()
  hold(event.code, turn)
}

pub fn press_pointer(event: PointerEvent) {
  if event.button == 0 { hold(pointer_name(event), side_of(event)) }
}

// A thumb can slide from one side to the other without being lifted.
pub fn move_pointer(event: PointerEvent) {
  for edit held in @holds {
    if held.source == pointer_name(event) { held.turn = side_of(event) }
  }
}

pub fn release_pointer(event: PointerEvent) { release(pointer_name(event)) }

fn pointer_name(event: PointerEvent) -> Text { "pointer {event.id}" }

fn side_of(event: PointerEvent) -> Turn {
  if event.x < event.width / 2.0 { :left } else { :right }
}
