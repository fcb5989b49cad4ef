// Which way the player is steering.
import ./turns { Turn }

// Something that's being held down to steer. `source` names the key or the finger.
data Hold { source: Text, turn: Turn }

var holds: List<Hold> = []

// People press the next key before they let go of the last, so the newest one wins.
pub live steering = @holds.last()?.turn

pub fn hold(source: Str, turn: Turn) {
  if @holds.any(other => other.source == source) { return }
  @holds.push(Hold { source, turn })
}

pub fn release(source: Str) { @holds.retain(other => other.source != source) }
pub fn release_all() { @holds.clear() }

// Keys go by their position, so these are under the left hand on any keyboard.
table turn_for_key(code: Str) -> Turn? {
  "ArrowLeft" or "KeyA"  => :left
  "ArrowRight" or "KeyD" => :right
  else                   => none
}

pub fn press_key(event: KeyEvent) {
  turn = turn_for_key(event.code) else return
  if event.ctrl or event.meta or event.alt { return }
  event.prevent_default()
  hold(event.code, turn)
}
