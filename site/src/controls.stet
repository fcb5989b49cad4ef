// Which way the player is steering.
import ./turns { Turn }

// Something that's being held down to steer.
type Source = key(code: Text) | pointer(id: Int)
data Hold { source: Source, turn: Turn }

var holds: List<Hold> = []

// People press the next key before they let go of the last, so the newest one wins.
pub live steering = @holds.last()?.turn

fn hold(source: Source, turn: Turn) {
  if @holds.any(other => other.source == source) { return }
  @holds.push(Hold { source, turn })
}

fn release(source: Source) { @holds.retain(other => other.source != source) }
pub fn release_pointers() { @holds.retain(other => other.source is not :pointer(_)) }
pub fn release_all() { @holds.clear() }

// Keys go by their position, so these are under the left hand on any keyboard.
table turn_for_key(code: Str) -> Turn? {
  "ArrowLeft" or "KeyA"  => :left
  "ArrowRight" or "KeyD" => :right
  else                   => none
}

// A key is noted on any screen, since it may still be down when the car next moves. The browser
// keeps its own use for the key unless `is_in_run`.
pub fn press_key(event: KeyEvent, is_in_run: Bool) {
  turn = turn_for_key(event.code) else return
  if event.ctrl or event.meta or event.alt { return }
  if is_in_run { event.prevent_default() }
  hold(:key(event.code), turn)
}

pub fn release_key(event: KeyEvent) { release(:key(event.code)) }

pub fn press_pointer(event: PointerEvent) {
  if event.button == 0 { hold(:pointer(event.id), side_of(event)) }
}

// A thumb can slide from one side to the other without being lifted.
pub fn move_pointer(event: PointerEvent) {
  for edit held in @holds {
    if held.source == :pointer(event.id) { held.turn = side_of(event) }
  }
}

pub fn release_pointer(event: PointerEvent) { release(:pointer(event.id)) }

fn side_of(event: PointerEvent) -> Turn {
  if event.x < event.width / 2.0 { :left } else { :right }
}
