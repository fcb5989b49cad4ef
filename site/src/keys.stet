// What a key does when it's pressed: it's a shortcut, or else it may steer.
import widgets/shortcuts
import ./controls
import ./play
import ./sound

type Command = pause | mute

const commands = [
  shortcuts.Command { id: Command.pause, label: "Pause", keys: "escape" },
  shortcuts.Command { id: Command.pause, label: "Pause", keys: "p" },
  shortcuts.Command { id: Command.mute, label: "Mute", keys: "m" },
]

var listener = shortcuts.Listener()

pub fn press(event: KeyEvent) {
  command = @listener.press(event, commands) else return controls.press_key(event, play.can_pause)

  // Each command flips a switch, which a key's repeats would flip back.
  if event.repeat { return }
  match command {
    :pause => match play.mode {
      :asking => play.go_back()
      :paused => play.resume()
      else => play.pause()
    }
    :mute => sound.toggle()
  }
}
