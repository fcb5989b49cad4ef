// The page, which puts the scene together with whichever screen is over it.
import icons { Icon }
import widgets/dialog
import widgets/shortcuts
import ./controls
import ./dashboard { Dashboard }
import ./pads { Pads }
import ./play
import ./scene { Scene }
import ./title { Title }

type Command = pause

const commands = [
  shortcuts.Command { id: Command.pause, label: "Pause", keys: "escape" },
  shortcuts.Command { id: Command.pause, label: "Pause", keys: "p" },
]

var listener = shortcuts.Listener()

fn press_key(event: KeyEvent) {
  if not play.can_pause { return }
  match @listener.press(event, commands) {
    some(:pause) => play.pause()
    none => controls.press_key(event)
  }
}

view Page() {
  <main class="dark" on.keydown={press_key(event)} on.keyup={controls.release(event.code)}>
    <div class="stage" class.beside-panel={play.mode == :title}>
      <Scene game={play.run} shot={play.shot}/>
    </div>
    if play.can_pause { <Pads/> }
    if play.mode == :title { <Title/> } else { <Dashboard game={play.run}/> }
    <div class="corner-buttons">
      if play.can_pause {
        <button class="icon" aria-label="Pause" on.click={play.pause()}>
          <Icon name={icons.pause}/>
        </button>
      }
    </div>
    if play.mode == :paused { <PauseMenu/> }
  </main>
}

view PauseMenu() {
  <dialog.Dialog
    class="pause"
    aria-label="Paused"
    on.close={play.resume()}
    on.keydown={if event.key == "p" and not event.repeat { play.resume() }}
  >
    <h2>"Paused"</h2>
    <p>"Steer with the arrow keys, with A and D, or by holding either side of the screen."</p>
    <button class="primary" autofocus on.click={play.resume()}>"Keep driving"</button>
    <button on.click={play.leave()}>"Give up this run"</button>
  </dialog.Dialog>
}
