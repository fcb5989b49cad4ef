// The page, which puts the scene together with whichever screen is over it.
import icons { Icon }
import widgets/dialog
import widgets/shortcuts
import ./controls
import ./dashboard { Dashboard }
import ./finale { Finale }
import ./game { Game }
import ./pads { Pads }
import ./play
import ./records
import ./scene { Scene }
import ./sound
import ./tap_button { TapButton }
import ./title { Title }

// The game steers for itself only on the title screen, whose frames never enter a best time or
// keep a dragon.
claim never uses Game.autoplay except [play.play_demo, Game.demo]
claim never uses records.enter except [play.play_frames]
claim never uses records.keep_dragon except [play.play_frames]

// Only the screens that have no run under way can put another in its place.
claim never uses play.start except [Title, Finale]
claim never uses play.show_last_dragon except [Title]

// A run is left only from the question, or from its results.
claim never uses play.leave except [Question, Finale]

type Command = pause | mute

const commands = [
  shortcuts.Command { id: Command.pause, label: "Pause", keys: "escape" },
  shortcuts.Command { id: Command.pause, label: "Pause", keys: "p" },
  shortcuts.Command { id: Command.mute, label: "Mute", keys: "m" },
]

var listener = shortcuts.Listener()

fn press_key(event: KeyEvent) {
  command = @listener.press(event, commands) else return controls.press_key(event, play.can_pause)

  // Each command flips a switch, which a key's repeats would flip back.
  if event.repeat { return }
  match command {
    :pause => match play.mode {
      :asking => play.go_back()
      :paused => play.resume()
      else => play.pause()
    }
    :mute => sound.toggle()
  }
}

view Page() {
  <main
    class="dark"
    class.night={play.run.is_ending()}
    class.dusk={play.run.phase == :revealing}
    on.keydown={press_key(event)}
    on.keyup={controls.release_key(event)}
  >
    if play.mode == :title {
      <div class="stage beside-panel"><Scene game={play.run} shot={play.shot}/></div>
      <Title/>
    } else {
      <Run/>
    }
    match play.mode {
      :paused => <PauseMenu/>
      :asking => <Question/>
      else => <CornerButtons/>
    }
  </main>
}

view CornerButtons() {
  <div class="corner-buttons">
    <TapButton
      class="icon"
      aria-label="Mute"
      aria-pressed={sound.is_muted}
      on.press={sound.toggle()}
    >
      <Icon name={if sound.is_muted { icons.volume_x } else { icons.volume_2 }}/>
    </TapButton>
    if play.can_pause {
      <TapButton class="icon" aria-label="Pause" on.press={play.pause()}>
        <Icon name={icons.pause}/>
      </TapButton>
    }
  </div>
}

view Run() {
  phase = play.run.phase

  // As the camera pulls back, it also makes room for the results.
  <div class="stage" class.beside-panel={play.run.is_ending()} class.sliding={phase == :revealing}>
    <Scene game={play.run} shot={play.shot} ghost={play.rival?.place_in(play.run)}/>
  </div>
  if phase == :over {
    <Finale game={play.run} rival={play.rival} shot={play.shot}/>
  } else if phase != :revealing {
    if play.can_pause { <Pads/> }
    <Dashboard game={play.run} rival={play.rival}/>
  }
}

view PauseMenu() {
  <PauseDialog heading="Paused" on.close={play.resume()}>
    <p>"Steer with the arrow keys, with A and D, or by holding either side of the screen."</p>
    <TapButton class="primary" autofocus on.press={play.resume()}>"Keep driving"</TapButton>
    <TapButton on.press={play.ask_to_give_up()}>"Give up this run"</TapButton>
  </PauseDialog>
}

// Its buttons are where the menu has words, and its words where the menu has buttons. So the second
// half of a double tap presses nothing.
view Question() {
  <PauseDialog heading="Give up this run?" on.close={play.go_back()}>
    <div class="answers">
      <TapButton class="primary" autofocus on.press={play.go_back()}>"Go back"</TapButton>
      <TapButton on.press={play.leave()}>"Give up"</TapButton>
    </div>
    <p>
      "The laps that you've driven in it will be lost. Your best times and your last dragon stay as they are."
    </p>
  </PauseDialog>
}

// A dialog keeps its key presses from the page, so this one has to hear them itself. Nothing behind
// it can be pressed, so it has Mute too.
view PauseDialog(heading: Str, on.close, children: view()) {
  <dialog.Dialog
    class="pause"
    aria-label={heading}
    on.close={on.close()}
    on.keydown={press_key(event)}
  >
    <h2>{heading}</h2>
    children()
    <CornerButtons/>
  </dialog.Dialog>
}
