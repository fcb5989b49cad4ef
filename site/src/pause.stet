// The pause menu, and the question before a run is given up.
import widgets/dialog
import ./corner_buttons { CornerButtons }
import ./keys
import ./play
import ./tap_button { TapButton }

pub view PauseMenu() {
  <PauseDialog heading="Paused" on.close={play.resume()}>
    <p>"Steer with the arrow keys, with A and D, or by holding either side of the screen."</p>
    <TapButton class="primary" autofocus on.press={play.resume()}>"Keep driving"</TapButton>
    <TapButton on.press={play.ask_to_give_up()}>"Give up this run"</TapButton>
  </PauseDialog>
}

// Its buttons are where the menu has words, and its words where the menu has buttons. So the second
// half of a double tap presses nothing.
pub view Question() {
  <PauseDialog heading="Give up this run?" is_question={true} on.close={play.go_back()}>
    <div class="answers">
      <TapButton class="primary" autofocus on.press={play.go_back()}>"Go back"</TapButton>
      <TapButton on.press={play.leave()}>"Give up"</TapButton>
    </div>
    <p>
      "The laps that you've driven in it will be lost. Your best times and your last dragon stay as they are."
    </p>
  </PauseDialog>
}

// A dialog keeps its key presses from the page, so this one has to hear them itself. Nothing behind
// it can be pressed, so it has Mute too.
view PauseDialog(heading: Str, is_question: Bool = false, on.close, children: view()) {
  <dialog.Dialog
    class="pause"
    class.question={is_question}
    aria-label={heading}
    on.close={on.close()}
    on.keydown={keys.press(event)}
  >
    <h2>{heading}</h2>
    children()
    <CornerButtons/>
  </dialog.Dialog>
}
