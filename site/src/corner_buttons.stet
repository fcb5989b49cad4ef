// Mute and Pause, at the top right of the window. Their styles are in style.css, since the close-up
// of a dragon has its own button there.
import icons { Icon }
import ./play
import ./sound
import ./tap_button { TapButton }

pub view CornerButtons() {
  <div class="corner-buttons">
    <TapButton
      class="icon"
      aria-label="Mute"
      aria-pressed={sound.is_muted}
      on.press={sound.toggle()}
    >
      <Icon name={if sound.is_muted { icons.volume_x } else { icons.volume_2 }}/>
    </TapButton>
    if play.can_pause {
      <TapButton class="icon" aria-label="Pause" on.press={play.pause()}>
        <Icon name={icons.pause}/>
      </TapButton>
    }
  </div>
}
