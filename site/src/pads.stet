// Steering by touch, or with the mouse. Each half of the window is one pad.
import icons { Icon }
import ./controls

pub view Pads() {
  // Preventing the touch stops its click, which could land on a pause that came up meanwhile.
  <div
    class="pads"
    aria-hidden="true"
    on.touchstart.prevent={}
    on.pointerdown={controls.press_pointer(event)}
    on.pointermove={controls.move_pointer(event)}
    on.pointerup={controls.release_pointer(event)}
    on.pointercancel={controls.release_pointer(event)}
    on.contextmenu={event.prevent_default()}
  >
    <span class="left" class.held={controls.steering == :left}>
      <Icon name={icons.arrow_left}/>
    </span>
    <span class="right" class.held={controls.steering == :right}>
      <Icon name={icons.arrow_right}/>
    </span>
  </div>
}
