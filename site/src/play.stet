// The run that's being played, and the frames that move it on.
import ./camera
import ./controls
import ./game { Game }
import ./vector { Vector }

pub var run = Game(:dragon)
var focus = Vector {}

pub live shot = camera.shot(@run, @focus)

task play_frames {
  var last_frame = await Window.next_frame()
  loop {
    now = await Window.next_frame()

    // After a stall, the game slows down rather than let the car fly off unseen.
    seconds = min(now - last_frame, 100.0) / 1000.0
    last_frame = now
    @run.advance(controls.steering, seconds)
    @focus = camera.followed(@focus, @run, seconds)
  }
}
