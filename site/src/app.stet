import ./controls
import ./lap { Lap }
import ./scenery { FinishLine, Gate, Marks, Mat, Paper, Racer, StartLine }
import ./track { Track }

var lap = Lap(Track(4))

task run_frames {
  var last_frame = await Window.next_frame()
  loop {
    now = await Window.next_frame()
    @lap.step(controls.steering, min(now - last_frame, 50.0) / 1000.0)
    last_frame = now
  }
}

view Page() {
  stretches = @lap.track.stretches
  center = @lap.car.position

  <main class="dark" on.keydown={controls.press_key(event)} on.keyup={controls.release(event.code)}>
    <svg
      class="stage"
      viewBox="{center.x - 320.0} {center.y - 320.0} 640 640"
      role="img"
      aria-label="The track"
    >
      <Mat/>
      <Paper stretches={@lap.track.paper()}/>
      <StartLine line={stretches[0].start}/>
      <FinishLine line={stretches[stretches.size - 1].end}/>
      <Marks skids={@lap.trail.skids}/>
      <Gate checkpoint={@lap.stretch().end}/>
      <Racer car={@lap.car} is_waiting={@lap.restart_wait > 0.0}/>
    </svg>
  </main>
}
