// The run that's being played, and the frames that move it on.
import router
import ./camera
import ./controls
import ./game { Breed, Game }
import ./records
import ./sound
import ./vector { Vector }

// On the title screen the game plays itself. After a pause it holds still for a moment, so that the
// player can get a finger back on a key.
pub type Mode = title | playing | paused | resuming

pub var mode = Mode.title
pub var run = Game.demo()
var focus = Vector {}

// The latest run that the player finished, as it stood when its results came up.
pub var last_dragon: Game? = none

pub live shot = if @mode == :title { camera.wide_shot(@run) } else { camera.shot(@run, @focus) }
pub live can_pause = @mode is :playing | :resuming and not @run.is_ending()

pub fn start(breed: Breed) {
  sound.prepare()
  @run = Game(breed)
  @focus = camera.followed(@focus, @run, 0.0)
  @mode = :playing
  controls.release_pointers()
}

pub fn pause() {
  if not @can_pause { return }
  @mode = :paused

  // The pads go away, and so won't hear a finger being lifted.
  controls.release_pointers()
}

// On the title screen, this would otherwise hand the player a run that the game had driven.
pub fn resume() {
  if @mode == :paused { @mode = :resuming }
}

pub fn leave() {
  @run = Game.demo()
  @mode = :title
}

// The run is over, so no frame is played and no time is entered. `records.time_to_beat` is still
// this run's, since only a later finish changes that.
pub fn show_last_dragon() {
  @run = @last_dragon else return
  @mode = :playing
}

task finish_resuming {
  run while @mode == :resuming

  await sleep(800ms)
  @mode = :playing
}

task ask_before_leaving {
  run while @mode != :title and @run.phase != :over

  await router.ask_before_leaving("Leave this run?")
}

// Looking away pauses the run, and so does the browser's question before the page is left. It lets
// go of the keys too, since one that's let go in another window is never reported.
task pause_on_blur {
  loop {
    await Window.wait_for(["blur", "visibilitychange", "beforeunload"])
    controls.release_all()
    pause()
  }
}

task play_frames {
  run while @mode == :playing and @run.phase != :over

  on_exit(() => sound.hush())
  var last_frame = await Window.next_frame()
  loop { play_frame(await seconds_to_next_frame(edit last_frame)) }
}

fn play_frame(seconds: F64) {
  (links, laps_done) = (@run.lap.links, @run.results.size)
  @run.advance(controls.steering, seconds)
  @focus = camera.followed(@focus, @run, seconds)
  if @run.phase == :over { @last_dragon = @run }

  sound.follow(@run)
  if @run.lap.links > links { sound.play_link(@run) }
  if @run.results.size > laps_done {
    sound.play_finish()
    if @run.is_ending() { records.enter(@run.breed, @run.seconds()) }
  }
}

task play_demo {
  run while @mode == :title

  if Window.matches_media("(prefers-reduced-motion: reduce)") { return }
  var last_frame = await Window.next_frame()
  loop {
    seconds = await seconds_to_next_frame(edit last_frame)
    @run.autoplay(seconds)
    if @run.phase == :over {
      await sleep(5s)
      @run = Game.demo()
    }
  }
}

// After a stall, the game slows down rather than let the car fly off unseen.
fn seconds_to_next_frame(edit last_frame: F64) -> F64 {
  now = await Window.next_frame()
  min(now - replace(edit last_frame, now), 100.0) / 1000.0
}
