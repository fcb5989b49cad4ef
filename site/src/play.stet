// The run that's being played, and the frames that move it on.
import router
import ./camera
import ./controls
import ./game { Breed, Game }
import ./records
import ./run { Run }
import ./sound
import ./vector { Vector }

// On the title screen the game plays itself. After a pause it holds still for a moment, so that the
// player can get a finger back on a key. It stays paused while it's asking whether to give up.
pub type Mode = title | playing | paused | asking | resuming

pub var mode = Mode.title
pub var run = Run { game: Game.demo() }
var focus = Vector {}

pub live shot = if @mode == :title {
  camera.wide_shot(@run.game)
} else {
  camera.shot(@run.game, @focus)
}

pub live can_pause = @mode is :playing | :resuming and not @run.game.is_ending()

pub fn start(breed: Breed) {
  claim @mode == :playing and identical(@run.game, Game(breed))

  sound.prepare()
  @run = Run { game: Game(breed), ghost: records.best_ghost(breed) }
  @focus = camera.followed(@focus, @run.game, 0.0)
  @mode = :playing
  controls.release_pointers()
}

pub fn pause() {
  claim @mode
    == if old @mode is :title | :asking or @run.game.is_ending() { old @mode } else { :paused }
  claim identical(@run, old @run)

  if not @can_pause { return }
  @mode = :paused

  // The pads go away, and so won't hear a finger being lifted.
  controls.release_pointers()
}

pub fn resume() {
  // Only a pause is resumed, so the title screen's run is never handed to the player.
  claim @mode == if old @mode == :paused { :resuming } else { old @mode }
  claim identical(@run, old @run)

  if @mode == :paused { @mode = :resuming }
}

pub fn ask_to_give_up() {
  claim @mode == if old @mode == :paused { :asking } else { old @mode }
  claim identical(@run, old @run)

  if @mode == :paused { @mode = :asking }
}

pub fn go_back() {
  claim @mode == if old @mode == :asking { :paused } else { old @mode }
  claim identical(@run, old @run)

  if @mode == :asking { @mode = :paused }
}

pub fn leave() {
  // A run that's under way is given up only from the question, whichever button calls this.
  claim if old @mode == :asking or old @run.game.phase == :over {
    @mode == :title
  } else {
    @mode == old @mode and identical(@run, old @run)
  }

  if @mode != :asking and @run.game.phase != :over { return }
  @run = Run { game: Game.demo() }
  @mode = :title
}

// That run is over, so no frame of it is played and no time is entered.
pub fn show_last_dragon() {
  claim if records.last_dragon is some(dragon) {
    @mode == :playing and identical(@run, dragon)
  } else {
    @mode == old @mode and identical(@run, old @run)
  }

  @run = records.last_dragon else return
  @mode = :playing
}

task finish_resuming {
  run while @mode == :resuming

  await sleep(800ms)
  @mode = :playing
}

task ask_before_leaving {
  run while @mode != :title and @run.game.phase != :over

  await router.ask_before_leaving("Leave this run?")
}

// Looking away pauses the run, and so does the browser's question before the page is left. It lets
// go of the keys too, since one that's let go in another window is never reported.
task pause_on_blur {
  loop {
    await Window.wait_for(["blur", "visibilitychange", "beforeunload"])
    controls.release_all()
    pause()
  }
}

task play_frames {
  run while @mode == :playing and @run.game.phase != :over

  on_exit(() => sound.hush())
  var last_frame = await Window.next_frame()
  loop { play_frame(await seconds_to_next_frame(edit last_frame)) }
}

fn play_frame(seconds: F64) {
  (links, laps_done) = (@run.game.lap.links, @run.game.results.size)
  @run.game.advance(controls.steering, seconds)
  @focus = camera.followed(@focus, @run.game, seconds)
  if @run.game.phase == :over { records.keep_dragon(@run) }

  sound.follow(@run.game)
  if @run.game.lap.links > links { sound.play_link(@run.game) }
  if @run.game.results.size > laps_done {
    sound.play_finish()

    // The time is entered at once, so that leaving the page during the pull-back doesn't lose it.
    if @run.game.is_ending() { @run.time_to_beat = records.enter(@run.game) }
  }
}

task play_demo {
  run while @mode == :title

  if Window.matches_media("(prefers-reduced-motion: reduce)") { return }
  var last_frame = await Window.next_frame()
  loop {
    seconds = await seconds_to_next_frame(edit last_frame)
    @run.game.autoplay(seconds)
    if @run.game.phase == :over {
      await sleep(5s)
      @run = Run { game: Game.demo() }
    }
  }
}

// After a stall, the game slows down rather than let the car fly off unseen.
fn seconds_to_next_frame(edit last_frame: F64) -> F64 {
  now = await Window.next_frame()
  min(now - replace(edit last_frame, now), 100.0) / 1000.0
}
