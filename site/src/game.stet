// A whole run: lap after lap, on a track that unfolds after each one.
import fields
import ./car { Car }
import ./lap { Lap }
import ./recording { Recording }
import ./skids { Skid, is_copy }
import ./track { Track }
import ./turns { Folds, Turn }

// How large a dragon the run ends with. Lap n is driven on a strip that was folded n times.
pub table Breed | title: Str  | laps: Folds | about_minutes: Int {
  hatchling     | "Hatchling" | 6           | 2
  dragon        | "Dragon"    | 8           | 6
  elder         | "Elder"     | 10          | 22
}

// Each lap is got ready for, driven and finished. Then the track unfolds, or after the last lap,
// the camera pulls back to reveal the dragon.
pub table Phase | seconds: F64? {
  ready         | 1.7
  driving       | none
  finished      | 1.2
  unfolding     | 2.4
  revealing     | 5.0
  over          | none
}

// A lap is played in steps no longer than this, so it goes the same at any frame rate.
const longest_step = 1.0 / 120.0

// The title screen opens on a track that's large enough to look like a dragon, and a few seconds
// from its finish.
const demo_lap = 6
const demo_checkpoints_left = 7

pub data LapResult { key lap: Int, turns: Int, links: Int, seconds: F64 }
pub LapResult is fields.Fields

pub type Game {
  pub readonly breed: Breed,
  pub readonly lap: Lap,
  pub readonly phase: Phase = :ready,
  pub readonly results: List<LapResult> = [],
  // There's one for each lap so far, including the one that's under way.
  pub readonly recordings: List<Recording>,
  // These are the last lap's marks, and their copy on the new half.
  pub readonly old_marks: List<Skid> = [],
  pub readonly guide: List<Skid> = [],
  phase_seconds: F64 = 0.0,
}
  claim 1 <= @lap.track.folds <= @breed.laps
  // Nothing that follows a lap can happen until all of its checkpoints have been passed.
  claim @lap.is_finished() == (@phase is :finished | :revealing | :over)
  claim if @phase is :revealing | :over { @lap.track.folds == @breed.laps }
  claim if @phase == :finished { @lap.track.folds < @breed.laps }
  claim @results.size == if @lap.is_finished() { @lap.track.folds } else { @lap.track.folds - 1 }
  // Each lap has its own result, and the latest is just what that lap came to.
  claim every i, row in @results { row.lap == i + 1 and 0 <= row.links <= row.turns }
  claim if @lap.is_finished() { is_result_of(@results[@results.size - 1], @lap) }
  // Each lap has its own recording, with a time for each checkpoint passed. The last is its result.
  claim @recordings.size == @lap.track.folds
  claim @recordings[@recordings.size - 1].splits.size == @lap.progress.passed
  claim every i, row in @results {
    @recordings[i].splits.size == row.turns + 2 and identical(@recordings[i].seconds(), row.seconds)
  }
  // The guide is the old marks, swung round the crease in the middle of the track.
  claim is_copy(@guide, @old_marks, @lap.track.hinge().vector(), @lap.track.stretches.size)
  claim every method { carries_on(old self, self) }

spec fn is_result_of(row: LapResult, lap: Lap) -> Bool {
  row.turns == lap.track.turns.size
    and row.links == lap.links
    and identical(row.seconds, lap.seconds)
}

// Nothing that has been won is taken back: no lap, no result, and within a lap, no checkpoint.
spec fn carries_on(before: Game, after: Game) -> Bool {
  after.breed == before.breed
    and after.lap.track.folds >= before.lap.track.folds
    and after.results.size >= before.results.size
    and (every i, row in before.results { identical(after.results[i], row) })
    and (if after.lap.track.folds == before.lap.track.folds {
      identical(after.lap.track, before.lap.track)
        and after.lap.progress.passed >= before.lap.progress.passed
    })
}

pub fn Game.new(breed: Breed) -> Game {
  claim result.breed == breed and result.phase == :ready and identical(result.lap, Lap(Track(1)))
  claim result.old_marks.is_empty()

  lap = Lap(Track(1))
  Game { breed, recordings: [Recording(lap)], lap }
}

pub fn Game.lap_number(self) -> Int { @lap.track.folds }
pub fn Game.is_last_lap(self) -> Bool { @lap_number() == @breed.laps }
pub fn Game.is_ending(self) -> Bool { @phase is :revealing | :over }

// The time spent driving, which leaves out the waits between laps.
pub fn Game.seconds(self) -> F64 {
  var total = if @lap.is_finished() { 0.0 } else { @lap.seconds }
  for finished in @results { total += finished.seconds }
  total
}

// How much of the phase has gone, from 0 to 1. It's 1 for a phase that has no set length.
pub fn Game.phase_share(self) -> F64 {
  @phase.seconds.map(length => min(@phase_seconds / length, 1.0)) else 1.0
}

// The car as it's seen, which slides on for a moment after the finish, and has stopped by the end.
pub fn Game.car(self) -> Car {
  match @phase {
    :unfolding | :ready | :driving => @lap.car
    :finished | :revealing => @lap.car.coasted(@phase_seconds)
    :over => @lap.car.coasted(F64.infinity())
  }
}

pub fn Game.advance(edit self, steering: Turn?, seconds: F64) {
  // It plays the time out in equal steps, with the player's steering, and does nothing else.
  spec count = step_count(seconds)
  claim identical(some(self), after_steps(old self, steering, seconds / F64(count), count))

  steps = step_count(seconds)
  for done in 0..steps {
    invariant identical(some(self), after_steps(old self, steering, seconds / F64(steps), done))
    invariant carries_on(old self, self)

    @step(steering, seconds / F64(steps))
  }
}

fn step_count(seconds: F64) -> Int {
  claim 1 <= result <= 1000
  claim if 0.0 <= seconds <= 8.0 { seconds / F64(result) <= 0.00834 }

  (seconds / longest_step).ceil().to_int_clamped(1, 1000)
}

spec fn after_steps(game: Game, steering: Turn?, seconds: F64, count: Int) -> Game? {
  if count <= 0 { return game }
  after_step(try after_steps(game, steering, seconds, count - 1), steering, seconds)
}

// Only claims call this. To them, its result is none if the step panics.
fn after_step(game: Game, steering: Turn?, seconds: F64) -> Game? {
  var next = game
  next.step(steering, seconds)
  next
}

spec fn lap_after_step(lap: Lap, steering: Turn?, seconds: F64) -> Lap {
  var next = lap
  next.step(steering, seconds)
  next
}

// The phase after a step that leaves `lap` as it is. `seconds` is how long the phase has lasted.
spec fn next_phase(phase: Phase, seconds: F64, lap: Lap, breed: Breed) -> Phase {
  match phase {
    :ready if seconds >= 1.7 => :driving
    :driving if lap.is_finished() => if lap.track.folds < breed.laps {
      :finished
    } else {
      :revealing
    }
    :finished if seconds >= 1.2 => :unfolding
    :unfolding if seconds >= 2.4 => :ready
    :revealing if seconds >= 5.0 => :over
    else => phase
  }
}

pub fn Game.step(edit self, steering: Turn?, seconds: F64) {
  spec before = old @lap

  // The track changes only after a finish, when it unfolds once and the car goes back to its start.
  claim identical(@lap.track, before.track)
    or (before.is_finished()
      and @lap.progress.passed == 0
      and @lap.track.turns
        == before.track.turns
          + [Turn.left]
          + before.track.turns.reversed().map(turn => turn.swapped()))
  claim @lap.progress.passed <= before.progress.passed + 1

  // The phases come in order, each when the one before it is done.
  spec waited = old @phase_seconds + seconds
  claim @phase == next_phase(old @phase, waited, @lap, @breed)
  claim identical(@phase_seconds, if @phase == old @phase { waited } else { 0.0 })

  // While driving, the lap takes one step. Otherwise it stands still, until a new one begins.
  spec unfolds = old @phase == :finished and waited >= 1.2
  claim if old @phase == :driving {
    identical(@lap, lap_after_step(before, steering, seconds))
  } else if unfolds {
    identical(@lap, Lap(before.track.unfolded()))
  } else {
    identical(@lap, before)
  }

  // The old marks are those of the lap just driven, and stay as they are until the next unfolding.
  claim identical(@old_marks, if unfolds { before.trail.skids } else { old @old_marks })

  // A checkpoint's time is the lap's clock as it's passed, and is never changed afterward.
  spec current = before.track.folds - 1
  claim every i in 0..current { identical(@recordings[i], old @recordings[i]) }
  claim identical(
    @recordings[current].splits,
    if @lap.progress.passed > before.progress.passed {
      old @recordings[current].splits + [@lap.seconds]
    } else {
      old @recordings[current].splits
    },
  )

  @phase_seconds += seconds
  is_time_up = @phase.seconds is some(length) and @phase_seconds >= length
  var next = @phase
  match @phase {
    :ready if is_time_up => next = :driving
    :driving => {
      was_standing = @lap.is_standing()
      @lap.step(steering, seconds)

      // Only a put-back makes the car stand. The recording has to know, or the ghost would glide
      // across the jump.
      was_put_back = @lap.is_standing() and not was_standing
      @recordings[@recordings.size - 1].follow(@lap, was_put_back)
      if @lap.is_finished() {
        @results.push(result_of(@lap))
        next = if @lap.track.folds == @breed.laps { :revealing } else { :finished }
      }
    }
    :finished if is_time_up => {
      hinge = @lap.track.tip().vector()
      @old_marks = @lap.trail.skids
      @lap = Lap(@lap.track.unfolded())
      @recordings.push(Recording(@lap))
      @guide = skids.carried(@old_marks, hinge, @lap.track.stretches.size)
      next = :unfolding
    }
    :unfolding if is_time_up => next = :ready
    :revealing if is_time_up => next = :over
    else => return
  }

  if next != @phase { (@phase, @phase_seconds) = (next, 0.0) }
}

fn result_of(lap: Lap) -> LapResult {
  LapResult {
    lap: lap.track.folds,
    turns: lap.track.turns.size,
    links: lap.links,
    seconds: lap.seconds,
  }
}

// Plays by itself, holding the key for whichever corner it's in.
pub fn Game.autoplay(edit self, seconds: F64) { @advance(@lap.stretch().turn, seconds) }

// A run that has played itself to just before a finish, so that its track is about to unfold.
pub fn Game.demo() -> Game {
  var game = Game(:dragon)
  while game.lap_number() < demo_lap
      or game.lap.track.stretches.size - game.lap.progress.passed > demo_checkpoints_left {
    game.autoplay(0.025)
  }

  game
}
