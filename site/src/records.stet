// The best time for each size of dragon and its ghost, which are kept in the browser, and the last
// dragon, which lasts only as long as the page.
import json { Json }
import storage
import ./game { Breed, Game }
import ./ghost { Ghost }
import ./run { Run }

// The seconds are keyed by the breed's name.
data Records { best_seconds: Map<Text, F64> = Map() }
Records is Json

live records = storage.slot("dragon-records", Records {})

// The latest run to finish, as it stood when its results came up.
pub var last_dragon: Run? = none

pub fn best(breed: Breed) -> F64? { @records.value.best_seconds.get(breed.name) }

// Each ghost has a key of its own, so that losing one costs no best time, and no other ghost.
fn ghost_key(breed: Breed) -> Text { "dragon-ghost-{breed.name}" }

pub fn best_ghost(breed: Breed) -> Ghost? {
  claim if result is some(ghost) {
    ghost.laps.size == breed.laps and ghost.laps.sum(lap => lap.seconds()) == best(breed)
  }

  // A tab that was frozen may not have heard of another's best.
  @records.read_again()
  Ghost.from_text(try Storage.get(:local, ghost_key(breed)), breed, try best(breed))
}

// A tie isn't a new best.
fn beats(seconds: F64, time_to_beat: F64?) -> Bool {
  if time_to_beat is some(time) { seconds < time } else { true }
}

// Keeps a finished game's time and ghost if it's a new best, and returns the time to beat.
pub fn enter(game: Game) -> F64? {
  proved require game.is_ending()

  (breed, seconds) = (game.breed, game.seconds())
  @records.read_again()
  time_to_beat = best(breed)
  is_best = beats(seconds, time_to_beat)

  // The beaten ghost goes first, which makes room for the time. The new one has what room is left.
  if is_best { _ = Storage.set(:local, ghost_key(breed), none) }

  // `change` reads the times afresh, and runs again if another tab saves meanwhile. So it can't go
  // by `is_best`, or it might write over a faster time that has only just arrived.
  @records.change(it => {
    if beats(seconds, it.best_seconds.get(breed.name)) { it.best_seconds[breed.name] = seconds }
  })

  if is_best { keep_ghost(game, time_to_beat) }
  time_to_beat
}

// A ghost that the browser has no room for is left out, and its time stands alone.
fn keep_ghost(game: Game, beaten: F64?) {
  proved require game.is_ending() and game.results.size == game.breed.laps
  proved require if beaten is some(time) { game.seconds() < time }

  _ = Storage.set(:local, ghost_key(game.breed), ghost.text_for(game))
}

pub fn keep_dragon(run: Run) {
  proved require run.game.phase == :over
  claim identical(@last_dragon, some(run))

  @last_dragon = run
}
