// The best time for each size of dragon and its ghost, which are kept in the browser, and the last
// dragon, which lasts only as long as the page.
import json { Json }
import storage
import ./game { Breed, Game }
import ./ghost { Ghost }

// The seconds are keyed by the breed's name.
data Records { best_seconds: Map<Text, F64> = Map() }
Records is Json

live records = storage.slot("dragon-records", Records {})

// The best time as it stood before the latest run ended.
pub var time_to_beat: F64? = none

// That run, as it stood when its results came up, and the ghost that it raced.
pub var last_dragon: Game? = none
pub var last_rival: Ghost? = none

pub fn best(breed: Breed) -> F64? { @records.value.best_seconds.get(breed.name) }

// Each ghost has a key of its own, so that losing one costs no best time, and no other ghost.
fn ghost_key(breed: Breed) -> Text { "dragon-ghost-{breed.name}" }

pub fn best_ghost(breed: Breed) -> Ghost? {
  claim if result is some(ghost) {
    ghost.laps.size == breed.laps and ghost.laps.sum(lap => lap.seconds()) == best(breed)
  }

  // A tab that was frozen may not have heard of another's best.
  @records.read_again()
  Ghost.from_text(try Storage.get(:local, ghost_key(breed)), breed, try best(breed))
}

pub fn enter(game: Game) {
  proved require game.is_ending()

  (breed, seconds) = (game.breed, game.seconds())
  @records.read_again()
  earlier = best(breed)
  is_best = if earlier is some(time) { seconds < time } else { true }
  @time_to_beat = earlier

  // The beaten ghost goes first, which makes room for the time. The new one has what room is left.
  if is_best { _ = Storage.set(:local, ghost_key(breed), none) }
  @records.change(it => {
    fastest = min(seconds, it.best_seconds.get(breed.name) else seconds)
    it.best_seconds[breed.name] = fastest
  })

  if is_best { keep_ghost(game, earlier) }
}

// A ghost that the browser has no room for is left out, and its time stands alone.
fn keep_ghost(game: Game, beaten: F64?) {
  proved require game.is_ending() and game.results.size == game.breed.laps
  proved require if beaten is some(time) { game.seconds() < time }

  _ = Storage.set(:local, ghost_key(game.breed), ghost.text_for(game))
}

pub fn keep_dragon(game: Game, rival: Ghost?) {
  proved require game.phase == :over
  claim identical(@last_dragon, some(game)) and identical(@last_rival, rival)

  @last_dragon = game
  @last_rival = rival
}
