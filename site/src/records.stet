// The best time for each size of dragon, which is kept in the browser, and the last dragon, which
// lasts only as long as the page.
import json { Json }
import storage
import ./game { Breed, Game }

// The seconds are keyed by the breed's name.
data Records { best_seconds: Map<Text, F64> = Map() }
Records is Json

live records = storage.slot("dragon-records", Records {})

// The best time as it stood before the latest run ended.
pub var time_to_beat: F64? = none

// That run, as it stood when its results came up.
pub var last_dragon: Game? = none

pub fn best(breed: Breed) -> F64? { @records.value.best_seconds.get(breed.name) }

pub fn enter(breed: Breed, seconds: F64) {
  @time_to_beat = best(breed)
  @records.change(it => {
    fastest = min(seconds, it.best_seconds.get(breed.name) else seconds)
    it.best_seconds[breed.name] = fastest
  })
}

pub fn keep_dragon(game: Game) {
  proved require game.phase == :over
  claim identical(@last_dragon, some(game))

  @last_dragon = game
}
