// The best time for each size of dragon, which is kept in the browser.
import json { Json }
import storage
import ./game { Breed }

// The seconds are keyed by the breed's name.
data Records { best_seconds: Map<Text, F64> = Map() }
Records is Json

live records = storage.slot("dragon-records", Records {})

// The best time as it stood before the latest run ended.
pub var time_to_beat: F64? = none

pub fn best(breed: Breed) -> F64? { @records.value.best_seconds.get(breed.name) }

pub fn enter(breed: Breed, seconds: F64) {
  @time_to_beat = best(breed)
  @records.change(it => {
    fastest = min(seconds, it.best_seconds.get(breed.name) else seconds)
    it.best_seconds[breed.name] = fastest
  })
}
