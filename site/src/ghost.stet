// The run that set a best time, and the text that it's kept as.
import json { Json }
import ./game { Breed, Game, LapResult }
import ./progress { post_distance }
import ./recording { Place, Pose, Recording, longest_seconds, ms_of }
import ./track { Track }

// A checkpoint is passed between its posts. The rest allows for a step, and for rounding.
const checkpoint_reach = F64(post_distance) + 10.0

pub type Ghost { pub readonly laps: List<Recording> }

// Each number of a pose is kept as its change from the pose before, which takes two digits or so.
// An hour's ghost then takes a megabyte at most, and a browser has room for about five.
data StoredLap { splits: List<F64>, ms: List<i32>, x: List<i32>, y: List<i32>, degrees: List<i32> }
StoredLap is Json

data StoredGhost { laps: List<StoredLap> }
StoredGhost is Json { is_saved = true }

// The ghost of a finished run, unless it took too long to have one.
pub fn text_for(game: Game) -> Text? {
  claim (result is none) == (game.seconds() > 3600.0)

  if game.seconds() > longest_seconds { return none }
  json.encode(StoredGhost { laps: game.recordings.map(stored) })
}

// This is none unless the text is a whole run of this size, which took exactly this long.
pub fn Ghost.from_text(text: Str, breed: Breed, seconds: F64) -> Ghost? {
  claim if result is some(ghost) {
    ghost.laps.size == breed.laps and ghost.laps.sum(lap => lap.seconds()) == seconds <= 3600.0
  }

  kept = try json.try_decode<StoredGhost>(text)
  if kept.laps.size != breed.laps or seconds > longest_seconds { return none }

  var laps = List<Recording>()
  for i, lap in kept.laps {
    recording = try restored(lap)
    if not fits(recording, Track(i + 1)) { return none }
    laps.push(recording)
  }

  if laps.sum(lap => lap.seconds()) != seconds { return none }
  Ghost { laps }
}

// Where to draw it beside this run. It goes by the lap's clock alone, and so stops when that does.
pub fn Ghost.place_in(self, game: Game) -> Place? {
  claim (result is none) == (game.phase is :unfolding | :revealing | :over)

  if game.phase is not :ready | :driving | :finished { return none }
  @laps[game.lap_number() - 1].place_at(game.lap.seconds)
}

// The whole run's time minus the ghost's, at the last checkpoint that was passed.
pub fn Ghost.gap_in(self, game: Game) -> F64 {
  require @laps.size == game.breed.laps
  require @laps[game.lap_number() - 1].splits.size == game.lap.track.stretches.size

  // Both clocks are read at the same lap and count of checkpoints, and never by where a car is.
  spec index = game.lap.track.folds - 1
  spec count = game.lap.progress.passed
  claim identical(result, clock_at(game.recordings, index, count) - clock_at(@laps, index, count))

  (lap, passed) = (game.lap_number() - 1, game.lap.progress.passed)
  time_at(game.recordings, lap, passed) - time_at(@laps, lap, passed)
}

spec fn clock_at(laps: [Recording], index: Int, count: Int) -> F64 {
  at_start = laps[..index].sum(lap => lap.seconds())
  if count > 0 { at_start + laps[index].splits[count - 1] } else { at_start }
}

// A run's clock as it passed this many checkpoints of the lap at `index`.
fn time_at(laps: [Recording], index: Int, passed: Int) -> F64 {
  earlier = laps[..index].sum(lap => lap.seconds())
  if passed == 0 { earlier } else { earlier + laps[index].splits[passed - 1] }
}

// One lap's own time minus the ghost's for that lap.
pub fn Ghost.lap_gap(self, row: LapResult) -> F64 { row.seconds - @laps[row.lap - 1].seconds() }

// Whether it's a drive from this track's start line, by each checkpoint in turn, to the finish.
fn fits(lap: Recording, track: Track) -> Bool {
  lap.splits.size == track.stretches.size
    and lap.poses.last()?.ms == ms_of(lap.seconds())
    and lap.place_at(0.0).position == track.stretches[0].start.center.vector()
    and (every i, split in lap.splits {
      checkpoint = track.stretches[i].end.center.vector()
      split > (if i == 0 { 0.0 } else { lap.splits[i - 1] })
        and (lap.place_at(split).position - checkpoint).length() <= checkpoint_reach
    })
}

fn stored(lap: Recording) -> StoredLap {
  StoredLap {
    splits: lap.splits,
    ms: changes(lap.poses.map(pose => pose.ms)),
    x: changes(lap.poses.map(pose => pose.x)),
    y: changes(lap.poses.map(pose => pose.y)),
    degrees: changes(lap.poses.map(pose => pose.degrees)),
  }
}

fn restored(lap: StoredLap) -> Recording? {
  (ms, x, y, degrees) = (totals(lap.ms), totals(lap.x), totals(lap.y), totals(lap.degrees))
  if not ms.size == x.size == y.size == degrees.size or lap.ms.any(step => step < 0) { return none }
  Recording {
    splits: lap.splits,
    poses: List.filled_by(ms.size, i => Pose { ms: ms[i], x: x[i], y: y[i], degrees: degrees[i] }),
  }
}

fn changes(numbers: [Int]) -> List<i32> {
  List.filled_by(
    numbers.size,
    i => i32(if i == 0 { numbers[0] } else { numbers[i] - numbers[i - 1] }),
  )
}

fn totals(steps: [i32]) -> List<Int> {
  var numbers = List<Int>()
  for step in steps { numbers.push((numbers.last() else 0) + step) }
  numbers
}
