import ./game { played_until }
import ./slips { Plan, Slip }
import ./wording { clock, gap, verdict }

fn ghost_text(game: Game) -> Text { text_for(game) else panic("it has no ghost") }

fn read_back(game: Game) -> List<Recording>? {
  Ghost.from_text(ghost_text(game), game.breed, game.seconds())?.laps
}

// An Elder that isn't steered until its clock has reached `seconds`. A smaller size would have
// finished by itself long before an hour.
fn finished_after_idling(seconds: F64) -> Game {
  var game = Game(:elder)
  while game.seconds() < seconds { game.advance(none, 0.1) }
  while not game.is_ending() { game.autoplay(0.1) }
  game
}

test "a ghost of each size reads back as the run that left it, and as no other size" {
  breed = each(Breed.all)
  finished = played_until(breed, breed.laps, :revealing)
  expect read_back(finished) == finished.recordings
  expect F64(ghost_text(finished).size) / finished.seconds() * 3600.0 < 1_200_000.0
  for other in Breed.all.filter(size => size != breed) {
    expect Ghost.from_text(ghost_text(finished), other, finished.seconds()) is none
  }
}

test "however a run is driven, its ghost reads back" (slips: List<Slip>) {
  var game = Game(:hatchling), plan = Plan(slips, good_frames: 400)
  while not plan.is_over() { plan.play(edit game, 1.0 / 200.0) }
  while not game.is_ending() { game.autoplay(0.05) }
  expect read_back(game) == game.recordings
}

test "a run of up to an hour has a ghost, and a longer one doesn't" {
  (under, over) = (finished_after_idling(2900.0), finished_after_idling(2940.0))
  expect 3570.0 < under.seconds() < 3600.0 < over.seconds() < 3630.0
  expect read_back(under) == under.recordings and text_for(over) is none
}

test "a ghost isn't taken for that of any other time" {
  game = played_until(:hatchling, 6, :revealing)
  other = game.seconds() + each(-20.0, -1e-9, 1e-9, 20.0)
  expect Ghost.from_text(ghost_text(game), :hatchling, other) is none
}

test "an unfinished run is no ghost, even of its own time" {
  var game = played_until(:hatchling, each(5, 6), :driving)
  for _ in 0..100 { game.autoplay(0.05) }
  expect read_back(game) is none
}

test "a ghost that's cut short, or is some other text, is ignored" {
  game = played_until(:hatchling, 6, :revealing)
  whole = ghost_text(game)
  for text in [
    "",
    "scribble",
    "null",
    `{}`,
    `{"laps":[]}`,
    whole[..9000],
    whole[..whole.size - 1],
  ] {
    expect Ghost.from_text(text, :hatchling, game.seconds()) is none
  }
}

type Damage =
  | no_poses
  | fewer_poses
  | short_column
  | time_runs_back
  | off_the_start
  | off_the_track
  | split_missing
  | splits_swapped
  | huge_split
  | laps_swapped

test "a ghost whose parts don't fit its tracks is ignored" {
  game = played_until(:hatchling, 6, :revealing)
  var laps = game.recordings.map(stored)
  var lap = copy laps[3]
  poses = game.recordings[3].poses
  match each(Damage.all) {
    :no_poses => lap = StoredLap { ..lap, ms: [], x: [], y: [], degrees: [] }
    :fewer_poses => lap = stored(Recording { splits: lap.splits, poses: poses[..poses.size - 1] })
    :short_column => lap.degrees.truncate(9)
    :time_runs_back => (lap.ms[20], lap.ms[21]) = (-1, lap.ms[20] + lap.ms[21] + 1)
    :off_the_start => lap.y[0] += 1
    :off_the_track => lap.x[20] = i32.max_value()
    :split_missing => _ = lap.splits.remove(4)
    :splits_swapped => lap.splits.swap(4, 5)
    :huge_split => lap.splits[4] = 1e300
    :laps_swapped => laps.swap(0, 1)
  }

  laps[3] = lap
  expect Ghost.from_text(json.encode(StoredGhost { laps }), :hatchling, game.seconds()) is none
}

// The same drive, with each lap's clock stretched so that the lap takes this long.
pub fn retimed(game: Game, lap_seconds: [F64]) -> List<Recording> {
  List.filled_by(game.recordings.size, i => {
    lap = game.recordings[i]
    scale = lap_seconds[i] / lap.seconds()
    var splits = lap.splits.map(split => split * scale)
    splits[splits.size - 1] = lap_seconds[i]
    var poses = lap.poses.map(pose => Pose { ..pose, ms: ms_of(F64(pose.ms) / 1000.0 * scale) })
    poses[poses.size - 1].ms = ms_of(lap_seconds[i])
    Recording { splits, poses }
  })
}

pub fn text_of_laps(laps: [Recording]) -> Text {
  json.encode(StoredGhost { laps: laps.map(stored) })
}

test "the gauge adds the laps up before it cuts the gap, and the column takes each by itself" {
  game = played_until(:hatchling, 6, :revealing)
  best = Ghost { laps: retimed(game, [2.30, 4.05, 7.10, 12.65, 25.50, 53.55]) }
  mine = retimed(game, [2.26, 4.42, 7.10, 12.19, 27.88, 50.08])

  gauges = [1, 2, 3, 4, 5].map(lap => gap(time_at(mine, lap, 0) - time_at(best.laps, lap, 0)))
  expect gauges == ["0.0", "+0.3", "+0.3", "−0.1", "+2.2"]
  rows = game.results.map(row => LapResult { ..row, seconds: mine[row.lap - 1].seconds() })
  expect rows.map(row => gap(best.lap_gap(row))) == ["0.0", "+0.3", "0.0", "−0.4", "+2.3", "−3.4"]

  (time, was) = (time_at(mine, 6, 0), time_at(best.laps, 6, 0))
  expect clock(time) == "1:43.9" and verdict(time, was) == "new best, was 1:45.1"
}

// Drives a Hatchling with a slip every two seconds, and calls `look` after each step.
fn driven_with(slips: [Slip], look: fn(Game)) -> Game {
  var game = Game(:hatchling), plan = Plan(slips, good_frames: 240)
  while not game.is_ending() {
    plan.play(edit game, 1.0 / 120.0)
    look(game)
  }

  game
}

// The model notes the dashboard's clock whenever a run reaches a new checkpoint.
test "whatever two runs do, the gap is between their clocks at the same checkpoint of the same lap" (
  best_slips: List<Slip>,
  my_slips: List<Slip>,
) {
  var clocks = Map<(Int, Int), F64>()
  best = driven_with(best_slips, game => {
    _ = clocks.get_or_insert((game.lap_number(), game.lap.progress.passed), game.seconds())
  })

  ghost =
    Ghost.from_text(ghost_text(best), :hatchling, best.seconds()) else panic("it can't be read")

  var reached = (1, 0), expected = 0.0
  _ = driven_with(my_slips, game => {
    now = (game.lap_number(), game.lap.progress.passed)
    if now != reached and now.1 > 0 { expected = game.seconds() - clocks[now] }
    reached = now
    expect ghost.gap_in(game).is_near(expected, 1e-9)
  })
}
