// How one lap was driven: when each checkpoint was passed, and where the car was all along.
import ./lap { Lap }
import ./vector { Vector, wrapped }

// A run that takes longer leaves no ghost, so a lap's poses stop here.
pub const longest_seconds = 3600.0

// A straight line between poses this far apart stays within a unit or so of the tightest drift.
const pose_spacing_ms = 50

// The car at a moment of the lap's clock. It's in whole numbers, which are short to store, so `x`
// and `y` count half units.
pub data Pose { ms: Int, x: Int, y: Int, degrees: Int }

// Where a car is, and the direction that it points in.
pub data Place { position: Vector, nose: F64 }

// `splits` has the lap's clock at each checkpoint that was passed.
pub data Recording { splits: List<F64>, poses: List<Pose> }

pub fn ms_of(seconds: F64) -> Int { whole(seconds * 1000.0) }
fn whole(number: F64) -> Int { number.round().to_int_clamped() }

pub fn pose_in(lap: Lap) -> Pose {
  Pose {
    ms: ms_of(lap.seconds),
    x: whole(lap.car.position.x * 2.0),
    y: whole(lap.car.position.y * 2.0),
    degrees: whole(lap.car.nose().to_degrees()),
  }
}

fn Pose.place(self) -> Place {
  Place { position: Vector { x: F64(@x), y: F64(@y) } / 2.0, nose: F64(@degrees).to_radians() }
}

pub fn Recording.new(lap: Lap) -> Recording {
  Recording { splits: [], poses: [pose_in(lap), pose_in(lap)] }
}

// Takes account of one step of the lap. The last pose is always the car as it is now, and moves
// along with it until it's far enough from the one before, or for as long as it stands.
pub fn Recording.follow(edit self, lap: Lap, was_put_back: Bool) {
  if lap.progress.passed > @splits.size { @splits.push(lap.seconds) }
  if lap.seconds > longest_seconds { return }

  (now, last) = (pose_in(lap), @poses.size - 1)
  last_ms = @poses[last].ms
  if was_put_back {
    // The jump takes no time, so there's no moment at which the car is partway.
    @poses.extend([Pose { ..now, ms: last_ms }, now])
  } else if not lap.is_standing() and last_ms - @poses[last - 1].ms >= pose_spacing_ms {
    @poses.push(now)
  } else {
    @poses[last] = now
  }
}

// The lap's clock at the last checkpoint that was passed, which at the finish is the lap's time.
pub fn Recording.seconds(self) -> F64 { @splits.last() else 0.0 }

// Where the car was at this moment of the lap's clock. After the finish, it waits there.
pub fn Recording.place_at(self, seconds: F64) -> Place {
  now = ms_of(seconds)
  next = @poses.partition_point(pose => pose.ms < now)
  if next == 0 { return @poses[0].place() }
  if next == @poses.size { return @poses[next - 1].place() }

  (before, after) = (@poses[next - 1], @poses[next])
  share = F64(now - before.ms) / F64(after.ms - before.ms)
  (from, to) = (before.place(), after.place())
  Place {
    position: from.position + (to.position - from.position) * share,
    nose: from.nose + wrapped(to.nose - from.nose) * share,
  }
}
