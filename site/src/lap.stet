// One drive from the start of a track to its finish.
import ./car { Car }
import ./grid { Point }
import ./progress { Move, Progress, counted_moves, goes_through }
import ./skids { Print, Trail, keeps_marks }
import ./stretch { Stretch, paper_width }
import ./track { Track }
import ./turns { Turn }
import ./vector { Vector }

// The car is off the paper once its middle is this far from the line, and lost at the second.
const paper_reach = F64(paper_width) / 2.0 + 4.0
const lost_distance = 92.0

// A lost car is put back on the center line, and stands there this many seconds.
const standing_seconds = 0.9

// It's put at least this far short of its next checkpoint. That counts only when it's crossed from
// behind, in whole units, so a car that stood right on the line could never pass it.
const least_run_up = 1.0

// A corner is linked if the car drifts at least this share of it, and stays on the paper.
const least_drift = 0.4

const mat_speed = 105.0
const base_speed = 170.0
const chain_speed = 175.0

// The car aims for the center line, this far ahead.
const look_ahead = 62.0

pub type Lap {
  pub readonly track: Track,
  pub readonly progress: Progress,
  pub readonly car: Car,
  pub readonly trail: Trail = Trail(),
  pub readonly seconds: F64 = 0.0,
  // This counts the corners in a row that have been linked, up to now.
  pub readonly chain: Int = 0,
  pub readonly links: Int = 0,
  // The seconds that the car has still to stand, after being put back.
  standing_left: F64 = 0.0,
  corner: CornerSoFar = CornerSoFar {},
  // Every move that the car has been driven. Only proofs read this, and the page doesn't keep it.
  pub readonly route: ProofOnly<List<Move>> = proof_only([]),
}
  claim @progress.passed <= @track.stretches.size
  // The count is of the checkpoints that the route has gone through, in order.
  claim @progress.passed == counted_moves(@track.stretches, @route).size
  // The route is the car's own. Being put back is the only way to move that isn't on it.
  claim every method {
    @route == old @route + [move_between(old @car, @car)]
      or (@route == old @route
        and (identical(@car, old @car) or is_parked_near(@car, old @car.position, old @stretch())))
  }
  claim every method {
    identical(@track, old @track) and @progress.passed >= old @progress.passed
  }
  // No corner is linked twice, or before it's been passed, and no chain outlives leaving the paper.
  claim 0 <= @chain <= @links <= min(max(@progress.passed - 1, 0), @track.turns.size)
  claim if @corner.has_left_paper { @chain == 0 }
  // No mark is rubbed out, even when the car is put back.
  claim every method { keeps_marks(old @trail.skids, @trail.skids) }
  // The mat takes no marks: each is on the paper of its own stretch, which the car has reached.
  claim every skid in @trail.skids {
    every print in skid.prints {
      0 <= print.stretch <= @progress.passed
        and @track.takes_mark(print.stretch, print.tire(:left))
        and @track.takes_mark(print.stretch, print.tire(:right))
    }
  }

data CornerSoFar { drifted: F64 = 0.0, has_left_paper: Bool = false }

fn CornerSoFar.is_linked(self) -> Bool { not @has_left_paper and @drifted >= least_drift }

spec fn move_between(before: Car, after: Car) -> Move {
  Move { from: Point.nearest(before.position), to: Point.nearest(after.position) }
}

// Whether a car is at rest on this stretch's center line and faces along it, as near to `lost` as
// it can be with a unit of the stretch still to drive.
spec fn is_parked_near(car: Car, lost: Vector, stretch: Stretch) -> Bool {
  along = min(stretch.distance_along(lost), stretch.length() - 1.0)
  identical(car, Car { position: stretch.point_at(along), course: stretch.angle_at(along) })
}

pub fn Lap.new(take track: Track) -> Lap {
  claim result.progress.passed == 0 and identical(result.track, track)
  claim result.route.is_empty() and identical(result.car, Car.parked_at(track.stretches[0].start))
  claim result.seconds == 0.0 and result.standing_left == 0.0 and result.trail.skids.is_empty()
  claim result.chain == 0 and result.links == 0 and identical(result.corner, CornerSoFar {})

  Lap { car: Car.parked_at(track.stretches[0].start), progress: Progress(), track }
}

pub fn Lap.is_finished(self) -> Bool {
  // There's a checkpoint after the start, one after each turn, and one at the finish.
  claim result == (@progress.passed == @track.turns.size + 2)

  @progress.passed == @track.stretches.size
}

// The stretch that's being driven, or the last one once the lap is over.
pub fn Lap.stretch(self) -> Stretch {
  // It goes by the count alone, and never by what the car is near.
  claim if not @is_finished() { result == @track.stretches[@progress.passed] }

  @track.stretches[min(@progress.passed, @track.stretches.size - 1)]
}

// Paper that belongs to another stretch doesn't count, so it's no faster to drive on than the mat.
pub fn Lap.is_on_paper(self) -> Bool { @stretch().distance_from(@car.position) <= paper_reach }

// A car that has turned round is lost too, or it could circle beside its stretch for ever.
pub fn Lap.is_lost(self) -> Bool {
  stretch = @stretch()
  forward = stretch.angle_at(stretch.distance_along(@car.position))
  stretch.distance_from(@car.position) > lost_distance or (@car.course - forward).cos() < -0.5
}

// Whether the car has been put back, and hasn't yet set off again.
pub fn Lap.is_standing(self) -> Bool { @standing_left > 0.0 }

// Each link adds to the speed, and adds less than the one before.
pub fn top_speed(chain: Int) -> F64 { base_speed + chain_speed * F64(chain) / F64(chain + 14) }

// Every link that a track has room for makes the car faster, and the mat is slower than no chain.
pub proof fn links_add_speed(chain: Int) {
  require 0 <= chain < 1023
  claim mat_speed < top_speed(chain) < top_speed(chain + 1)
}

// The point on the center line that's `distance` ahead of the car.
pub fn Lap.point_ahead(self, distance: F64) -> Vector {
  stretch = @stretch()
  along = stretch.distance_along(@car.position) + distance
  if along > stretch.length() and @track.stretches.get(@progress.passed + 1) is some(next) {
    return next.point_at(along - stretch.length())
  }

  stretch.point_at(along)
}

// Plays a moment of the lap, which should be short enough for the car's move to count as straight.
pub fn Lap.step(edit self, steering: Turn?, seconds: F64) {
  spec before = old @progress.passed
  spec is_standing = not old @is_finished() and old @standing_left > 0.0
  spec is_put_back = not old @is_finished() and not is_standing and old @is_lost()
  spec is_driven = not old @is_finished() and not is_standing and not is_put_back
  spec from = Point.nearest(old @car.position)

  // The count goes up by one if the car is driven through its next checkpoint. Nothing else changes
  // it, and in particular being put back doesn't.
  claim @route == if is_driven { old @route + [move_between(old @car, @car)] } else { old @route }
  claim if is_driven
      and goes_through(@track.stretches[before].end, from, Point.nearest(@car.position)) {
    @progress.passed == before + 1
  } else {
    @progress.passed == before
  }

  // A lost car goes back onto its own stretch, whichever stretch it's nearest to.
  claim if is_put_back {
    is_parked_near(@car, old @car.position, @track.stretches[before]) and @standing_left == 0.9
  }

  // It stands there until that time has run down, and nothing else makes it stand.
  claim if is_standing {
    identical(@car, old @car) and identical(@standing_left, old @standing_left - seconds)
  }

  claim if is_driven { identical(@standing_left, old @standing_left) }

  // The clock runs until the finish, whatever the car is doing, and then nothing changes.
  claim if old @is_finished() {
    identical(self, old self)
  } else {
    identical(@seconds, old @seconds + seconds)
  }

  // A corner is linked if at least 0.4 of it was drifted its own way, without leaving the paper.
  // That lengthens the chain. Any other corner ends it, and so does leaving the paper.
  claim if is_driven {
    follows_chain_rule(old self, self, seconds)
  } else {
    @chain == old @chain and @links == old @links and identical(@corner, old @corner)
  }

  // The car is driven as the player steers. The chain sets its speed, but only on the paper.
  claim Car.drive.calls.size == if is_driven { 1 } else { 0 }
  claim before Car.drive(_, side, _, speed, time) {
    side == steering
      and identical(time, seconds)
      and identical(speed, if old @is_on_paper() { top_speed(old @chain) } else { 105.0 })
  }

  if @is_finished() { return }
  @seconds += seconds
  if @is_standing() {
    @standing_left -= seconds
  } else if @is_lost() {
    @put_back()
  } else {
    @drive(steering, seconds)
  }
}

// Stands the car on its own stretch's center line, as near as it can be to where it was lost.
fn Lap.put_back(edit self) {
  stretch = @stretch()
  along = min(stretch.distance_along(@car.position), stretch.length() - least_run_up)
  @car = Car { position: stretch.point_at(along), course: stretch.angle_at(along) }
  @standing_left = standing_seconds
  @trail.lift()
}

// What one move of the car does to the links, the chain and the record of the corner that it's in.
spec fn follows_chain_rule(before: Lap, after: Lap, seconds: F64) -> Bool {
  stretch = before.stretch()
  has_left_paper = before.corner.has_left_paper or not before.is_on_paper()
  drifted = if after.car.drift() == stretch.turn {
    before.corner.drifted + after.car.speed * seconds / stretch.length()
  } else {
    before.corner.drifted
  }

  is_past = after.progress.passed > before.progress.passed
  ends_corner = is_past and stretch.turn is not none
  is_linked = ends_corner and not has_left_paper and drifted >= 0.4
  is_broken = has_left_paper or (ends_corner and not is_linked)
  gained = if is_linked { 1 } else { 0 }

  after.links == before.links + gained
    and after.chain == (if is_broken { 0 } else { before.chain + gained })
    and identical(
      after.corner,
      if is_past { CornerSoFar {} } else { CornerSoFar { drifted, has_left_paper } },
    )
}

fn Lap.drive(edit self, steering: Turn?, seconds: F64) {
  turn = @stretch().turn
  if not @is_on_paper() {
    @corner.has_left_paper = true
    @chain = 0
  }

  from = Point.nearest(@car.position)
  speed = if @is_on_paper() { top_speed(@chain) } else { mat_speed }
  @car.drive(steering, @point_ahead(look_ahead), speed, seconds)
  if @car.drift() == turn {
    @corner.drifted += @car.speed * seconds / @stretch().length()
  }

  @leave_marks()

  (passed, to) = (@progress.passed, Point.nearest(@car.position))
  @progress.advance(@track.stretches, from, to)
  @route = proof_only(@route + [Move { from, to }])
  if @progress.passed > passed {
    if turn is not none {
      (@chain, @links) = if @corner.is_linked() { (@chain + 1, @links + 1) } else { (0, @links) }
    }

    @corner = CornerSoFar {}
  }
}

// The mat takes no marks, so every mark is on paper that can carry it along.
fn Lap.leave_marks(edit self) {
  print = Print { position: @car.rear(), angle: @car.nose(), stretch: @progress.passed }
  if @car.skid() is some(side) and takes_print(@track, print) {
    @trail.mark(side, print)
  } else {
    @trail.lift()
  }
}

// The tail hangs out in a drift, so a tire can be over the mat while the car is still on the paper.
fn takes_print(track: Track, print: Print) -> Bool {
  track.takes_mark(print.stretch, print.tire(:left))
    and track.takes_mark(print.stretch, print.tire(:right))
}
