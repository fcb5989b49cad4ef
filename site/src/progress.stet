// How far round the track a car has got. Only the next checkpoint is ever looked at, so it doesn't
// matter what other part of the track the car is near, or on.
import ./grid { Point }
import ./stretch { Checkpoint, Stretch }

// A checkpoint's posts stand this far from the center line, which is a little off the paper.
pub const post_distance = 58

// `passed` counts the checkpoints behind the car, so it's also the index of the stretch it's on.
pub type Progress { pub readonly passed: Size }

pub fn Progress.new() -> Progress {
  claim result.passed == 0

  Progress { passed: 0 }
}

// Takes account of one straight move of the car.
pub fn Progress.advance(edit self, stretches: [Stretch], from: Point, to: Point) {
  spec before = old @passed
  spec is_through = before < stretches.size and goes_through(stretches[before].end, from, to)
  claim @passed == if is_through { before + 1 } else { before }

  if @passed >= stretches.size { return }
  checkpoint = stretches[@passed].end
  (ahead_before, aside_before) = offset_from(checkpoint, from)
  (ahead, aside) = offset_from(checkpoint, to)
  if ahead_before < 0 <= ahead and max(aside_before.abs(), aside.abs()) <= post_distance {
    @passed += 1
  }
}

// How far a point is past a checkpoint's line, and how far to the right of its center.
fn offset_from(checkpoint: Checkpoint, point: Point) -> (Int, Int) {
  (x, y) = (point.x - checkpoint.center.x, point.y - checkpoint.center.y)
  (dx, dy) = (checkpoint.heading.dx, checkpoint.heading.dy)
  (x * dx + y * dy, y * dx - x * dy)
}

// Whether a move crosses a checkpoint's line forward, and stays between its posts all the way.
pub spec fn goes_through(checkpoint: Checkpoint, from: Point, to: Point) -> Bool {
  Point { x, y } = checkpoint.center
  match checkpoint.heading {
    :east => from.x < x <= to.x and is_between_posts(y, from.y, to.y)
    :west => from.x > x >= to.x and is_between_posts(y, from.y, to.y)
    :south => from.y < y <= to.y and is_between_posts(x, from.x, to.x)
    :north => from.y > y >= to.y and is_between_posts(x, from.x, to.x)
  }
}

spec fn is_between_posts(center: Int, from: Int, to: Int) -> Bool {
  center - 58 <= from <= center + 58 and center - 58 <= to <= center + 58
}

// One straight move of the car.
pub data Move { from: Point, to: Point }

// The number of the move at which each checkpoint is counted, along a whole route. A Lap claims to
// have passed just this many, so these claims hold of every lap that's played.
pub spec fn counted_moves(stretches: [Stretch], route: [Move]) -> [Int] {
  // None is skipped: each one was driven through, and after the one before it.
  claim result.size <= stretches.size
  claim every i, at in result {
    0 <= at < route.size and goes_through(stretches[i].end, route[at].from, route[at].to)
  }

  claim every i in 1..result.size { result[i - 1] < result[i] }

  // None is overlooked: no move since the last that counted has gone through the next.
  claim if stretches.get(result.size) is some(next) {
    every at in (result.last() else -1) + 1..route.size {
      not goes_through(next.end, route[at].from, route[at].to)
    }
  }

  move = route.last() else return []
  earlier = counted_moves(stretches, route[..route.size - 1])
  next = stretches.get(earlier.size) else return earlier
  if goes_through(next.end, move.from, move.to) { earlier + [route.size - 1] } else { earlier }
}
