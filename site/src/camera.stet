// What part of the table is in view.
import ./game { Game }
import ./stretch { Stretch }
import ./track { Track }
import ./vector { Vector }

// While driving, the view is at least this wide and this tall.
const close_up_size = 600.0

// The last lap pulls back to this many times that size by its finish.
const last_lap_pull = 1.6

const overview_margin = 130.0

// A rectangle that has to be in view. A window of another shape shows more along one side.
pub data Shot { center: Vector, size: Vector }

pub fn Shot.view_box(self) -> Text {
  corner = @center - @size / 2.0
  "{corner.x.to_fixed(2)} {corner.y.to_fixed(2)} {@size.x.to_fixed(2)} {@size.y.to_fixed(2)}"
}

// How wide to draw a tire mark, so that it doesn't vanish from far away.
pub fn Shot.mark_width(self) -> F64 { max(3.4, @size.length() / 760.0).round_to(1) }

// The shot that has all of these stretches in it.
pub fn overview(stretches: [Stretch]) -> Shot {
  var low = stretches[0].start.center.vector(), high = low
  for stretch in stretches {
    end = stretch.end.center.vector()
    low = Vector { x: min(low.x, end.x), y: min(low.y, end.y) }
    high = Vector { x: max(high.x, end.x), y: max(high.y, end.y) }
  }

  margins = Vector { x: overview_margin, y: overview_margin } * 2.0
  Shot { center: (low + high) / 2.0, size: (high - low + margins) * 1.08 }
}

// Moves the point that a close-up is centered on. It drifts toward the track ahead, so the view
// doesn't swing with each flick, or jump when the car is put back.
pub fn followed(focus: Vector, game: Game, seconds: F64) -> Vector {
  goal = game.lap.point_ahead(150.0)
  if game.phase != :driving and not game.lap.is_finished() { return goal }
  goal + (focus - goal) * (-seconds / 0.45).exp()
}

pub fn shot(game: Game, focus: Vector) -> Shot {
  share = game.phase_share()
  match game.phase {
    :ready => between(wide_shot(game), close_up(game, focus), share / 0.75)
    :driving => close_up(game, focus)
    :finished => between(close_up(game, focus), wide_shot(game), share)
    :revealing => between(close_up(game, focus), wide_shot(game), share / 0.85)
    :unfolding | :over => wide_shot(game)
  }
}

// The whole track, which widens to take in the new half as that swings out.
pub fn wide_shot(game: Game) -> Shot {
  stretches = game.lap.track.stretches
  if game.phase != :unfolding { return overview(stretches) }
  between(
    overview(Track(game.lap_number() - 1).stretches),
    overview(stretches),
    game.phase_share() / 0.7,
  )
}

fn close_up(game: Game, focus: Vector) -> Shot {
  var size = close_up_size
  if game.is_last_lap() {
    stretch = game.lap.stretch()
    driven = if game.lap.is_finished() {
      0.0
    } else {
      stretch.distance_along(game.lap.car.position) / stretch.length()
    }

    share = (F64(game.lap.progress.passed) + driven) / F64(game.lap.track.stretches.size)
    size *= last_lap_pull.pow(share * share)
  }

  Shot { center: focus, size: Vector { x: size, y: size } }
}

// Zooms at an even rate, and moves each edge straight from one shot to the other. So whatever is in
// both shots stays in view.
fn between(from: Shot, to: Shot, share: F64) -> Shot {
  ratio = to.size.length() / from.size.length()
  eased = smoothed(share)
  part = if ratio.is_near(1.0, 0.001) { eased } else { (ratio.pow(eased) - 1.0) / (ratio - 1.0) }
  Shot {
    center: from.center + (to.center - from.center) * part,
    size: from.size + (to.size - from.size) * part,
  }
}

// Goes from 0 to 1 as `share` does, but starts and stops gently.
pub fn smoothed(share: F64) -> F64 {
  part = share.clamp(0.0, 1.0)
  part * part * (3.0 - 2.0 * part)
}
