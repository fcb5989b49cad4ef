import ./slips { Plan, Slip }

fn Shot.shows(self, point: Vector, margin: F64) -> Bool {
  offset = point - @center
  offset.x.abs() + margin <= @size.x / 2.0 and offset.y.abs() + margin <= @size.y / 2.0
}

test "the camera never jumps or loses the car, and ends on the whole dragon" {
  var game = Game(:dragon), focus = followed(Vector {}, game, 0.0), last = shot(game, focus)
  while game.phase != :over {
    game.autoplay(1.0 / 60.0)
    focus = followed(focus, game, 1.0 / 60.0)
    now = shot(game, focus)
    expect (now.center - last.center).length() < 0.04 * now.size.length()
    expect (now.size - last.size).length() < 0.07 * now.size.length()
    expect now.shows(game.car().position, if game.phase == :driving { 150.0 } else { 20.0 })
    last = now
  }

  for skid in game.lap.trail.skids {
    expect skid.prints.all(print => last.shows(print.position, 100.0))
  }
}

test "only the last lap pulls back as it's driven" {
  var game = Game(:hatchling), widest = List.filled(6, 0.0)
  while not game.is_ending() {
    if game.phase == :driving { widest[game.lap_number() - 1] = shot(game, Vector {}).size.x }
    game.autoplay(1.0 / 60.0)
  }

  expect widest[..5].all(size => size == 600.0) and 940.0 < widest[5] <= 960.0
}

// "Back on the paper" stays out of this circle, as site/test/banners.py checks.
test "however it's driven, a car that's put back stands within a quarter of the view from its middle" (
  slips: List<Slip>,
) {
  var game = Game(:hatchling)
  var focus = followed(Vector {}, game, 0.0)
  var plan = Plan(slips, good_frames: 30)
  while not game.is_ending() and not plan.is_over() {
    plan.play(edit game, 1.0 / 30.0)
    focus = followed(focus, game, 1.0 / 30.0)
    if game.lap.is_standing() {
      now = shot(game, focus)
      expect (game.car().position - now.center).length() <= 0.251 * min(now.size.x, now.size.y)
    }
  }
}
