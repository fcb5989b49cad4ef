import ./track { Track }

// How many checkpoints of the third track are counted along a route. That track's checkpoints begin
// (100, 0), (200, -100), (100, -200), (0, -300), (-100, -400), (-200, -300), (-300, -200).
fn passed_along(route: [(Int, Int)]) -> Int {
  passed_on(Track(3).stretches, route.map(((x, y)) => Point { x, y }))
}

fn passed_on(stretches: [Stretch], route: [Point]) -> Int {
  var progress = Progress()
  for i in 1..route.size { progress.advance(stretches, route[i - 1], route[i]) }
  progress.passed
}

test "a checkpoint counts when it's crossed forward between its posts" {
  expect passed_along([(99, 0), (100, 0)]) == 1
  expect passed_along([(90, 58), (110, -58)]) == 1
  expect passed_along([(90, 0), (99, 0)]) == 0
  expect passed_along([(90, 59), (110, 59)]) == 0
  expect passed_along([(110, 0), (90, 0)]) == 0
}

test "crossing the same checkpoint again counts for nothing" {
  expect passed_along([(90, 0), (110, 0), (90, 0), (110, 0)]) == 1
}

test "a car that cuts across to later checkpoints gets none until it goes back for the one it missed" {
  shortcut = [(90, 0), (110, 0), (110, -200), (90, -200), (0, -290), (0, -310)]
  expect passed_along(shortcut) == 1
  expect passed_along(shortcut + [(200, -90), (200, -110)]) == 2
}

test "a route along the center line passes every checkpoint" {
  stretches = Track(6).stretches
  var route = List<Point>()
  for stretch in stretches {
    for fifth in 0..=5 {
      route.push(Point.nearest(stretch.point_at(stretch.length() * F64(fifth) / 5.0)))
    }
  }

  expect passed_on(stretches, route) == 65
}
