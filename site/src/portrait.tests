import ./lap { driven_by_hand }
import ./reader { numbers }
import ./skids { Print }
import ./surveyor
import ./vector { Vector }

fn dot_on(stretch: Int) -> Skid {
  Skid {
    side: :left,
    prints: [Print { position: Vector { x: F64(stretch) }, angle: 0.0, stretch }],
  }
}

test "each skid is in the layer of the lap that added its stretch" {
  // The third track has the start as stretch 0, seven corners, and the finish as stretch 8.
  found = layers(Track(3), [0, 1, 2, 3, 4, 7, 8].map(dot_on))
  expect found.map(layer => layer.paper.bytes.count(byte => byte == 'A')) == [1, 2, 4]
  expect found.map(layer => layer.skids)
    == ["M0 -8M0 8M1 -8M1 8", "M2 -8M2 8M3 -8M3 8", "M4 -8M4 8M7 -8M7 8M8 -8M8 8"]
}

fn points_of(path: Str) -> List<Vector> {
  numbers(path).chunks(2).map(pair => Vector { x: pair[0], y: pair[1] })
}

test "changing sides early doesn't carry one lap's color round the next lap's corners" {
  lap = driven_by_hand(6, 0.0, lag: -0.1)
  expect lap.links == 63

  // The sixth lap added the stretches from 32 on, and the first three of them are one long left.
  colored_by = layers(lap.track, lap.trail.skids).filter(
    layer => points_of(layer.skids)
      .any(point => surveyor.stretches_at(point, lap.track.turns) == [33])
  )
  expect colored_by.map(layer => layer.lap) == [6]
}

// Each straight piece of a path, as the text of its two ends.
fn lines_of(path: Str) -> List<(Text, Text)> {
  var lines = List<(Text, Text)>()
  for part in path.split('M') {
    points = part.split('L').list()
    for i in 1..points.size { lines.push((points[i - 1], points[i])) }
  }

  lines
}

test "however a lap is driven, each mark is drawn once, in the color of the paper that it's on" (
  lag_ms: i8,
  error_ms: u8,
) {
  lap = driven_by_hand(5, F64(error_ms) / 1000.0, lag: F64(lag_ms) / 1000.0)
  found = layers(lap.track, lap.trail.skids)
  drawn = found.flat_map(layer => lines_of(layer.skids))
  expect drawn.sorted() == lap.trail.skids.flat_map(skid => lines_of(tire_lines(skid))).sorted()

  // These are where each lap's part starts, and where the last ends.
  firsts = [0, 2, 4, 8, 16, 33]
  joins = firsts[1..5].map(first => lap.track.stretches[first].start.center.vector())
  for i, layer in found {
    for point in points_of(layer.skids) {
      // The tires trail the car, so the color may change a little to either side of a checkpoint.
      if joins.any(join => (point - join).length() < 45.0) { continue }
      under = surveyor.stretches_at(point, lap.track.turns)
      expect under.all(stretch => firsts[i] <= stretch < firsts[i + 1])
    }
  }
}
