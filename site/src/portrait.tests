import ./driver { numbers }
import ./lap { driven_by_hand }
import ./skids { Print }
import ./surveyor
import ./vector { Vector }

fn dot_on(stretch: Int) -> Skid {
  Skid {
    side: :left,
    stretch,
    prints: [Print { position: Vector { x: F64(stretch) }, angle: 0.0 }],
  }
}

test "each skid is in the layer of the lap that added its stretch" {
  // The third track has the start as stretch 0, seven corners, and the finish as stretch 8.
  found = layers(Track(3), [0, 1, 2, 3, 4, 7, 8].map(dot_on))
  expect found.map(layer => layer.paper.bytes.count(byte => byte == 'A')) == [1, 2, 4]
  expect found.map(layer => layer.skids)
    == ["M0 -8M0 8M1 -8M1 8", "M2 -8M2 8M3 -8M3 8", "M4 -8M4 8M7 -8M7 8M8 -8M8 8"]
}

fn points_of(path: Str) -> List<Vector> {
  numbers(path).chunks(2).map(pair => Vector { x: pair[0], y: pair[1] })
}

test "changing sides early doesn't carry one lap's color round the next lap's corners" {
  lap = driven_by_hand(6, 0.0, lag: -0.1)
  expect lap.links == 63

  // The sixth lap added the stretches from 32 on, and the first three of them are one long left.
  colored_by = layers(lap.track, lap.trail.skids).filter(
    layer => points_of(layer.skids)
      .any(point => surveyor.stretches_at(point, lap.track.turns) == [33])
  )
  expect colored_by.map(layer => layer.lap) == [6]
}
