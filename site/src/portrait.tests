import ./skids { Print }
import ./vector { Vector }

fn dot_on(stretch: Int) -> Skid {
  Skid {
    side: :left,
    stretch,
    prints: [Print { position: Vector { x: F64(stretch) }, angle: 0.0 }],
  }
}

test "each skid is in the layer of the lap that added its stretch" {
  // The third track has the start as stretch 0, seven corners, and the finish as stretch 8.
  found = layers(Track(3), [0, 1, 2, 3, 4, 7, 8].map(dot_on))
  expect found.map(layer => layer.paper.bytes.count(byte => byte == 'A')) == [1, 2, 4]
  expect found.map(layer => layer.skids)
    == ["M0 -8M0 8M1 -8M1 8", "M2 -8M2 8M3 -8M3 8", "M4 -8M4 8M7 -8M7 8M8 -8M8 8"]
}
