import ./track { Track }

test "the second track is drawn as a straight, two left arcs, a right arc and a straight" {
  [only] = sheets(Track(2).stretches) else panic("it should fit on one sheet")
  expect only.center_line
    == "M30 0L100 0A100 100 0 0 0 200 -100A100 100 0 0 0 100 -200A100 100 0 0 1 0 -300L0 -370"

  // A curb runs round the outside of its corner.
  expect only.left_curbs
    == "M100 33.5A133.5 133.5 0 0 0 233.5 -100M233.5 -100A133.5 133.5 0 0 0 100 -233.5"
  expect only.right_curbs == "M100 -166.5A133.5 133.5 0 0 1 -33.5 -300"
}

test "each sheet begins where the one before it ends" {
  all = sheets(Track(6).stretches)
  expect all.size == 5
  for i in 1..all.size {
    (start, _) = all[i].center_line[1..].replace("L", "A").cut('A')
    expect all[i - 1].center_line.ends_with(" {start}")
  }
}

test "a skid is drawn as a line for each tire" {
  prints =
    [0.0, 10.0].map(x => skids.Print { position: Vector { x, y: 5.0 }, angle: 0.0, stretch: 1 })
  expect tire_lines(Skid { side: :left, prints: prints[..] }) == "M0 -3L10 -3M0 13L10 13"
}

test "the hinge opens from a flat fold to the rounded corner" {
  corner = Track(1).stretches[1]
  expect hinge(corner, 0.0) == "M100 0C233.3 0 233.3 0 100 0"
  expect hinge(corner, 1.0) == "M100 0C155.2 0 200 -44.8 200 -100"
}
