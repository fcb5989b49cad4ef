fn at(x: F64, y: F64, stretch: Int) -> Print {
  Print { position: Vector { x, y }, angle: 0.0, stretch }
}

fn xs(skid: Skid) -> List<F64> { skid.prints.map(print => print.position.x) }

test "a flick joins two skids, and lifting the tires leaves a gap" {
  var trail = Trail()
  for x in [0.0, 4.0, 10.0] { trail.mark(:left, at(x, 0.0, 1)) }
  for x in [20.0, 30.0] { trail.mark(:right, at(x, 0.0, 2)) }
  trail.lift()
  trail.mark(:right, at(90.0, 0.0, 3))

  expect trail.newest(2).map(((_, print)) => print.position.x) == [90.0, 30.0]
  expect trail.skids.map(xs) == [[0.0, 10.0, 20.0], [20.0, 30.0], [90.0]]
  expect trail.skids.map(skid => (skid.side, skid.prints[0].stretch))
    == [(:left, 1), (:right, 2), (:right, 3)]
}

test "the carried marks are met last first, swung round the hinge, with their sides swapped" {
  first = Skid { side: :left, prints: [at(100.0, 0.0, 0), at(170.0, -30.0, 1)] }
  second = Skid { side: :left, prints: [at(200.0, -150.0, 2)] }
  copies = carried([first, second], Vector { x: 200.0, y: -200.0 }, 5)

  expect copies.map(skid => (skid.side, skid.prints.map(print => print.stretch)))
    == [(:right, [2]), (:right, [3, 4])]
  expect copies[1].prints.map(print => (print.position.x, print.position.y))
    == [(30.0, -230.0), (0.0, -300.0)]
  expect copies[1].prints[0].angle == pi / 2.0
}
