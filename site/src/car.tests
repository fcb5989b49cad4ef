import ./grid { Heading, Point }

test "a parked car stands still on its checkpoint, and faces the way that it's to be crossed" {
  (heading, x, y) = each(
    (Heading.east, 1.0, 0.0),
    (Heading.south, 0.0, 1.0),
    (Heading.west, -1.0, 0.0),
    (Heading.north, 0.0, -1.0),
  )
  car = Car.parked_at(Checkpoint { center: Point { x: 300, y: -200 }, heading })
  expect car.position == Vector { x: 300.0, y: -200.0 } and car.speed == 0.0
  expect car.drift() is none and car.skid() is none
  expect (Vector.toward(car.nose()) - Vector { x, y }).length() < 1e-9
  expect (car.rear() - Vector { x: 300.0 - 7.0 * x, y: -200.0 - 7.0 * y }).length() < 1e-9
}

test "a slight slide isn't a drift" {
  drifts = [-1.0, -0.4, -0.39, 0.0, 0.39, 0.4, 1.0].map(
    slide => Car { position: Vector {}, course: 0.0, slide }.drift()
  )
  expect drifts == [:left, :left, none, none, none, :right, :right]
}

test "a car never jumps, or turns against its steering, wherever it aims" (aims: List<(i8, i8)>) {
  steering = each(some(Turn.left), none, some(Turn.right))
  var car = Car { position: Vector {}, course: 0.0, speed: 300.0 }
  for (x, y) in aims {
    before = copy car
    car.drive(steering, car.position + Vector { x: F64(x), y: F64(y) }, 300.0, 0.01)
    expect (car.position - before.position).length().is_near(3.0, 1e-9)

    // No circle is tighter than a radius of 60.
    turned = wrapped(car.course - before.course)
    expect match steering {
      some(:left) => -3.0 / 60.0 - 1e-9 <= turned < 0.0
      some(:right) => 0.0 < turned <= 3.0 / 60.0 + 1e-9
      none => turned == 0.0
    }
  }
}
