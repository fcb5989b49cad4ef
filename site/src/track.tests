import ./progress { post_distance }
import ./stretch { paper_width }
import ./surveyor
import ./vector { Vector }

test "the second track goes east, north, west and north" {
  track = Track(2)
  ends = track.stretches.map(stretch => (stretch.end.center.x, stretch.end.center.y))
  expect ends == [(100, 0), (200, -100), (100, -200), (0, -300), (0, -370)]
  expect track.tip() == Point { x: 0, y: -400 }
}

test "each stretch's center line runs from the last checkpoint to the next" {
  stretches = Track(most_folds).stretches
  for i, stretch in stretches {
    expect i == 0 or stretch.start == stretches[i - 1].end
    expect (stretch.point_at(0.0) - stretch.start.center.vector()).length() < 1e-6
    expect (stretch.point_at(stretch.length()) - stretch.end.center.vector()).length() < 1e-6
  }
}

// Where a point lands when the paper opens at `hinge`, which is a quarter turn clockwise.
fn swung_round(point: Point, hinge: Point) -> Point {
  Point { x: hinge.x - (point.y - hinge.y), y: hinge.y + (point.x - hinge.x) }
}

test "the new half is the old half, swung round its tip and driven backward" {
  for folds in 0..most_folds {
    old_track = Track(folds)
    stretches = old_track.unfolded().stretches
    for i in 0..old_track.stretches.size - 1 {
      original = old_track.stretches[i]
      expect stretches[i] == original

      twin = stretches[stretches.size - 1 - i]
      expect twin.start.center == swung_round(original.end.center, old_track.tip())
      expect twin.end.center == swung_round(original.start.center, old_track.tip())
    }
  }
}

// A stretch's paper and posts are all within 200 of where it starts.
fn are_near(stretch: Stretch, other: Stretch) -> Bool {
  (stretch.start.center.vector() - other.start.center.vector()).length() < 500.0
}

test "a checkpoint can't be driven through from any paper but that on its own two sides" {
  stretches = Track(most_folds).stretches
  for i, stretch in stretches {
    across = turned(stretch.end.heading, :left)
    for j, other in stretches {
      if j == i or j == i + 1 or not are_near(stretch, other) { continue }
      for aside in -post_distance..=post_distance by 4 {
        expect other.distance_from(stretch.end.center.moved(across, aside).vector()) > 40.0
      }
    }
  }
}

test "the paper nearly touches itself, but never does" {
  // Every other track is the start of this one.
  stretches = Track(most_folds).stretches
  var narrowest = F64.infinity()
  for i, stretch in stretches {
    for other in stretches[min(i + 2, stretches.size)..] {
      if not are_near(stretch, other) { continue }
      for tenth in 0..=10 {
        point = other.point_at(other.length() * F64(tenth) / 10.0)
        narrowest = min(narrowest, stretch.distance_from(point) - F64(paper_width))
      }
    }
  }

  expect 10.0 < narrowest < 11.0
}

test "a position is measured against the nearest point of a stretch" {
  // This corner goes from (100, 0) to (200, -100), round (100, -100).
  corner = Track(1).stretches[1]
  crease = Vector { x: 200.0, y: 0.0 }
  expect corner.distance_along(crease).is_near(78.54, 0.01)
  expect corner.distance_from(crease).is_near(41.42, 0.01)
  expect corner.distance_from(Vector { x: 70.0, y: 40.0 }).is_near(50.0, 0.01)
  expect corner.distance_from(Vector { x: 200.0, y: -160.0 }).is_near(60.0, 0.01)
}

test "the distance from a stretch is the least to any point along it" (x: i8, y: i8) {
  // The fourth track has both kinds of turn, and stretches that set off in every direction.
  for stretch in Track(4).stretches {
    position = stretch.crease().vector() + Vector { x: F64(x), y: F64(y) } * 2.0
    distances = List.filled_by(
      201,
      i => (position - stretch.point_at(stretch.length() * F64(i) / 200.0)).length(),
    )
    least = distances.min() else panic("there are 201")
    expect least - 0.4 <= stretch.distance_from(position) <= least + 1e-6
  }
}

test "a stretch covers all of its own paper, and none of the mat" {
  track = Track(3)
  for x in -450..=300 by 7 {
    for y in -500..=100 by 7 {
      point = Vector { x: F64(x) + 0.25, y: F64(y) + 0.25 }
      under = surveyor.stretches_at(point, track.turns)
      for i, stretch in track.stretches {
        // The margins, behind the start line and past the finish line, belong to no stretch.
        is_margin = (i == 0 and x < 30) or (i == 8 and y < -370)
        expect if under.has(i) and not is_margin { stretch.covers(point) }
        expect if stretch.covers(point) { under.any(other => (other - i).abs() <= 1) }
      }
    }
  }
}

test "wherever a mark is taken, it and its copy are on the paper once the track has unfolded" {
  track = Track(each(1, 2, 3))
  (longer, tip) = (track.unfolded().turns, track.tip().vector())
  var taken = List.filled(track.stretches.size, 0)
  for x in -450..=300 by 7 {
    for y in -500..=100 by 7 {
      point = Vector { x: F64(x) + 0.25, y: F64(y) + 0.25 }
      twin = Vector { x: tip.x - (point.y - tip.y), y: tip.y + (point.x - tip.x) }
      for i in 0..taken.size {
        if not track.takes_mark(i, point) { continue }
        taken[i] += 1
        expect not surveyor.stretches_at(point, track.turns).is_empty()
        expect [point, twin].all(mark => not surveyor.stretches_at(mark, longer).is_empty())
      }
    }
  }

  // Even the finish straight has room for marks: over 5,000 square units, at 49 to a point.
  expect taken.all(count => count > 102)
}
