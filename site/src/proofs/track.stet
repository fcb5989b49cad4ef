// The inductions behind the claims of Track.unfolded.
part of track

proof fn old_half_stays(track: Track, longer: Track, i: Int) {
  require longer.folds == track.folds + 1, 0 <= i <= track.turns.size
  claim longer.stretches[i] == track.stretches[i]

  if i > 0 { old_half_stays(track, longer, i - 1) }
}

// This works outward from the hinge, a pair of stretches at a time.
proof fn new_half_is_swung(track: Track, longer: Track, hinge: Point, i: Int) {
  require longer.folds == track.folds + 1, 0 <= i <= track.turns.size

  spec last = track.stretches[track.turns.size].end

  require hinge.x == last.center.x + 100 * last.heading.dx
  require hinge.y == last.center.y + 100 * last.heading.dy
  decreases track.turns.size - i

  spec original = track.stretches[i]
  spec twin = longer.stretches[2 * track.turns.size + 2 - i]
  claim are_twins(original.end, twin.start, hinge) and are_twins(original.start, twin.end, hinge)

  n = track.turns.size
  if i == n {
    old_half_stays(track, longer, n)
    prove longer.turns[n] == :left
    prove longer.stretches[n + 1].turn == :left and bends_as_it_says(longer.stretches[n + 1])
  } else {
    new_half_is_swung(track, longer, hinge, i + 1)
  }

  // A corner and its twin turn opposite ways.
  if i > 0 { prove longer.turns[2 * n + 1 - i] != track.turns[i - 1] }
}
