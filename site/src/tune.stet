// The track as a tune. A left turn goes up a note and a right turn goes down one, so the new half
// of each lap plays the old half's notes backward.
import ./turns { Turn }

// A pentatonic scale has no wrong notes, whichever of them a player misses.
const scale = [0, 2, 4, 7, 9]
const lowest_hertz = 220.0

// The pitch after these turns, in hertz.
pub fn pitch_after(turns: [Turn]) -> F64 {
  pitch(turns.count(turn => turn == :left) - turns.count(turn => turn == :right))
}

pub fn pitch(step: Int) -> F64 {
  semitones = 12 * step.floor_div(scale.size) + scale[step.floor_mod(scale.size)]
  lowest_hertz * (F64(semitones) / 12.0).exp2()
}

expect pitch(0) == 220.0 and pitch(5) == 440.0 and pitch(3).is_near(329.63, 0.01)
expect pitch_after([:left, :left, :right]) == pitch(1)
