// The creases in a strip of paper that has been folded in half again and again.

pub type Turn = left | right

// The strip is folded at most this many times, which leaves 1,023 creases.
pub const most_folds = 10
pub type Folds = Int where 0 <= it <= most_folds

pub fn Turn.swapped(self) -> Turn {
  claim result != self

  if self == :left { :right } else { :left }
}

// The turns of a track that has unfolded a copy of itself.
pub fn unfolded(turns: [Turn]) -> List<Turn> {
  claim result == turns + [Turn.left] + turns.reversed().map(turn => turn.swapped())

  // Read from its far end, the track is the same but for left and right.
  claim result.size == 2 * turns.size + 1
  claim every i in 0..turns.size {
    result[i] == turns[i] and result[result.size - 1 - i] != turns[i]
  }

  var longer = List<Turn>()
  longer.extend(turns)
  longer.push(:left)
  for turn in reverse turns { longer.push(turn.swapped()) }
  longer
}
