fn letters(turns: [Turn]) -> Text {
  turns.map(turn => if turn == :left { "L" } else { "R" }).join("")
}

fn after(folds: Folds) -> List<Turn> {
  var turns = List<Turn>()
  for _ in 0..folds { turns = unfolded(turns) }
  turns
}

test "the first tracks have the creases of a real strip of paper" {
  expect letters(after(1)) == "L"
  expect letters(after(2)) == "LLR"
  expect letters(after(3)) == "LLRLLRR"
  expect letters(after(4)) == "LLRLLRRLLLRRLRR"
}

// The paperfolding sequence has a formula that doesn't unfold anything. Halve a crease's number
// until it's odd, and the crease turns left if that's one more than a multiple of four.
test "the longest track agrees with the formula for the paperfolding sequence" {
  turns = after(most_folds)
  expect turns.size == 1023
  for i, turn in turns {
    var number = i + 1
    while number % 2 == 0 { number /= 2 }
    expect (turn == :left) == (number % 4 == 1)
  }
}
