// How figures are written.
import ./turns { Turn }

// A time such as "1:07.3", rounded down to a tenth of a second.
pub fn clock(seconds: F64) -> Text {
  tenths = (seconds * 10.0).floor().to_int_clamped(0)
  "{tenths / 600}:{(tenths / 10 % 60).zero_pad(2)}.{tenths % 10}"
}

expect clock(0.0) == "0:00.0"
expect clock(59.99) == "0:59.9"
expect clock(667.35) == "11:07.3"

// What to say under a run's time, given the best that there was before it.
pub fn verdict(seconds: F64, time_to_beat: F64?) -> Text {
  best = time_to_beat else return "your time"
  if seconds < best { "new best, was {clock(best)}" } else { "your best is {clock(best)}" }
}

expect verdict(61.0, none) == "your time"
expect verdict(61.0, 62.5) == "new best, was 1:02.5"
expect verdict(62.5, 62.5) == "your best is 1:02.5"

pub fn turn_count(turns: Int) -> Text {
  if turns == 1 { "1 turn" } else { "{turns.with_commas()} turns" }
}

expect turn_count(1) == "1 turn" and turn_count(1023) == "1,023 turns"

pub table letter(turn: Turn) -> Str {
  :left  => "L"
  :right => "R"
}
