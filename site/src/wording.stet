// How figures are written.
import ./turns { Turn }

// A time such as "1:07.3", rounded down to a tenth of a second.
pub fn clock(seconds: F64) -> Text { with_minutes((seconds * 10.0).floor().to_int_clamped(0)) }

fn with_minutes(tenths: Int) -> Text {
  "{tenths / 600}:{(tenths / 10 % 60).zero_pad(2)}.{tenths % 10}"
}

expect clock(0.0) == "0:00.0"
expect clock(59.99) == "0:59.9"
expect clock(667.35) == "11:07.3"

// A gap in tenths of a second, cut toward zero. Times are sums of many steps, so it's first rounded
// to a microsecond, or a gap of just 0.3 could come out as 0.2.
pub fn gap_tenths(seconds: F64) -> Int { (seconds * 1e6).round().to_int_clamped() / 100_000 }

// A gap such as "+1.3" for someone who's behind, or "−1:02.5" for someone who's ahead.
pub fn gap(seconds: F64) -> Text {
  tenths = gap_tenths(seconds).abs()
  sign = if tenths == 0 { "" } else if seconds > 0.0 { "+" } else { "−" }
  sign + if tenths < 600 { "{tenths / 10}.{tenths % 10}" } else { with_minutes(tenths) }
}

test gap {
  0.0       => "0.0"
  0.099     => "0.0"
  -0.099    => "0.0"
  0.1       => "+0.1"
  1.39      => "+1.3"
  -0.49     => "−0.4"
  2.3 - 2.0 => "+0.3"
  59.99     => "+59.9"
  60.0      => "+1:00.0"
  62.55     => "+1:02.5"
  -662.55   => "−11:02.5"
}

// What to say under a run's time, given the best that there was before it.
pub fn verdict(seconds: F64, time_to_beat: F64?) -> Text {
  best = time_to_beat else return "your time"
  if seconds < best { "new best, was {clock(best)}" } else { "your best is {clock(best)}" }
}

expect verdict(61.0, none) == "your time"
expect verdict(61.0, 62.5) == "new best, was 1:02.5"
expect verdict(62.5, 62.5) == "your best is 1:02.5"

pub fn turn_count(turns: Int) -> Text {
  if turns == 1 { "1 turn" } else { "{turns.with_commas()} turns" }
}

expect turn_count(1) == "1 turn" and turn_count(1023) == "1,023 turns"

pub table letter(turn: Turn) -> Str {
  :left  => "L"
  :right => "R"
}
