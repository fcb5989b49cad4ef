// The finished dragon, drawn in the last lap's skids.
import ./outlines { center_line, tire_lines }
import ./skids { Skid }
import ./track { Track }

// A ghost of the paper lies under the skids, so the dragon is whole even where the car left it.
pub const paper_opacity = 0.17

// The part of the track that one lap added, and the skids on it, as path data.
pub data Layer { key lap: Int, color: Literal, paper: Text, skids: Text }

pub fn layers(track: Track, skids: [Skid]) -> List<Layer> {
  List.filled_by(track.folds, i => layer(track, skids, i + 1))
}

// Lap n's track has 2^n - 1 corners. The start goes with the first lap, and the finish with the
// last.
fn layer(track: Track, skids: [Skid], lap: Int) -> Layer {
  from = if lap == 1 { 0 } else { 2.pow(lap - 1) }
  to = if lap == track.folds { track.stretches.size } else { 2.pow(lap) }
  Layer {
    lap,
    color: color(track.folds - lap),
    paper: center_line(track.stretches[from..to]),
    skids: skids.filter_map(skid => skid.part_on(from, to)).map(tire_lines).join(""),
  }
}

// The newest half is always red, and the older, smaller parts go down the rainbow from there.
pub table color(laps_ago: Int) -> Literal {
  0    => "#ff6f61"
  1    => "#ffc53d"
  2    => "#6fe3a1"
  3    => "#5cc2ff"
  4    => "#b79bff"
  5    => "#ff9ad5"
  else => "#fbf4e2"
}
