// Driving that's mostly good, with mistakes in it that a test can generate.
import ./game { Game }
import ./turns { Turn }

// A mistake. For this many frames the driver steers this way, or not at all, whatever the corner.
pub data Slip { steering: Turn?, frames: u8 }

pub fn Slip.new(steering: Turn?, frames: u8) -> Slip { Slip { steering, frames } }

// What the driver does in one frame.
type Frame = follows_track | steers(Turn?)

pub type Plan { frames: List<Frame>, played: Int = 0 }

// Each slip comes after `good_frames` of holding the right key.
pub fn Plan.new(slips: [Slip], good_frames: Size) -> Plan {
  Plan {
    frames: slips.flat_map(
      slip => List.filled(good_frames, Frame.follows_track)
        + List.filled(Int(slip.frames), Frame.steers(slip.steering))
    ),
  }
}

// The same slips again and again, for this many frames.
pub fn Plan.repeated(self, frames: Size) -> Plan {
  if @frames.is_empty() { return self }
  Plan { frames: List.filled_by(frames, i => @frames[i % @frames.size]) }
}

pub fn Plan.is_over(self) -> Bool { @played >= @frames.size }

// Plays the next frame. Once the plan is over the driving is all good, so every run ends.
pub fn Plan.play(edit self, edit game: Game, seconds: F64) {
  match @frames.get(@played) else Frame.follows_track {
    :follows_track => game.autoplay(seconds)
    :steers(steering) => game.advance(steering, seconds)
  }

  @played += 1
}
