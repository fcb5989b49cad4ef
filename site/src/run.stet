// A run as the page holds it: its game, and what that's measured against. The last dragon is one.
import ./game { Game }
import ./ghost { Ghost }

// The game knows nothing of the other two. They can be different bests, since another tab may
// finish a run during this one.
pub data Run {
  game: Game,
  // The best run, as it stood when this one started.
  ghost: Ghost? = none,
  // The best time, as it stood when this one crossed its last finish line. It's none until then.
  time_to_beat: F64? = none,
}
