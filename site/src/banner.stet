// The message that's shown over the track, between laps or after a put-back.
import ./game { Game }
import ./gap { Gap }
import ./ghost { Ghost }
import ./turns { Turn }
import ./wording { clock, letter, turn_count }

const letters_shown = 7

// banner.css places a banner by its kind's class.
table Kind  | class: Literal {
  get_ready | "lap-news"
  lap_time  | "lap-news"
  put_back  | "put-back"
  unfolding | "unfolding"
}

fn kind_in(game: Game) -> Kind? {
  match game.phase {
    :ready => :get_ready
    :driving if game.lap.is_standing() => :put_back
    :finished => :lap_time
    :unfolding => :unfolding
    :driving | :revealing | :over => none
  }
}

// The outer element stays when there's nothing to say, so that a screen reader hears each message.
pub view Banner(game: Game, ghost: Ghost?) {
  kind = kind_in(game)
  turns = game.lap.track.turns

  <div class="banner {kind?.class else ""}" role="status">
    match kind {
      some(:get_ready) => <div>
        <h2>
          "{if game.is_last_lap() { "Last lap" } else { "Get ready" }}: {turn_count(turns.size)}"
        </h2>
        <p>{advice(game.lap_number())}</p>
      </div>
      some(:lap_time) => <div>
        <h2>"Lap {game.lap_number()} in {clock(game.lap.seconds)}"</h2>
        <p class="lap-figures">
          <span>"{game.lap.links} of {turn_count(turns.size)} linked"</span>
          if ghost is some(raced) and game.results.last() is some(row) {
            <span><Gap seconds={raced.lap_gap(row)}/>" to best"</span>
          }
        </p>
      </div>
      some(:put_back) => <div><h2>"Back on the paper"</h2></div>
      some(:unfolding) => <div><Formula turns={turns}/></div>
      none => {}
    }
  </div>
}

table advice(lap: Int) -> Str {
  1    => "Hold left all the way round a blue corner."
  2    => "Blue is left, and red is right."
  3    => "Flick from one drift into the next to gain speed."
  4    => "The colored marks are your last lap, backward."
  5    => "Change sides just before each checkpoint."
  else => "Stay on the paper to keep your chain."
}

// The turns on each side of the new one, which show the mirror that the track is made by.
view Formula(turns: List<Turn>) {
  middle = turns.size / 2
  reach = min(middle, letters_shown)
  more = if reach < middle { "…" } else { "" }

  <dl class="formula">
    <div><dt>"old track"</dt><dd>{more}<Letters turns={turns[middle - reach..middle]}/></dd></div>
    <div><dt>"new turn"</dt><dd><Letters turns={turns[middle..middle + 1]}/></dd></div>
    <div>
      <dt>"backward, mirrored"</dt>
      <dd><Letters turns={turns[middle + 1..middle + 1 + reach]}/>{more}</dd>
    </div>
  </dl>
}

view Letters(turns: [Turn]) {
  for i, turn in turns key i { <span class={turn.name}>{letter(turn)}</span> }
}
