// What's shown over the track during a run.
import icons { Icon }
import ./game { Game }
import ./gap { Gap }
import ./ghost { Ghost }
import ./lap { Lap }
import ./turns { Turn }
import ./wording { clock, letter, turn_count }

const notes_shown = 7
const letters_shown = 7

pub view Dashboard(game: Game, rival: Ghost?) {
  <div class="overlay">
    <Gauges game={game} rival={rival}/>
    <div class="banner" role="status"><Banner game={game} rival={rival}/></div>
  </div>
  if game.phase is :ready | :driving { <PaceNotes lap={game.lap}/> }
}

view Gauges(game: Game, rival: Ghost?) {
  lap = game.lap

  <header class="dashboard" class.racing={rival is not none}>
    <div class="gauge lap">
      <h1>"Lap {game.lap_number()} " <small>"of {game.breed.laps}"</small></h1>
      <progress
        aria-label="Checkpoints"
        value={lap.progress.passed}
        max={lap.track.stretches.size}
      ></progress>
      <p class="checkpoint-count">
        "{lap.progress.passed} of {lap.track.stretches.size} checkpoints"
      </p>
    </div>
    <div class="gauge"><strong role="timer">{clock(game.seconds())}</strong><p>"time"</p></div>
    <div class="gauge chain" class.linked={lap.chain > 0}>
      <strong key={lap.chain}>"×{lap.chain}"</strong><p>"chain"</p>
    </div>
    if rival is some(ghost) {
      <div class="gauge to-best">
        <strong><Gap seconds={ghost.gap_in(game)}/></strong><p>"to best"</p>
      </div>
    }
  </header>
}

view Banner(game: Game, rival: Ghost?) {
  turns = game.lap.track.turns

  match game.phase {
    :ready => <div>
      <h2>
        "{if game.is_last_lap() { "Last lap" } else { "Get ready" }}: {turn_count(turns.size)}"
      </h2>
      <p>{advice(game.lap_number())}</p>
    </div>
    :driving => if game.lap.restart_wait > 0.0 {
      <div class="put-back"><h2>"Back on the paper"</h2></div>
    }
    :finished => <div>
      <h2>"Lap {game.lap_number()} in {clock(game.lap.seconds)}"</h2>
      <p class="lap-figures">
        <span>"{game.lap.links} of {turn_count(turns.size)} linked"</span>
        if rival is some(ghost) and game.results.last() is some(row) {
          <span><Gap seconds={ghost.lap_gap(row)}/>" to best"</span>
        }
      </p>
    </div>
    :unfolding => <div><Formula turns={turns}/></div>
    :revealing | :over => {}
  }
}

table advice(lap: Int) -> Str {
  1    => "Hold left all the way round a blue corner."
  2    => "Blue is left, and red is right."
  3    => "Flick from one drift into the next to gain speed."
  4    => "The colored marks are your last lap, backward."
  5    => "Change sides just before each checkpoint."
  else => "Stay on the paper to keep your chain."
}

// The turns on each side of the new one, which show the mirror that the track is made by.
view Formula(turns: List<Turn>) {
  middle = turns.size / 2
  reach = min(middle, letters_shown)
  more = if reach < middle { "…" } else { "" }

  <dl class="formula">
    <div><dt>"old track"</dt><dd>{more}<Letters turns={turns[middle - reach..middle]}/></dd></div>
    <div><dt>"new turn"</dt><dd><Letters turns={turns[middle..middle + 1]}/></dd></div>
    <div>
      <dt>"backward, mirrored"</dt>
      <dd><Letters turns={turns[middle + 1..middle + 1 + reach]}/>{more}</dd>
    </div>
  </dl>
}

view Letters(turns: [Turn]) {
  for i, turn in turns key i { <span class={turn.name}>{letter(turn)}</span> }
}

// The stretch that's being driven and the next few, as a co-driver would call them.
view PaceNotes(lap: Lap) {
  stretches = lap.track.stretches

  <ol class="pace-notes" aria-label="Turns ahead">
    for index in lap.progress.passed..min(lap.progress.passed + notes_shown, stretches.size) {
      <PaceNote
        turn={stretches[index].turn}
        is_start={index == 0}
        place={index - lap.progress.passed}
      />
    }
  </ol>
}

view PaceNote(turn: Turn?, is_start: Bool, place: Int) {
  (word, icon) = match turn {
    some(:left) => ("left", icons.arrow_left)
    some(:right) => ("right", icons.arrow_right)
    none if is_start => ("straight", icons.arrow_up)
    none => ("finish", icons.flag)
  }

  <li
    class.left={turn == :left}
    class.right={turn == :right}
    class.now={place == 0}
    aria-label={word}
    style.translate="{place * 100}%"
  >
    <span><Icon name={icon}/></span>
  </li>
}
