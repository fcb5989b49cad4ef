// What's shown over the track during a run.
import icons { Icon }
import ./banner { Banner }
import ./game { Game }
import ./gap { Gap }
import ./ghost { Ghost }
import ./lap { Lap }
import ./turns { Turn }
import ./wording { clock }

const notes_shown = 7

pub view Dashboard(game: Game, ghost: Ghost?) {
  <div class="overlay">
    <Gauges game={game} ghost={ghost}/>
    <Banner game={game} ghost={ghost}/>
  </div>
  if game.phase is :ready | :driving { <PaceNotes lap={game.lap}/> }
}

view Gauges(game: Game, ghost: Ghost?) {
  lap = game.lap

  <header class="dashboard" class.racing={ghost is not none}>
    <div class="gauge lap">
      <h1>"Lap {game.lap_number()} " <small>"of {game.breed.laps}"</small></h1>
      <progress
        aria-label="Checkpoints"
        value={lap.progress.passed}
        max={lap.track.stretches.size}
      ></progress>
      <p class="checkpoint-count">
        "{lap.progress.passed} of {lap.track.stretches.size} checkpoints"
      </p>
    </div>
    <div class="gauge"><strong role="timer">{clock(game.seconds())}</strong><p>"time"</p></div>
    <div class="gauge chain" class.linked={lap.chain > 0}>
      <strong key={lap.chain}>"×{lap.chain}"</strong><p>"chain"</p>
    </div>
    if ghost is some(raced) {
      <div class="gauge to-best">
        <strong><Gap seconds={raced.gap_in(game)}/></strong><p>"to best"</p>
      </div>
    }
  </header>
}

// The stretch that's being driven and the next few, as a co-driver would call them.
view PaceNotes(lap: Lap) {
  stretches = lap.track.stretches

  <ol class="pace-notes" aria-label="Turns ahead">
    for index in lap.progress.passed..min(lap.progress.passed + notes_shown, stretches.size) {
      <PaceNote
        turn={stretches[index].turn}
        is_start={index == 0}
        place={index - lap.progress.passed}
      />
    }
  </ol>
}

view PaceNote(turn: Turn?, is_start: Bool, place: Int) {
  (word, icon) = match turn {
    some(:left) => ("left", icons.arrow_left)
    some(:right) => ("right", icons.arrow_right)
    none if is_start => ("straight", icons.arrow_up)
    none => ("finish", icons.flag)
  }

  <li
    class.left={turn == :left}
    class.right={turn == :right}
    class.now={place == 0}
    aria-label={word}
    style.translate="{place * 100}%"
  >
    <span><Icon name={icon}/></span>
  </li>
}
