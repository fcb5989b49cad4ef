// The picture of a game, as the camera sees it.
import ./camera { Shot, smoothed }
import ./game { Game }
import ./lap { Lap }
import ./outlines
import ./portrait
import ./recording { Place }
import ./scenery { FinishLine, Gate, GhostCar, Hinge, Marks, Mat, Paper, Racer, Smoke, StartLine }
import ./skids { Skid }
import ./stretch { Stretch, paper_width }
import ./wording { turn_count }

pub view Scene(game: Game, shot: Shot, ghost_place: Place? = none) {
  live turns = game.lap.track.turns.size

  // At the end the table fades away, and the skids light up.
  revealed = if game.is_ending() { smoothed((game.phase_share() - 0.3) / 0.6) } else { 0.0 }

  <svg
    class="scene"
    viewBox={shot.view_box()}
    role="img"
    aria-label="A paper track with {turn_count(@turns)}"
    stroke-width={shot.mark_width()}
  >
    if game.phase != :over {
      <g opacity={1.0 - revealed}><Table game={game}/></g>
    }
    if game.is_ending() {
      <g opacity={revealed}><Portrait lap={game.lap}/></g>
    }
    // The ghost goes under the car, and so never hides it.
    if ghost_place is some(place) { <GhostCar place={place}/> }
    if game.phase != :unfolding {
      <Racer car={game.car()} is_standing={game.lap.is_standing()}/>
    }
  </svg>
}

view Table(game: Game) {
  live track = game.lap.track
  live paper = @track.paper()

  <Mat/>
  if game.phase == :unfolding {
    <Unfolding
      paper={@paper}
      old_marks={game.old_marks}
      guide={game.guide}
      share={game.phase_share()}
    />
  } else {
    <Paper stretches={@paper}/>
    <StartLine line={@track.stretches[0].start}/>
    <FinishLine line={@track.stretches[@track.stretches.size - 1].end}/>
    <Marks skids={game.old_marks} ink={:faded}/>
    <Marks skids={game.guide} ink={:guide}/>
    <Marks skids={game.lap.trail.skids} ink={:fresh}/>
    <Smoke trail={game.lap.trail}/>
    if not game.lap.is_finished() { <Gate checkpoint={game.lap.stretch().end}/> }
  }
}

view Portrait(lap: Lap) {
  live layers = portrait.layers(lap.track, lap.trail.skids)

  <g class="portrait">
    for layer in @layers {
      <g stroke={layer.color}>
        <path d={layer.paper} stroke-width={paper_width} stroke-opacity={portrait.paper_opacity}/>
        <path class="skids" d={layer.skids}/>
      </g>
    }
  </g>
}

// The new half starts out lying on the old one, and swings open round the crease between them.
view Unfolding(paper: List<Stretch>, old_marks: List<Skid>, guide: List<Skid>, share: F64) {
  live middle = paper.size / 2
  live old_half: List<Stretch> = paper[..@middle]
  live new_half: List<Stretch> = paper[@middle + 1..]

  opened = smoothed((share - 0.1) / 0.85)
  degrees = (90.0 * opened - 90.0).to_fixed(2)

  <Hinge corner={paper[@middle]} opened={opened}/>
  <Paper stretches={@old_half}/>
  <g opacity={1.0 - 0.75 * opened}><Marks skids={old_marks} ink={:fresh}/></g>
  <g
    class="new-half"
    transform="rotate({degrees} {outlines.pair(paper[@middle].crease().vector())})"
  >
    <Paper stretches={@new_half}/>
    <Marks skids={guide} ink={:guide}/>
  </g>
}
