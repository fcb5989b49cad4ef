// The picture of a game, as the camera sees it.
import ./camera { Shot, smoothed }
import ./game { Game }
import ./outlines
import ./scenery { FinishLine, Gate, Hinge, Marks, Mat, Paper, Racer, StartLine }
import ./skids { Skid }
import ./stretch { Stretch }
import ./wording { turn_count }

pub view Scene(game: Game, shot: Shot) {
  live track = game.lap.track
  live paper = @track.paper()

  <svg
    class="scene"
    viewBox={shot.view_box()}
    role="img"
    aria-label="A paper track with {turn_count(@track.turns.size)}"
  >
    <Mat/>
    <g stroke-width={shot.mark_width()}>
      if game.phase == :unfolding {
        <Unfolding
          paper={@paper}
          old_marks={game.old_marks}
          guide={game.guide}
          share={game.phase_share()}
        />
      } else {
        <Paper stretches={@paper}/>
        <StartLine line={@track.stretches[0].start}/>
        <FinishLine line={@track.stretches[@track.stretches.size - 1].end}/>
        <Marks skids={game.old_marks} ink={:faded}/>
        <Marks skids={game.guide} ink={:guide}/>
        <Marks skids={game.lap.trail.skids} ink={:fresh}/>
        if not game.lap.is_finished() { <Gate checkpoint={game.lap.stretch().end}/> }
        <Racer car={game.car()} is_waiting={game.lap.restart_wait > 0.0}/>
      }
    </g>
  </svg>
}

// The new half starts out lying on the old one, and swings open round the crease between them.
view Unfolding(paper: List<Stretch>, old_marks: List<Skid>, guide: List<Skid>, share: F64) {
  live middle = paper.size / 2
  live old_half: List<Stretch> = paper[..@middle]
  live new_half: List<Stretch> = paper[@middle + 1..]

  opened = smoothed((share - 0.1) / 0.85)
  degrees = (90.0 * opened - 90.0).to_fixed(2)

  <Hinge corner={paper[@middle]} opened={opened}/>
  <Paper stretches={@old_half}/>
  <g opacity={1.0 - 0.75 * opened}><Marks skids={old_marks} ink={:fresh}/></g>
  <g
    class="new-half"
    transform="rotate({degrees} {outlines.pair(paper[@middle].crease().vector())})"
  >
    <Paper stretches={@new_half}/>
    <Marks skids={guide} ink={:guide}/>
  </g>
}
