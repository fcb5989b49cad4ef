// The page, which puts the scene together with whichever screen is over it.
import ./controls
import ./corner_buttons { CornerButtons }
import ./dashboard { Dashboard }
import ./finale { Finale }
import ./game { Game }
import ./keys
import ./pads { Pads }
import ./pause { PauseMenu, Question }
import ./play
import ./records
import ./scene { Scene }
import ./title { Title }

// The game steers for itself only on the title screen, whose frames never enter a best time or
// keep a dragon.
claim never uses Game.autoplay except [play.play_demo, Game.demo]
claim never uses records.enter except [play.play_frames]
claim never uses records.keep_dragon except [play.play_frames]

// Only the screens that have no run under way can put another in its place.
claim never uses play.start except [Title, Finale]
claim never uses play.show_last_dragon except [Title]

// A run is left only from the question, or from its results.
claim never uses play.leave except [Question, Finale]

view Page() {
  <main
    class="dark"
    class.night={play.run.game.is_ending()}
    class.dusk={play.run.game.phase == :revealing}
    on.keydown={keys.press(event)}
    on.keyup={controls.release_key(event)}
  >
    if play.mode == :title {
      <div class="stage beside-panel"><Scene game={play.run.game} shot={play.shot}/></div>
      <Title/>
    } else {
      <RunScreen/>
    }
    match play.mode {
      :paused => <PauseMenu/>
      :asking => <Question/>
      else => <CornerButtons/>
    }
  </main>
}

view RunScreen() {
  game = play.run.game
  phase = game.phase

  // As the camera pulls back, it also makes room for the results.
  <div class="stage" class.beside-panel={game.is_ending()} class.sliding={phase == :revealing}>
    <Scene game={game} shot={play.shot} ghost_place={play.run.ghost?.place_in(game)}/>
  </div>
  if phase == :over {
    <Finale run={play.run} shot={play.shot}/>
  } else if phase != :revealing {
    if play.can_pause { <Pads/> }
    <Dashboard game={game} ghost={play.run.ghost}/>
  }
}
