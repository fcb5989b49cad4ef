import ./controls
import ./dashboard { Dashboard }
import ./play
import ./scene { Scene }

view Page() {
  <main class="dark" on.keydown={controls.press_key(event)} on.keyup={controls.release(event.code)}>
    <div class="stage"><Scene game={play.run} shot={play.shot}/></div>
    <Dashboard game={play.run}/>
  </main>
}
