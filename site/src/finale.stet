// The last screen, with the dragon to look at and how each lap went.
import browser
import icons { Icon }
import extra/data_table
import extra/zoomable { Zoomable }
import widgets/dialog
import ./camera { Shot }
import ./game { Game, LapResult }
import ./gap { Gap }
import ./ghost { Ghost }
import ./keepsake
import ./play
import ./portrait
import ./run { Run }
import ./scene { Scene }
import ./wording { clock, verdict }

pub view Finale(run: Run, shot: Shot) {
  var is_looking_closer = false

  game = run.game
  turns = game.results.sum(lap => lap.turns)
  links = game.results.sum(lap => lap.links)

  <section class="panel finale">
    <h1>"Your {game.breed.name}, drawn in skids"</h1>
    <dl class="totals">
      <div>
        <dt>{verdict(game.seconds(), run.time_to_beat)}</dt><dd>{clock(game.seconds())}</dd>
      </div>
      <div>
        <dt>"turns linked"</dt>
        <dd>"{links.with_commas()} " <small>"of {turns.with_commas()}"</small></dd>
      </div>
    </dl>
    <div class="buttons">
      <button class="primary" autofocus on.click={play.start(game.breed)}>"Drive again"</button>
      <button on.click={@is_looking_closer = true}>
        <Icon name={icons.zoom_in}/>"Look closer"
      </button>
      <button on.click={save(game)}><Icon name={icons.download}/>"Save"</button>
      <button on.click={play.leave()}><Icon name={icons.house}/>"Menu"</button>
    </div>
    <LapTable results={game.results} ghost={run.ghost}/>
  </section>
  if @is_looking_closer {
    <dialog.Dialog class="close-up" aria-label="Your dragon" on.close={@is_looking_closer = false}>
      <Zoomable label="Your dragon" fills={true} wheel_zooms={true}>
        <Scene game={game} shot={shot}/>
      </Zoomable>
      <div class="corner-buttons">
        <button class="icon" aria-label="Close" on.click={@is_looking_closer = false}>
          <Icon name={icons.x}/>
        </button>
      </div>
    </dialog.Dialog>
  }
}

fn save(game: Game) {
  Files.download(File([keepsake.picture(game)], keepsake.file_name(game), type: "image/svg+xml"))
}

view LapTable(results: List<LapResult>, ghost: Ghost?) {
  live columns = [
    data_table.column("lap", "Lap", sortable: false),
    data_table.column("turns", "Turns", sortable: false),
    data_table.column("links", "Linked", sortable: false),
    data_table.column("seconds", "Time", sortable: false),
    data_table.column("gap", "To best", sortable: false, numeric: true, has_data: false),
  ].filter(column => column.field != "gap" or ghost is not none)
  live table = data_table.table(results, row => "{row.lap}", @columns)

  <data_table.Table table={@table} label="Laps" class="laps" cards={false}>
    view cell(row, field) {
      match field {
        "lap" => <span class="swatch" style.border-color={portrait.color(results.size - row.lap)}>
          "{row.lap}"
        </span>
        "seconds" => "{clock(row.seconds)}"
        "gap" => if ghost is some(raced) { <Gap seconds={raced.lap_gap(row)}/> }
        else => "{@table.cell_text(row, field)}"
      }
    }
  </data_table.Table>
}
