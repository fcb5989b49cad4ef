// The finished dragon as an SVG file, to keep or to send to someone.
import ./camera
import ./game { Game }
import ./portrait { paper_opacity }
import ./stretch { paper_width }
import ./wording { clock }

pub fn file_name(game: Game) -> Text { "{game.breed.name}-in-skids.svg" }

// All that goes into the file is numbers and the page's own words, so nothing needs escaping.
pub fn picture(game: Game) -> Text {
  shot = camera.wide_shot(game)
  corner = shot.center - shot.size / 2.0
  layers = portrait.layers(game.lap.track, game.lap.trail.skids).map(layer => """
    <g stroke="{layer.color}">
    <path d="{layer.paper}" stroke-width="{paper_width}" stroke-opacity="{paper_opacity}"/>
    <path d="{layer.skids}" stroke-width="{shot.mark_width()}"/>
    </g>
    """)

  """
    <svg xmlns="http://www.w3.org/2000/svg" viewBox="{shot.view_box()}" fill="none" stroke-linejoin="round">
    <title>Drifting the Dragon Curve: {game.breed.laps} laps in {clock(game.seconds())}</title>
    <rect x="{corner.x}" y="{corner.y}" width="{shot.size.x}" height="{shot.size.y}" fill="#081c1d"/>
    {layers.join("\n")}
    </svg>
    """
}
