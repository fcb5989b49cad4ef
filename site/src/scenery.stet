// The things on the table: the mat, the paper and the car.
import ./car { Car }
import ./outlines { Sheet, placed }
import ./progress { post_distance }
import ./recording { Place }
import ./skids { Skid, Trail }
import ./stretch { Checkpoint, Stretch, paper_width }

const fine_lines = outlines.mat_lines(100)
const bold_lines = outlines.mat_lines(400)
const half_width = paper_width / 2

pub view Mat() {
  <path class="mat-lines" d={fine_lines}/>
  <path class="mat-lines" d={bold_lines}/>
}

pub view Paper(stretches: List<Stretch>) {
  live sheets = outlines.sheets(stretches)

  <g class="paper" stroke-width={paper_width}>
    for i, sheet in @sheets key i { <path class="shadow" d={sheet.center_line}/> }
    for i, sheet in @sheets key i { <PaperSheet sheet={sheet}/> }
  </g>
}

view PaperSheet(sheet: Sheet) {
  <path class="strip" d={sheet.center_line}/>
  <path class="shade" d={sheet.shaded_faces}/>
  <path class="crease" d={sheet.creases}/>
  <path class="checkpoints" d={sheet.checkpoints}/>
  <path class="curb left" d={sheet.left_curbs}/>
  <path class="curb right" d={sheet.right_curbs}/>
}

pub view Hinge(corner: Stretch, opened: F64) {
  path = outlines.hinge(corner, opened)

  <g stroke-width={paper_width}>
    <path class="shadow" d={path}/>
    <path class="strip" d={path}/>
  </g>
}

// Marks are this lap's, the last lap's, or the copy of those on the new half.
pub type Ink = fresh | faded | guide

pub view Marks(skids: List<Skid>, ink: Ink) {
  <g class="marks {ink.name}">
    for i, skid in skids key i { <Mark skid={skid}/> }
  </g>
}

view Mark(skid: Skid) {
  <path class={skid.side.name} d={outlines.tire_lines(skid)}/>
}

// A puff rises from each new print, and fades by itself.
pub view Smoke(trail: Trail) {
  for (number, print) in trail.newest(18).reversed() key number {
    <circle class="puff" cx={print.position.x} cy={print.position.y} r={puff_radius(number)}/>
  }
}

// Stepping by 7 through the five sizes gives 9, 11, 13, 10 and 12. That looks uneven, as smoke
// does, and unlike a random size it stays the same from frame to frame.
fn puff_radius(number: Int) -> Int { 9 + number * 7 % 5 }

fn placed_at(checkpoint: Checkpoint) -> Text {
  placed(checkpoint.center.vector(), checkpoint.heading.vector().angle())
}

pub view StartLine(line: Checkpoint) {
  // The line is painted just ahead of the parked car's nose.
  <path class="start-line" transform={placed_at(line)} d="M21 {-half_width}v{paper_width}"/>
}

pub view FinishLine(line: Checkpoint) {
  <g class="finish-line" transform={placed_at(line)}>
    <path d="M7.5 {-half_width}v{paper_width}M25.5 {-half_width}v{paper_width}"/>
    <path d="M16.5 {half_width}v{-paper_width}"/>
  </g>
}

// The checkpoint that has to be crossed next, as a thread between two pins.
pub view Gate(checkpoint: Checkpoint) {
  <g class="gate" transform={placed_at(checkpoint)}>
    <path d="M0 {-post_distance}V{post_distance}"/>
    <circle cy={-post_distance} r="5.5"/>
    <circle cy={post_distance} r="5.5"/>
  </g>
}

// It's a little larger than the car, so that its rim shows even when they're level.
pub view GhostCar(place: Place) {
  <g class="ghost" transform={placed(place.position, place.nose)}>
    <path class="shell" d="M-20 -9Q-20 -13 -16 -13H9Q21 -11 21 -3V3Q21 11 9 13H-16Q-20 13 -20 9Z"/>
    <path class="windows" d="M3 -7.5L9 -8.5Q12 0 9 8.5L3 7.5ZM-9 -7L-13 -7.8V7.8L-9 7Z"/>
  </g>
}

pub view Racer(car: Car, is_standing: Bool = false) {
  // The front wheels point out of the slide, as a drifter's do.
  wheel_angle = (-32.0 * car.slide).to_fixed(0)

  <g class="car" class.waiting={is_standing} transform={placed(car.position, car.nose())}>
    <rect class="car-shadow" x="-16" y="-10.5" width="33" height="21" rx="7"/>
    for y in [-8, 8] {
      <rect class="tire" x="-13" y={y - 2} width="8" height="4" rx="1.5"/>
      <rect
        class="tire"
        x="-4"
        y="-2"
        width="8"
        height="4"
        rx="1.5"
        transform="translate(9 {y}) rotate({wheel_angle})"
      />
    }
    <path class="body" d="M-15 -6Q-15 -8 -12 -8H8Q16 -7 16 -2V2Q16 7 8 8H-12Q-15 8 -15 6Z"/>
    <path class="stripe" d="M-15 -1.8H16M-15 1.8H16"/>
    <path class="glass" d="M2 -5.5L7 -6.2Q9 0 7 6.2L2 5.5ZM-7 -5L-10 -5.6V5.6L-7 5Z"/>
    <rect class="tire" x="-17" y="-8.5" width="3" height="17" rx="1"/>
  </g>
}
