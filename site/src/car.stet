// How the car handles. It has no pedals: steering throws its tail out, and the slide turns it.
import ./stretch { Checkpoint, sign }
import ./turns { Turn }
import ./vector { Vector, wrapped }

// A full slide follows a circle between these two, where a corner's radius is 100.
const tightest_radius = 60.0
const widest_radius = 190.0

// In a full slide, the nose points this many radians inside the direction of travel.
const slide_angle = 0.72

// The car closes about two thirds of the gap to a new slide or speed in this many seconds.
const flick_seconds = 0.075
const lean_seconds = 0.05
const speed_up_seconds = 0.55
const slow_down_seconds = 0.22

// The tires go on marking for this long after a drift, which carries a mark through a flick.
const smoke_seconds = 0.22

const rear_axle = 7.0

// `course` is the direction of travel, and `slide` goes from -1, fully left, to 1, fully right.
// `lean` is the slide that the body shows, which comes a moment later, so a flick leaves no kink.
pub data Car {
  position: Vector,
  course: F64,
  slide: F64 = 0.0,
  lean: F64 = 0.0,
  speed: F64 = 0.0,
  smoke_left: F64 = 0.0,
}

pub fn Car.parked_at(checkpoint: Checkpoint) -> Car {
  Car { position: checkpoint.center.vector(), course: checkpoint.heading.vector().angle() }
}

// The direction that the car points in.
pub fn Car.nose(self) -> F64 { @course + @lean * slide_angle }

// The way that the car is drifting, if it is.
pub fn Car.drift(self) -> Turn? {
  if @slide.abs() < 0.4 { return none }
  if @slide < 0.0 { :left } else { :right }
}

// The side that the tires are leaving marks on, if they are.
pub fn Car.skid(self) -> Turn? {
  if @smoke_left <= 0.0 { return none }
  if @slide < 0.0 { :left } else { :right }
}

pub fn Car.rear(self) -> Vector { @position - Vector.toward(@nose()) * rear_axle }

// Two keys are too blunt to hold a line with, so a slide tightens or opens toward `aim`. It never
// changes side by itself, and a car that isn't steered goes straight on.
pub fn Car.drive(edit self, steering: Turn?, aim: Vector, top_speed: F64, seconds: F64) {
  @slide = eased(@slide, steering.map(turn => sign(turn)) else 0.0, seconds / flick_seconds)
  @lean = eased(@lean, @slide, seconds / lean_seconds)
  @smoke_left = if @drift() is none { max(@smoke_left - seconds, 0.0) } else { smoke_seconds }
  pace = if @speed < top_speed { speed_up_seconds } else { slow_down_seconds }
  @speed = eased(@speed, top_speed, seconds / pace)

  bend = (@bend_to(aim) * @slide.sign()).clamp(1.0 / widest_radius, 1.0 / tightest_radius)
  @course = wrapped(@course + @slide * bend * @speed * seconds)
  @position += Vector.toward(@course) * (@speed * seconds)
}

// The car this long after its driver has pulled the handbrake, and slid it sideways to a stop.
pub fn Car.coasted(self, seconds: F64) -> Car {
  speed = eased(@speed, 0.0, seconds / slow_down_seconds)
  position = @position + Vector.toward(@course) * ((@speed - speed) * slow_down_seconds)
  Car { ..self, position, speed, lean: eased(@lean, -2.0, seconds / slow_down_seconds) }
}

// The curvature of the circle that would take the car through `aim`. It's positive to the right.
fn Car.bend_to(self, aim: Vector) -> F64 {
  offset = aim - @position
  2.0 * (offset.angle() - @course).sin() / max(offset.length(), 1.0)
}

fn eased(value: F64, goal: F64, amount: F64) -> F64 { goal + (value - goal) * (-amount).exp() }
