// Helpers for page tests, which read what the page shows. Those that play it are in driver.tests.
import test_tabs { BrowserTab, css }
import ./recording { Place }
import ./vector { Vector, wrapped }

pub fn text_of(tab: BrowserTab, selector: Str) -> Text { tab.texts(css(selector)).join(" | ") }

pub fn path_of(tab: BrowserTab, selector: Str) -> Text {
  tab.attribute(css(selector), "d") else panic("it has no path")
}

// The transform of the one element that matches.
pub fn transform_of(tab: BrowserTab, selector: Str) -> Text {
  tab.attribute(css(selector), "transform") else panic("it has no transform")
}

// The numbers in a path or a viewBox.
pub fn numbers(text: Text?) -> List<F64> {
  (text else "")
    .replace("M", " ")
    .replace("L", " ")
    .words()
    .list()
    .filter_map(word => word.to_float())
}

// The seconds of a time that's under a minute, at the end of some words.
pub fn seconds_in(words: Str) -> F64 {
  words.cut_last(':').1?.to_float() else panic("there's no time")
}

// The heading of the dialog that's up, or else whether a run is being driven.
pub fn screen_of(tab: BrowserTab) -> Text {
  if tab.count(css(".title")) == 1 { return "title" }
  tab.texts(css("dialog h2")).first() else "driving"
}

pub fn is_pulling_back(tab: BrowserTab) -> Bool { tab.count(css(".stage.sliding")) == 1 }

pub fn is_muted(tab: BrowserTab) -> Bool {
  tab.attribute(css("[aria-label=Mute]"), "aria-pressed") == "true"
}

// The side that the page shows the car being steered to, if any.
pub fn lit_pad(tab: BrowserTab) -> Text {
  ["left", "right"].filter(side => tab.count(css(".pads .held.{side}")) == 1).join("")
}

// The gauges, then the car or the half that's unfolding, and then this lap's marks. None of it may
// change while a run is paused.
pub fn run_as_shown(tab: BrowserTab) -> List<Text> {
  marks = List.filled_by(tab.count(css(".fresh path")), i => {
    path_of(tab, ".fresh path:nth-of-type({i + 1})")
  })

  [text_of(tab, ".dashboard"), transform_of(tab, ".car, .new-half")] + marks
}

// Where the one car that matches is drawn.
pub fn drawn(tab: BrowserTab, selector: Str) -> Place {
  words = transform_of(tab, selector).replace("(", " ").replace(")", " ")
  [x, y, degrees] = numbers(words) else panic("it isn't placed")
  Place { position: Vector { x, y }, nose: degrees.to_radians() }
}

pub fn distance(from: Vector, to: Vector) -> F64 { (to - from).length() }

// Whether it's at this place, to within a degree both round the corner and of its direction.
pub fn is_at(found: Place, wanted: Place) -> Bool {
  distance(found.position, wanted.position) < 1.75
    and wrapped(found.nose - wanted.nose).to_degrees().abs() < 1.0
}

// The first corner is a left that sets off east from (100, 0).
pub fn round_first_corner(degrees: F64) -> Place {
  angle = degrees.to_radians()
  position = Vector { x: 100.0 + 100.0 * angle.sin(), y: -100.0 + 100.0 * angle.cos() }
  Place { position, nose: -angle }
}

// The best times that the title screen shows.
pub fn best_times(tab: BrowserTab) -> List<Text> { tab.texts(css(".choice .best")) }

// The run's time, on the results.
pub fn total_time(tab: BrowserTab) -> Text { tab.texts(css(".totals dd"))[0] }

// The results' "To best" column.
pub fn gap_column(tab: BrowserTab) -> List<Text> { tab.texts(css(".laps td:nth-child(5)")) }

// The path of the skids in the part of the finished dragon that this lap added.
pub fn skids_of(tab: BrowserTab, lap: Int) -> Text {
  path_of(tab, ".portrait g:nth-child({lap}) .skids")
}
