// Tire marks, and the copy of them that unfolds with the track.
import math { pi }
import ./stretch { sign }
import ./turns { Turn }
import ./vector { Vector }

// The tires print this often along a mark.
const print_spacing = 9.0

const half_axle = 8.0

// Each skid has this many numbers for its prints. The track never turns one way more than three
// times running, which is under a hundred prints, so no two prints share a number.
const numbers_per_skid = 1000

// Where the middle of the rear axle was, which way the car pointed, and the index of the stretch
// that it was driving.
pub data Print { position: Vector, angle: F64, stretch: Int }

// Where one of the rear tires was.
pub fn Print.tire(self, side: Turn) -> Vector {
  @position + Vector.toward(@angle + pi / 2.0) * (sign(side) * half_axle)
}

// One unbroken drift to one side, which may run through several stretches.
pub data Skid { side: Turn, prints: List<Print> }

// The part of a skid that's on the stretches from `from` until `to`, if any is. It runs on to the
// next print, so that the parts join up.
pub fn Skid.part_on(self, from: Int, to: Int) -> Skid? {
  first = try @prints.find_where(print => from <= print.stretch < to)
  last = @prints.find_where(print => print.stretch >= to) else (@prints.size - 1)
  Skid { side: @side, prints: @prints[first..=last] }
}

// The marks of one lap, in the order that they were made.
pub type Trail { pub readonly skids: List<Skid> = [], is_marking: Bool = false }

pub fn Trail.new() -> Trail { Trail {} }

pub fn Trail.mark(edit self, side: Turn, print: Print) {
  if not @is_marking {
    @skids.push(Skid { side, prints: [print] })
    @is_marking = true
    return
  }

  edit skid = @skids[@skids.size - 1]
  if (print.position - skid.prints[skid.prints.size - 1].position).length() < print_spacing {
    return
  }

  // A flick to the other side starts a new skid where the last one ends, and so leaves no gap.
  skid.prints.push(print)
  if skid.side != side { @skids.push(Skid { side, prints: [print] }) }
}

// The last few prints that were made, each with a number that it keeps as more are made.
pub fn Trail.newest(self, count: Size) -> List<(Int, Print)> {
  var found = List<(Int, Print)>()
  for skid_index in reverse max(@skids.size - 2, 0)..@skids.size {
    for i, print in reverse @skids[skid_index].prints {
      if found.size < count { found.push((skid_index * numbers_per_skid + i, print)) }
    }
  }

  found
}

pub fn Trail.lift(edit self) { @is_marking = false }

// Whether every skid and print of `before` is still in its place in `after`.
pub spec fn keeps_marks(before: [Skid], after: [Skid]) -> Bool {
  after.size >= before.size and every i, skid in before {
    after[i].side == skid.side
      and after[i].prints.size >= skid.prints.size
      and every j, print in skid.prints { identical(after[i].prints[j], print) }
  }
}

// The marks as they lie on the new half of a track that has opened at `hinge`, and now has
// `stretch_count` stretches. They come in the order that the car will meet them.
pub fn carried(skids: [Skid], hinge: Vector, stretch_count: Int) -> List<Skid> {
  claim is_copy(result, skids, hinge, stretch_count)

  skids.reversed().map(skid => Skid {
    side: skid.side.swapped(),
    prints: skid.prints.reversed().map(print => swung_round(print, hinge, stretch_count)),
  })
}

// Whether `guide` has each of `marks`, last first, and with left and right swapped.
pub spec fn is_copy(guide: [Skid], marks: [Skid], hinge: Vector, stretch_count: Int) -> Bool {
  guide.size == marks.size and every i, skid in marks {
    twin = guide[marks.size - 1 - i]
    twin.side != skid.side
      and twin.prints.size == skid.prints.size
      and every j, print in skid.prints {
        copied = twin.prints[skid.prints.size - 1 - j]
        is_swung(copied, print, hinge) and copied.stretch == stretch_count - 1 - print.stretch
      }
  }
}

// This is the quarter turn that a track's checkpoints are proved to make (`track.are_twins`).
spec fn is_swung(twin: Print, original: Print, hinge: Vector) -> Bool {
  identical(twin.position.x, hinge.x - (original.position.y - hinge.y))
    and identical(twin.position.y, hinge.y + (original.position.x - hinge.x))
    and identical(twin.angle, original.angle + pi / 2.0)
}

// The paper opens by a quarter turn clockwise.
fn swung_round(print: Print, hinge: Vector, stretch_count: Int) -> Print {
  arm = print.position - hinge
  Print {
    position: Vector { x: hinge.x - arm.y, y: hinge.y + arm.x },
    angle: print.angle + pi / 2.0,
    stretch: stretch_count - 1 - print.stretch,
  }
}
