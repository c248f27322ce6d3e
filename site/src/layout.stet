// Where the paper lies on the bench's canvas. Lengths on the paper are in centimeters.
//
// A sheet is pleated, with a lane on each pleat. To be turned, it opens out into a square for each
// lane, so that no sample runs into the next.
import math { tau }
import ./motion { between, fraction }
import ./sheets { lanes_on_a_sheet }

// The paper below the start line, which dips into the solvent, and the paper above it.
pub const foot = 1.4
pub const reach = 11.4
const side = foot + reach

pub data Point { x: F64, y: F64 }

pub fn Point.distance_to(self, other: Point) -> F64 { (@x - other.x).hypot(@y - other.y) }

// The canvas has one of two shapes. A scale is the number of its units in a centimeter.
pub table Layout | width: F64 | height: F64 | lane_width: F64 | scale: F64 | columns: Int
    | open_scale: F64 {
  wide | 840.0 | 520.0 | 4.0 | 34.0 | 3 | 17.0
  tall | 400.0 | 540.0 | 2.0 | 35.0 | 2 | 11.5
}

// How one lane's piece of paper lies. The dab is `margin` from the piece's right edge, and the
// piece is turned clockwise about its center.
pub data Pose { center: Point, scale: F64, width: F64, margin: F64, angle: F64 = 0.0 }

pub fn Layout.pleat(self, lane: Int) -> Pose {
  lanes_from_middle = F64(lane) - F64(lanes_on_a_sheet - 1) / 2.0

  // The sheet is a little to the right of the middle, to leave room for the ruler.
  x = @width / 2.0 + 10.0 + lanes_from_middle * @lane_width * @scale
  center = Point { x, y: @height / 2.0 + 10.0 }
  Pose { center, scale: @scale, width: @lane_width, margin: @lane_width / 2.0 }
}

// There are places for six squares, and the last is left for a legend.
pub fn Layout.square(self, lane: Int) -> Pose {
  rows = (lanes_on_a_sheet + 1) / @columns
  x = (F64(lane % @columns) + 0.5) * (@width - 30.0) / F64(@columns) + 15.0
  y = (F64(lane / @columns) + 0.5) * @height / F64(rows) + 13.0
  Pose { center: Point { x, y }, scale: @open_scale, width: side, margin: foot, angle: tau / 4.0 }
}

// As `turned` goes from 0 to 1, a pleat opens into a square and then makes a quarter turn.
pub fn Layout.pose(self, lane: Int, turned: F64) -> Pose {
  (from, to) = (@pleat(lane), @square(lane))
  moved = smooth(fraction(turned, 0.0, 0.5))
  opened = smooth(fraction(turned, 0.2, 0.4))
  Pose {
    center: Point {
      x: between(from.center.x, to.center.x, moved),
      y: between(from.center.y, to.center.y, moved),
    },
    scale: between(from.scale, to.scale, moved),
    width: between(from.width, to.width, opened),
    margin: between(from.margin, to.margin, opened),
    angle: to.angle * smooth(fraction(turned, 0.5, 0.5)),
  }
}

fn smooth(part: F64) -> F64 { part * part * (3.0 - 2.0 * part) }

// The place on the canvas that's this far above the dab and this far to its left, before any turn.
// So a first run carries a dye up, and a second carries it left.
pub fn Pose.point(self, up: F64, left: F64) -> Point {
  across = (@width / 2.0 - @margin - left) * @scale
  down = (side / 2.0 - foot - up) * @scale
  (sin, cos) = (@angle.sin(), @angle.cos())
  Point { x: @center.x + across * cos - down * sin, y: @center.y + across * sin + down * cos }
}

pub fn Pose.top(self) -> F64 { @center.y - side / 2.0 * @scale }

pub fn Pose.bottom(self) -> F64 { @center.y + side / 2.0 * @scale }
