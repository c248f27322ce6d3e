// Where the paper lies on the bench's canvas. Lengths on the paper are in centimeters.
import ./sheets { lanes_on_a_sheet }

// The paper below the start line, which dips into the solvent, and the paper above it.
pub const foot = 1.4
pub const reach = 11.4

pub data Point { x: F64, y: F64 }

// The canvas has one of two shapes. A scale is the number of its units in a centimeter.
pub table Layout | width: F64 | height: F64 | lane_width: F64 | scale: F64 {
  wide           | 840.0      | 520.0       | 4.0             | 34.0
  tall           | 400.0      | 540.0       | 2.0             | 35.0
}

// How one lane's piece of paper lies. The dab is `margin` from the piece's right edge.
pub data Pose { center: Point, scale: F64, width: F64, margin: F64 }

pub fn Layout.pose(self, lane: Int) -> Pose {
  lanes_from_middle = F64(lane) - F64(lanes_on_a_sheet - 1) / 2.0

  // The sheet is a little to the right of the middle, to leave room for the ruler.
  x = @width / 2.0 + 10.0 + lanes_from_middle * @lane_width * @scale
  center = Point { x, y: @height / 2.0 + 10.0 }
  Pose { center, scale: @scale, width: @lane_width, margin: @lane_width / 2.0 }
}

// The place on the canvas that's this far above the dab, and this far to its left.
pub fn Pose.point(self, up: F64, left: F64) -> Point {
  across = @width / 2.0 - @margin - left
  down = (reach - foot) / 2.0 - up
  Point { x: @center.x + across * @scale, y: @center.y + down * @scale }
}

pub fn Pose.top(self) -> F64 { @center.y - (reach + foot) / 2.0 * @scale }

pub fn Pose.bottom(self) -> F64 { @center.y + (reach + foot) / 2.0 * @scale }

test "the dabs are level, a lane apart, and a centimeter is the same everywhere" {
  expect Layout.wide.pose(2).point(0.0, 0.0) == Point { x: 430.0, y: 440.0 }
  expect Layout.wide.pose(3).point(0.0, 0.0) == Point { x: 566.0, y: 440.0 }
  expect Layout.wide.pose(0).point(10.0, 0.0) == Point { x: 158.0, y: 100.0 }
}
