// How the page tests read the bench's canvas back. Its figures are written out here, and not taken
// from layout.stet or the pictures, so that a slip there makes a test fail.
import test_tabs { BrowserTab, TestColor, css }
import ./dyes { Hue }

// A place on the bench, in units from its top left corner.
pub data Place { x: F64, y: F64 }

// The lanes of a sheet that hasn't been turned stand side by side, and dyes climb up them.
data Lanes { first_dab: Place, gap: F64, centimeter: F64 }

// A turned sheet has a square for each lane, in rows. Its dab is near its bottom left corner.
data Squares { first_dab: Place, per_row: Int, column_gap: F64, row_gap: F64, centimeter: F64 }

// However many pixels the canvas takes up, it's `width` units across.
data Figures { width: F64, lanes: Lanes, squares: Squares }

const wide_figures = Figures {
  width: 840.0,
  lanes: Lanes { first_dab: Place { x: 158.0, y: 440.0 }, gap: 136.0, centimeter: 34.0 },
  squares: Squares {
    first_dab: Place { x: 65.0, y: 228.0 },
    per_row: 3,
    column_gap: 270.0,
    row_gap: 260.0,
    centimeter: 17.0,
  },
}

const phone_figures = Figures {
  width: 400.0,
  lanes: Lanes { first_dab: Place { x: 70.0, y: 455.0 }, gap: 70.0, centimeter: 35.0 },
  squares: Squares {
    first_dab: Place { x: 50.0, y: 160.5 },
    per_row: 2,
    column_gap: 185.0,
    row_gap: 180.0,
    centimeter: 11.5,
  },
}

fn figures_of(tab: BrowserTab) -> Figures {
  box = tab.bounding_box(css("#paper"))
  if box.height > box.width { phone_figures } else { wide_figures }
}

fn pixels_per_unit(tab: BrowserTab) -> F64 {
  tab.bounding_box(css("#paper")).width / figures_of(tab).width
}

pub fn in_lane(tab: BrowserTab, lane: Int, distance: Int) -> Place {
  lanes = figures_of(tab).lanes
  Place {
    x: lanes.first_dab.x + lanes.gap * F64(lane),
    y: lanes.first_dab.y - lanes.centimeter * F64(distance),
  }
}

pub fn on_square(tab: BrowserTab, lane: Int, across: Int, up: Int) -> Place {
  squares = figures_of(tab).squares
  (column, row) = (F64(lane % squares.per_row), F64(lane / squares.per_row))
  Place {
    x: squares.first_dab.x + squares.column_gap * column + squares.centimeter * F64(across),
    y: squares.first_dab.y + squares.row_gap * row - squares.centimeter * F64(up),
  }
}

pub fn click_bench(tab: BrowserTab, place: Place) {
  zoom = pixels_per_unit(tab)
  tab.point_at(css("#paper"), place.x * zoom, place.y * zoom)
  tab.pointer_down()
  tab.pointer_up()
}

pub fn hue_of(color: TestColor) -> Text {
  if min(color.r, min(color.g, color.b)) > 185 { return "paper" }
  if color.r > 200 {
    return if color.g > 150 { "yellow" } else { "pink" }
  }

  if color.r > 110 { return "mixed" }
  if color.b > 180 { "blue" } else if color.g > 140 { "green" } else { "mixed" }
}

fn hue_at(tab: BrowserTab, x: F64, y: F64) -> Text {
  zoom = pixels_per_unit(tab)
  hue_of(tab.color_at(css("#paper"), x * zoom, y * zoom))
}

// The paper is ruled at each centimeter, which darkens a spot. So it's read this many centimeters
// off the line.
const off_the_line = 0.1

// The spots up one lane of a sheet that hasn't been turned, such as "pink 6".
pub fn painted_in_lane(tab: BrowserTab, lane: Int) -> List<Text> {
  nudge = off_the_line * figures_of(tab).lanes.centimeter
  var found = List<Text>()
  for distance in 1..=10 {
    place = in_lane(tab, lane, distance)
    hue = hue_at(tab, place.x, place.y - nudge)
    if hue != "paper" { found.push("{hue} {distance}") }
  }

  found
}

// The spots on one square of a turned sheet, such as "pink 2,8".
pub fn painted_on_square(tab: BrowserTab, lane: Int) -> List<Text> {
  nudge = off_the_line * figures_of(tab).squares.centimeter
  var found = List<Text>()
  for across in 1..=10 {
    for up in 1..=10 {
      place = on_square(tab, lane, across, up)
      hue = hue_at(tab, place.x + nudge, place.y + nudge)
      if hue != "paper" { found.push("{hue} {across},{up}") }
    }
  }

  found
}

// Each hue is drawn a little to one side of a lane's middle, by this share of the lane's width.
table lean(hue: Hue) -> F64 {
  :pink   => -0.11
  :blue   => -0.04
  :green  => 0.04
  :yellow => 0.11
}

// In a lane, a ring is an oval that's half as wide as the lane, and a centimeter high.
pub fn has_ring_in_lane(tab: BrowserTab, lane: Int, hue: Hue, distance: Int) -> Bool {
  (lanes, place) = (figures_of(tab).lanes, in_lane(tab, lane, distance))
  center = Place { ..place, x: place.x + lean(hue) * lanes.gap }
  has_ring(tab, center, lanes.gap / 2.0, lanes.centimeter)
}

// On a square, a ring is a circle 1.28 cm across, and a hue leans down as if in a lane 1.3 cm wide.
pub fn has_ring_on_square(tab: BrowserTab, lane: Int, hue: Hue, across: Int, up: Int) -> Bool {
  (centimeter, place) = (figures_of(tab).squares.centimeter, on_square(tab, lane, across, up))
  center = Place { ..place, y: place.y + lean(hue) * 1.3 * centimeter }
  has_ring(tab, center, 1.28 * centimeter, 1.28 * centimeter)
}

// A ring is dashed, so this tries several places on its upper right, in radians from its top.
fn has_ring(tab: BrowserTab, center: Place, width: F64, height: F64) -> Bool {
  List.filled_by(8, i => 0.4 + 0.1 * F64(i)).any(angle => {
    (x, y) = (center.x + width / 2.0 * angle.sin(), center.y - height / 2.0 * angle.cos())
    hue_at(tab, x, y) != "paper"
  })
}
