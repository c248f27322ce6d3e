// Mostly the bench in a phone's layout. app.tests reads the paper in the wide one.
import test_tabs { BrowserTab, css }
import ./player { accuse, click_bench, dab, hue_at, open_game, run_in, turn_in }

with test_tabs

fn run_on_phone() -> BrowserTab {
  tab = open_game()
  tab.resize(390, 800)
  dab(tab, ["Stain", "Ankle sock", "Rugby sock", "Bed sock", "Bobble hat"])
  run_in(tab, "pure vinegar")
  tab
}

fn painted_in_lane(tab: BrowserTab, lane: Int) -> List<Text> {
  var found = List<Text>()
  for distance in 1..=10 {
    hue = hue_at(tab, 70.0 + 70.0 * F64(lane), 452.0 - 35.0 * F64(distance))
    if hue != "paper" { found.push("{hue} {distance}") }
  }

  found
}

// Where two distances meet on a lane's square. The squares go two to a row.
fn on_square(lane: Int, across: Int, up: Int) -> Point {
  Point {
    x: 50.0 + 185.0 * F64(lane % 2) + 11.5 * F64(across),
    y: 160.5 + 180.0 * F64(lane / 2) - 11.5 * F64(up),
  }
}

// Whether any of a few places round the edge of a spot is inked, since a ring is dashed.
fn has_ring(tab: BrowserTab, center: Point, radius: F64) -> Bool {
  List.filled_by(8, i => 0.4 + 0.1 * F64(i)).any(angle => {
    hue_at(tab, center.x + radius * angle.sin(), center.y - radius * angle.cos()) != "paper"
  })
}

test "on a phone, each lane has its own sample's spots, and the stain's rings" {
  set_time_limit(120s)
  tab = run_on_phone()
  expect List.filled_by(5, lane => painted_in_lane(tab, lane)) == [
    ["green 1", "pink 6", "mixed 8", "yellow 10"],
    ["green 1", "pink 8"],
    ["pink 6", "pink 8"],
    ["green 1", "blue 6", "yellow 10"],
    ["green 1", "blue 7", "pink 8"],
  ]

  // A pink ring is a little to the left of its lane's middle.
  expect has_ring(tab, Point { x: 132.3, y: 245.0 }, 17.8)
  expect not has_ring(tab, Point { x: 132.3, y: 315.0 }, 17.8)
}

test "on a phone, a turned sheet has its spots and rings at both of their distances" {
  set_time_limit(120s)
  tab = run_on_phone()
  turn_in(tab, "2 water + 1 vinegar + 1 spirit")
  var found = List<Text>()
  for lane in [3, 4] {
    for across in 1..=10 {
      for up in 1..=10 {
        // This is just beside the crossing of two grid lines, which would darken the color.
        place = on_square(lane, across, up)
        hue = hue_at(tab, place.x + 1.2, place.y + 1.2)
        if hue != "paper" { found.push("{lane}: {hue} {across},{up}") }
      }
    }
  }

  expect found == [
    "3: green 1,3", "3: blue 6,8", "3: yellow 10,7", "4: green 1,3", "4: blue 7,9", "4: pink 8,4",
  ]

  // The stain has Gherkinol, and the rugby sock doesn't.
  expect has_ring(tab, on_square(2, 1, 3), 7.4) and not has_ring(tab, on_square(2, 3, 1), 7.4)
}

test "on a phone, the spot that's picked is the one under the finger" {
  tab = run_on_phone()
  click_bench(tab, 350.0, 210.0)
  expect tab.texts(css(".lookup")) == ["The blue at 7 cm could be Puddline or Mackerelin."]
  turn_in(tab, "2 water + 1 vinegar + 1 spirit")
  place = on_square(3, 10, 7)
  click_bench(tab, place.x, place.y)
  expect tab.texts(css(".lookup")) == ["The yellow at 10 cm, then 7 cm could be Waspol or Yolkite."]
}

test "the proof has the stain's rings, though the player never ran it" {
  tab = open_game()
  accuse(tab, ["Mitten", "Scarf"])

  // On the mitten's square, these are the stain's pink at 2 and 5 cm, and bare paper.
  expect has_ring(tab, Point { x: 369.0, y: 140.6 }, 10.9)
  expect not has_ring(tab, Point { x: 420.0, y: 140.6 }, 10.9)
}
