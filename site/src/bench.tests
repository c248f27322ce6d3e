// Mostly the bench in a phone's layout. app.tests reads the paper in the wide one.
import test_tabs { BrowserTab, css }
import ./pixels {
  click_bench, has_ring_in_lane, has_ring_on_square, in_lane, on_square, painted_in_lane,
  painted_on_square,
}
import ./player { accuse, dab, open_game, run_in, turn_in }

with test_tabs

fn run_on_phone() -> BrowserTab {
  tab = open_game()
  tab.resize(390, 800)
  dab(tab, ["Stain", "Ankle sock", "Rugby sock", "Bed sock", "Bobble hat"])
  run_in(tab, "pure vinegar")
  tab
}

test "on a phone, each lane has its own sample's spots, and the stain's rings" {
  set_time_limit(120s)
  tab = run_on_phone()
  expect List.filled_by(5, lane => painted_in_lane(tab, lane)) == [
    ["green 1", "pink 6", "mixed 8", "yellow 10"],
    ["green 1", "pink 8"],
    ["pink 6", "pink 8"],
    ["green 1", "blue 6", "yellow 10"],
    ["green 1", "blue 7", "pink 8"],
  ]

  expect has_ring_in_lane(tab, 1, :pink, 6) and not has_ring_in_lane(tab, 1, :pink, 4)
}

test "on a phone, a turned sheet has its spots and rings at both of their distances" {
  set_time_limit(120s)
  tab = run_on_phone()
  turn_in(tab, "2 water + 1 vinegar + 1 spirit")
  expect painted_on_square(tab, 3) == ["green 1,3", "blue 6,8", "yellow 10,7"]
  expect painted_on_square(tab, 4) == ["green 1,3", "blue 7,9", "pink 8,4"]

  // The stain has Gherkinol, and the rugby sock doesn't.
  expect has_ring_on_square(tab, 2, :green, 1, 3) and not has_ring_on_square(tab, 2, :green, 3, 1)
}

test "on a phone, the spot that's picked is the one under the finger" {
  tab = run_on_phone()
  click_bench(tab, in_lane(tab, 4, 7))
  expect tab.texts(css(".lookup")) == ["The blue at 7 cm could be Puddline or Mackerelin."]
  turn_in(tab, "2 water + 1 vinegar + 1 spirit")
  click_bench(tab, on_square(tab, 3, 10, 7))
  expect tab.texts(css(".lookup")) == ["The yellow at 10 cm, then 7 cm could be Waspol or Yolkite."]
}

test "the proof has the stain's rings, though the player never ran it" {
  tab = open_game()
  accuse(tab, ["Mitten", "Scarf"])

  // On the mitten's square, these are the stain's pink at 2 and 5 cm, and bare paper.
  expect has_ring_on_square(tab, 1, :pink, 2, 5)
  expect not has_ring_on_square(tab, 1, :pink, 5, 5)
}
