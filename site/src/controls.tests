import test_tabs { BrowserTab, css, wait }
import ./player {
  accuse, advice, blends_described, bottles, dab, open_eco, open_game, paper, pick_spot, run_in,
  turn_in,
}

with test_tabs

// Whether the trough holds vinegar, which is the only solvent that's more red than blue.
fn has_vinegar(tab: BrowserTab) -> Bool {
  box = tab.bounding_box(css("#paper"))
  color = tab.color_at(css("#paper"), box.width * 0.2, box.height * 0.97)
  color.r > color.b
}

test "the trough follows the picker until the sheet is run, and that blend is then ticked" {
  tab = open_game()
  tab.click("pure water")
  expect not has_vinegar(tab)
  dab(tab, ["Stain"])
  run_in(tab, "pure vinegar")
  tab.click("pure water")
  expect has_vinegar(tab)
  expect tab.attribute(css(".used input"), "aria-label") == "pure vinegar"
}

fn is_warned(tab: BrowserTab) -> Bool {
  warning = " Turning it in this blend will take its rings away. The notebook keeps its ✕ marks."
  expect advice(tab).ends_with(warning) or not advice(tab).contains("rings away")
  advice(tab).ends_with(warning)
}

fn is_warned_in(tab: BrowserTab, recipe: Str) -> Bool {
  tab.click(recipe)
  is_warned(tab)
}

// Runs the stain on the first sheet, and traces it onto the second.
fn trace_in_water(tab: BrowserTab) {
  dab(tab, ["Stain", "Ankle sock"])
  run_in(tab, "pure water")
  expect not is_warned_in(tab, "pure vinegar")
  dab(tab, ["Scarf", "Bed sock"])
  expect not is_warned(tab)
  run_in(tab, "pure water")
}

test "the advice warns of a turn that would take the rings away, and still allows it" {
  set_time_limit(120s)
  tab = open_game()
  trace_in_water(tab)
  expect not is_warned(tab)
  expect is_warned_in(tab, "pure vinegar") and advice(tab).starts_with("The rings trace the stain.")
  expect not is_warned_in(tab, "pure water")
  expect tab.texts(css(".stray")) == ["✕ blue 8", "✕ yellow 7"]

  turn_in(tab, "pure vinegar")
  expect advice(tab).starts_with("There are no rings") and not is_warned(tab)
  expect tab.texts(css(".stray")) == ["✕ blue 8→6", "✕ yellow 7→10"]
}

test "the warning has a box of its own, with a sign, under the rest of the advice" {
  tab = open_game()
  trace_in_water(tab)
  expect tab.count(css(".rings-warning")) == 0
  expect is_warned_in(tab, "pure vinegar")
  expect tab.texts(css(".rings-warning")) == [rings_warning]
  expect tab.count(css(".rings-warning svg")) == 1
  (box, whole) = (tab.bounding_box(css(".rings-warning")), tab.bounding_box(css(".advice")))
  expect box.width == whole.width and box.y > whole.y + 30.0
}

test "there's no warning if the stain has had both blends, or if there are no rings to lose" {
  set_time_limit(120s)
  tab = open_game()
  dab(tab, ["Stain", "Ankle sock"])
  run_in(tab, "pure water")
  turn_in(tab, "pure vinegar")
  expect not is_warned_in(tab, "pure spirit")
  dab(tab, ["Scarf", "Bed sock"])
  run_in(tab, "pure vinegar")
  expect not is_warned_in(tab, "pure water")
  expect is_warned_in(tab, "pure spirit")
  dab(tab, ["Shorts"])
  run_in(tab, "pure spirit")
  expect not is_warned_in(tab, "pure water")
}

test "a hint's advice warns too, if its turn would take the rings away" {
  set_time_limit(120s)
  tab = open_game()
  for (name, recipe) in [
    ("Stain", "pure water"),
    ("Stain", "3 vinegar + 1 spirit"),
    ("Ankle sock", "pure water"),
  ] {
    dab(tab, [name])
    run_in(tab, recipe)
  }

  tab.click("Hint")
  expect advice(tab).starts_with("Turn this sheet in 3 vinegar + 1 spirit.") and is_warned(tab)
}

test "the warning waits for the rings, whichever sheet's run brings them" {
  set_time_limit(120s)
  (first, second, ringed) =
    each(("Stain", "Scarf", "Sheet 2 run"), ("Scarf", "Stain", "Sheet 1 run"))
  tab = open_game()
  dab(tab, [first])
  run_in(tab, "pure water")
  dab(tab, [second])
  tab.click("Run the sheet")
  tab.click(ringed)
  expect not is_warned_in(tab, "pure vinegar")
  wait(5s)
  expect is_warned(tab)
}

test "there's no warning about a turn that can't be poured" {
  set_time_limit(120s)
  tab = open_eco(2)
  expect bottles(tab) == "7-3-5"
  for name in ["Stain", "Scarf"] {
    dab(tab, [name])
    run_in(tab, "2 water + 2 spirit")
  }

  expect bottles(tab) == "3-3-1"
  expect is_warned_in(tab, "3 vinegar + 1 spirit")
  expect not is_warned_in(tab, "pure vinegar") and tab.is_disabled("Not enough vinegar")
  expect not is_warned_in(tab, "2 water + 2 spirit")
  expect tab.is_disabled("Choose another blend to turn it")
}

// No sheet can be turned until that run is over.
test "there's no warning if a run that's still climbing will save the rings" {
  set_time_limit(120s)
  tab = open_game()
  trace_in_water(tab)
  tab.click("Sheet 1 run")
  tab.click("pure vinegar")
  tab.click("Turn it and run again")
  tab.click("Sheet 2 run")
  expect tab.is_disabled("Turn it and run again") and not is_warned(tab)
  expect is_warned_in(tab, "pure spirit")
  wait(7s)
  turn_in(tab, "pure vinegar")
  expect advice(tab).starts_with("The rings trace the stain.")
}

test "at any width, the blends keep still as the warning comes and goes" {
  set_time_limit(120s)
  tab = open_game()
  trace_in_water(tab)
  for width in [320, 360, 390, 600, 864, 865, 1280] {
    tab.resize(width, 800)
    expect not is_warned_in(tab, "pure water")
    gap = tab.bounding_box(css(".triangle")).y - tab.bounding_box(css("#bench")).y
    expect is_warned_in(tab, "pure vinegar")
    expect (width, tab.bounding_box(css(".triangle")).y - tab.bounding_box(css("#bench")).y)
      == (width, gap)
  }
}

// The blends that a screen reader is told are marked, which have to be those that show a diamond.
fn marked(tab: BrowserTab) -> List<Text> {
  recipes = blends_described(tab, "Parts all the dyes that the picked spot could be.")
  expect tab.texts(css(".choice .diamond")) == List.filled(recipes.size, "◆")
  expect tab.count(css(".choice:has([aria-description*=Parts]) .diamond")) == recipes.size
  expect tab.has_text(css(".key"), "◆ parts all the dyes") == not recipes.is_empty()
  recipes
}

test "the picker marks the blends that would part all that the picked spot could be, for free" {
  set_time_limit(120s)
  tab = open_game()
  dab(tab, ["Stain", "Bobble hat"])
  run_in(tab, "pure water")
  expect marked(tab) == []
  pick_spot(tab, "pink at 2 cm")
  expect marked(tab) == ["3 vinegar + 1 spirit"]
  tab.click("pure spirit")
  expect marked(tab) == ["3 vinegar + 1 spirit"]

  pick_spot(tab, "blue at 10 cm")
  expect marked(tab) == [
    "3 water + 1 spirit", "2 water + 1 vinegar + 1 spirit", "2 water + 2 spirit",
    "1 water + 1 vinegar + 2 spirit", "2 vinegar + 2 spirit", "1 water + 3 spirit",
    "1 vinegar + 3 spirit", "pure spirit",
  ]

  pick_spot(tab, "blue at 6 cm")
  expect marked(tab) == []
  accuse(tab, ["Mitten", "Rugby sock"])
  expect tab.count(css(".earned")) == 3
}
