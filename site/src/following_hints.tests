// What comes of following the hints on the page, after a player's own runs.
import test_tabs { BrowserTab, css }
import ./player {
  accuse, advice, choose_wash, dab, follow_hint, follow_hints, open_eco, open_game, paper, run_in,
  turn_in,
}

with test_tabs

const default_blend = "2 water + 1 vinegar + 1 spirit"
const nothing_confused = "No spots are confused any more."
const no_useful_run = "No run that's left would separate the spots that are still confused."

// Runs the stain alone, and then every garment, which leaves no dry paper.
fn run_three_sheets(tab: BrowserTab, recipe: Str) {
  dab(tab, ["Stain"])
  run_in(tab, recipe)
  dab(tab, ["Ankle sock", "T-shirt", "Mitten", "Rugby sock", "Shorts"])
  run_in(tab, recipe)
  dab(tab, ["Scarf", "Bed sock", "Bobble hat"])
  run_in(tab, recipe)
}

// The garments that have a ✕ in the notebook.
fn crossed(tab: BrowserTab) -> List<Text> { tab.texts(css("tbody tr:has(.stray) strong")) }

test "Hint sets up a turn that only helps with another, whichever sheet is at hand" {
  set_time_limit(120s)
  tab = open_game()
  run_three_sheets(tab, "pure vinegar")
  expect crossed(tab) == ["Bed sock", "Bobble hat"]
  tab.click("Sheet {each(1..=3)} run")

  said = follow_hints(tab)
  expect said.size == 3 and said.all(words => words.starts_with("Turn this sheet in "))
  expect said[0].contains("another run must follow") and not said[0].contains("That will separate")
  expect said[1..].all(words => words.contains("That will separate pink spots"))
  expect tab.has_text(css(".toast"), nothing_confused)
  expect crossed(tab) == ["Ankle sock", "Scarf", "Bed sock", "Bobble hat"]
  accuse(tab, ["Mitten", "Rugby sock"])
  expect tab.texts(css(".earned")) == ["Named what ran"]
}

test "the hints finish a wash whose stain was run on a sheet of its own" {
  set_time_limit(120s)
  tab = open_game()
  choose_wash(tab, "Delicates", 1)
  run_three_sheets(tab, default_blend)
  expect not crossed(tab).has("Rugby sock") and not crossed(tab).has("Shorts")
  _ = follow_hints(tab)
  expect tab.has_text(css(".toast"), nothing_confused)
  expect crossed(tab).has("Rugby sock") and crossed(tab).has("Shorts")
  accuse(tab, ["Ankle sock"])
  expect tab.texts(css(".earned")) == ["Named what ran"]
}

test "where no run can clear one garment, the hints still clear another before they give up" {
  set_time_limit(120s)
  tab = open_game()
  run_three_sheets(tab, "pure vinegar")
  turn_in(tab, "pure water")

  recipes = follow_hints(tab).map(words => Text(words.cut('.').0))
  expect recipes.size == 2 and recipes[0] == recipes[1]
  expect tab.texts(css("[role=tab]")) == ["Sheet 1 turned", "Sheet 2 turned", "Sheet 3 turned"]
  expect crossed(tab) == ["Ankle sock", "Bed sock", "Bobble hat"]
  expect tab.has_text(css(".toast"), no_useful_run)
}

test "Hint gives up, and dabs nothing, when the solvent that's left parts no confused spot" {
  set_time_limit(120s)
  tab = open_eco(97)
  dab(tab, ["Stain", "Shorts", "Scarf", "Bed sock", "Bobble hat"])
  run_in(tab, "pure vinegar")
  turn_in(tab, "1 vinegar + 3 spirit")
  expect follow_hints(tab) == [] and tab.has_text(css(".toast"), no_useful_run)
  expect tab.texts(css("[role=tab]")) == ["Sheet 1 turned", "Sheet 2 blank", "Sheet 3 blank"]
}

test "in an Eco wash, the hints don't waste the two runs that would settle it, even with reloads" {
  set_time_limit(120s)
  is_reloaded = each(false, true)
  tab = open_eco(6)
  dab(tab, ["Stain", "Ankle sock", "T-shirt", "Mitten", "Rugby sock"])
  run_in(tab, default_blend)
  for has_run in [true, true, false] {
    if is_reloaded { tab.reload() }
    expect (follow_hint(tab) is not none) == has_run
  }

  expect tab.has_text(css(".toast"), nothing_confused) and crossed(tab).has("Scarf")
  accuse(tab, ["Ankle sock", "Bobble hat"])
  expect tab.texts(css(".earned")).has("Named what ran")
}

test "a dab on the next sheet doesn't make the hints run out of paper or solvent" {
  set_time_limit(120s)
  (cycle, number, first, dabbed): (Text, Int, List<Text>, Text) = each(
    ("Boil wash", 359, ["Ankle sock", "T-shirt", "Mitten", "Rugby sock", "Shorts"], "Shorts"),
    ("Eco wash", 6, ["Stain", "Ankle sock", "T-shirt"], "Scarf"),
  )

  tab = open_game()
  choose_wash(tab, cycle, number)
  for name in first { dab(tab, [name]) }
  run_in(tab, default_blend)
  if each(false, true) { dab(tab, [dabbed]) }
  _ = follow_hints(tab)
  expect tab.has_text(css(".toast"), nothing_confused)
}

// The label of the sheet at hand, such as "Sheet 2 run".
fn at_hand(tab: BrowserTab) -> Text { tab.texts(css("[role=tab][aria-selected=true]"))[0] }

test "Hint passes over a turn that would separate some spots, if the wash couldn't then be solved" {
  set_time_limit(120s)
  tab = open_eco(1)
  dab(tab, ["Stain", "Ankle sock", "T-shirt", "Mitten", "Rugby sock"])
  run_in(tab, "pure water")

  tab.click("Hint")
  expect at_hand(tab) == "Sheet 2 5 dabs" and tab.is_checked(default_blend)
  expect paper(tab) == "Dabs of Stain, Bobble hat, T-shirt, Shorts, Scarf."
  run_in(tab, default_blend)

  tab.click("Hint")
  expect at_hand(tab) == "Sheet 3 3 dabs" and paper(tab) == "Dabs of Stain, Bed sock, Bobble hat."
  expect advice(tab)
    == "Run this sheet in 1 water + 3 vinegar. That will separate pink and green spots that are still confused."
  run_in(tab, "1 water + 3 vinegar")

  expect follow_hint(tab) is none and tab.has_text(css(".toast"), nothing_confused)
  accuse(tab, ["Scarf", "Bed sock"])
  expect tab.texts(css(".earned")) == ["Named what ran"]
}

test "Hint leaves the stain off the last sheet, and then turns the stain's sheet before the others" {
  set_time_limit(120s)
  tab = open_game()
  choose_wash(tab, "Delicates", 814)
  tab.click("Sheet 2 blank")
  dab(tab, ["Shorts"])
  run_in(tab, default_blend)
  tab.click("Sheet 3 blank")
  dab(tab, ["Stain"])
  run_in(tab, "2 vinegar + 2 spirit")

  tab.click("Hint")
  expect at_hand(tab) == "Sheet 1 5 dabs" and tab.is_checked("2 vinegar + 2 spirit")
  expect paper(tab) == "Dabs of Bed sock, T-shirt, Mitten, Bobble hat, Ankle sock."
  expect not advice(tab).contains("another run must follow")
  run_in(tab, "2 vinegar + 2 spirit")

  for number in [3, 1, 2] {
    said = follow_hint(tab) else panic("no hint")
    expect at_hand(tab) == "Sheet {number} turned"
    expect said.starts_with("Turn this sheet in 2 water + 2 vinegar.")
    expect said.contains("another run must follow") == (number == 3)
  }

  expect follow_hint(tab) is none and tab.has_text(css(".toast"), nothing_confused)
}

// The spots in one sample's lane, on the sheet at hand.
fn spots_in_lane(tab: BrowserTab, name: Str) -> List<Text> {
  lane = paper(tab).cut_text("{name}: ").1 else panic("{name} isn't on the sheet")
  lane.cut('.').0.split_text("; ").map(spot => Text(spot))
}

// README.md gives this as a limit of the hints.
test "nothing may be confused while a wrong pair makes just the stain's spots on one sheet" {
  set_time_limit(120s)
  tab = open_game()
  choose_wash(tab, "Cottons", 977)
  dab(tab, ["Stain", "Ankle sock", "T-shirt", "Mitten", "Shorts"])
  run_in(tab, "pure water")
  turn_in(tab, "1 water + 3 spirit")
  expect follow_hints(tab).size == 2 and tab.has_text(css(".toast"), nothing_confused)

  expect at_hand(tab) == "Sheet 3 run" and tab.is_checked("3 water + 1 vinegar")
  together = spots_in_lane(tab, "Mitten") + spots_in_lane(tab, "Rugby sock")
  expect Set.of(together) == Set.of(spots_in_lane(tab, "Stain"))
  expect not crossed(tab).has("Mitten") and not crossed(tab).has("Rugby sock")

  accuse(tab, ["Mitten", "Rugby sock"])
  expect tab.is_visible("That won't wash.")
  expect tab.texts(css(".culprits")) == ["It was the rugby sock and the scarf."]
  expect tab.texts(css(".objections li")) == ["Nothing you named has the stain's Flamingine."]
}
