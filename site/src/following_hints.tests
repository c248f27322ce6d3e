// What comes of following the hints on the page, after a player's own runs.
import test_tabs { BrowserTab, css }
import ./player {
  accuse, choose_wash, dab, follow_hint, follow_hints, open_eco, open_game, run_in, turn_in,
}

with test_tabs

const default_blend = "2 water + 1 vinegar + 1 spirit"
const nothing_confused = "No spots are confused any more."
const no_useful_run = "No run that's left would separate the spots that are still confused."

// Runs the stain alone, and then every garment, which leaves no dry paper.
fn run_three_sheets(tab: BrowserTab, recipe: Str) {
  dab(tab, ["Stain"])
  run_in(tab, recipe)
  dab(tab, ["Ankle sock", "T-shirt", "Mitten", "Rugby sock", "Shorts"])
  run_in(tab, recipe)
  dab(tab, ["Scarf", "Bed sock", "Bobble hat"])
  run_in(tab, recipe)
}

// The garments that have a ✕ in the notebook.
fn crossed(tab: BrowserTab) -> List<Text> { tab.texts(css("tbody tr:has(.stray) strong")) }

test "Hint sets up a turn that only helps with another, whichever sheet is at hand" {
  set_time_limit(120s)
  tab = open_game()
  run_three_sheets(tab, "pure vinegar")
  expect crossed(tab) == ["Bed sock", "Bobble hat"]
  tab.click("Sheet {each(1..=3)} run")

  said = follow_hints(tab)
  expect said.size == 3 and said.all(words => words.starts_with("Turn this sheet in "))
  expect said[0].contains("another run must follow") and not said[0].contains("That will separate")
  expect said[1..].all(words => words.contains("That will separate pink spots"))
  expect tab.has_text(css(".toast"), nothing_confused)
  expect crossed(tab) == ["Ankle sock", "Scarf", "Bed sock", "Bobble hat"]
  accuse(tab, ["Mitten", "Rugby sock"])
  expect tab.texts(css(".earned")) == ["Named what ran"]
}

test "the hints finish a wash whose stain was run on a sheet of its own" {
  set_time_limit(120s)
  tab = open_game()
  choose_wash(tab, "Delicates", 1)
  run_three_sheets(tab, default_blend)
  expect not crossed(tab).has("Rugby sock") and not crossed(tab).has("Shorts")
  _ = follow_hints(tab)
  expect tab.has_text(css(".toast"), nothing_confused)
  expect crossed(tab).has("Rugby sock") and crossed(tab).has("Shorts")
  accuse(tab, ["Ankle sock"])
  expect tab.texts(css(".earned")) == ["Named what ran"]
}

test "where no run can clear one garment, the hints still clear another before they give up" {
  set_time_limit(120s)
  tab = open_game()
  run_three_sheets(tab, "pure vinegar")
  turn_in(tab, "pure water")

  recipes = follow_hints(tab).map(words => Text(words.cut('.').0))
  expect recipes.size == 2 and recipes[0] == recipes[1]
  expect tab.texts(css("[role=tab]")) == ["Sheet 1 turned", "Sheet 2 turned", "Sheet 3 turned"]
  expect crossed(tab) == ["Ankle sock", "Bed sock", "Bobble hat"]
  expect tab.has_text(css(".toast"), no_useful_run)
}

test "Hint gives up, and dabs nothing, when the solvent that's left parts no confused spot" {
  set_time_limit(120s)
  tab = open_eco(97)
  dab(tab, ["Stain", "Shorts", "Scarf", "Bed sock", "Bobble hat"])
  run_in(tab, "pure vinegar")
  turn_in(tab, "1 vinegar + 3 spirit")
  expect follow_hints(tab) == [] and tab.has_text(css(".toast"), no_useful_run)
  expect tab.texts(css("[role=tab]")) == ["Sheet 1 turned", "Sheet 2 blank", "Sheet 3 blank"]
}

test "in an Eco wash, the hints don't waste the two runs that would settle it, even with reloads" {
  set_time_limit(120s)
  is_reloaded = each(false, true)
  tab = open_eco(6)
  dab(tab, ["Stain", "Ankle sock", "T-shirt", "Mitten", "Rugby sock"])
  run_in(tab, default_blend)
  for has_run in [true, true, false] {
    if is_reloaded { tab.reload() }
    expect (follow_hint(tab) is not none) == has_run
  }

  expect tab.has_text(css(".toast"), nothing_confused) and crossed(tab).has("Scarf")
  accuse(tab, ["Ankle sock", "Bobble hat"])
  expect tab.texts(css(".earned")).has("Named what ran")
}

test "a dab on the next sheet doesn't make the hints run out of paper or solvent" {
  set_time_limit(120s)
  (cycle, number, first, dabbed): (Text, Int, List<Text>, Text) = each(
    ("Boil wash", 359, ["Ankle sock", "T-shirt", "Mitten", "Rugby sock", "Shorts"], "Shorts"),
    ("Eco wash", 6, ["Stain", "Ankle sock", "T-shirt"], "Scarf"),
  )

  tab = open_game()
  choose_wash(tab, cycle, number)
  for name in first { dab(tab, [name]) }
  run_in(tab, default_blend)
  if each(false, true) { dab(tab, [dabbed]) }
  _ = follow_hints(tab)
  expect tab.has_text(css(".toast"), nothing_confused)
}
