// What the Hint button does on the page.
import json
import test_tabs { BrowserTab, css, open_tab, wait }
import ./blends { Blend }
import ./garments { Garment }
import ./player {
  accuse, advice, bottles, choose_wash, dab, follow_hint, follow_hints, open_eco, open_game, paper,
  run_every_garment, run_in, turn_in,
}
import ./progress { Progress }
import ./saves { save_elsewhere, save_unheard, saved_text }
import ./sheets { Sample }

with test_tabs

const default_blend = "2 water + 1 vinegar + 1 spirit"
const nothing_confused = "No spots are confused any more."
const no_useful_run = "No run that's left would separate the spots that are still confused."

// The garments that have a ✕ in the notebook.
fn crossed(tab: BrowserTab) -> List<Text> { tab.texts(css("tbody tr:has(.stray) strong")) }

// The label of the sheet at hand, such as "Sheet 2 run".
fn at_hand(tab: BrowserTab) -> Text {
  [label] = tab.texts(css("[role=tab][aria-selected=true]")) else panic("not just one is selected")
  label
}

// What one press does to the bench.

test "a hint picks the blend that parts a lookalike, and it does part it" {
  tab = open_game()
  dab(tab, ["Stain", "Ankle sock"])
  run_in(tab, "pure vinegar")
  tab.click("Hint")

  // Other blends would part Rhubarbin from Flamingine too. The hint takes the first in the table.
  expect advice(tab)
    == "Turn this sheet in 2 water + 1 vinegar + 1 spirit. That will separate pink spots that are still confused."
  tab.click("Turn it and run again")
  wait(7s)
  expect paper(tab).starts_with("Stain: pink at 6 cm, then 3 cm; pink at 8 cm, then 4 cm;")
  expect paper(tab).contains("Ankle sock: pink at 8 cm, then 3 cm;")
  expect advice(tab).starts_with("The rings trace the stain.")
}

test "a hint fills the lanes that the player has left empty, so it costs just its own star" {
  tab = open_game()
  dab(tab, ["Stain", "Shorts"])
  tab.click("Hint")
  expect paper(tab) == "Dabs of Stain, Shorts, Rugby sock, Scarf, Bed sock."
}

test "a hint stays on the sheet at hand if that can help, and otherwise goes to one that can" {
  set_time_limit(120s)
  tab = open_game()
  for _ in 0..2 {
    dab(tab, ["Stain", "Ankle sock"])
    run_in(tab, "pure vinegar")
  }

  tab.click("Hint")
  expect at_hand(tab) == "Sheet 2 run"
  tab.click("Turn it and run again")
  wait(7s)
  tab.click("Hint")
  expect at_hand(tab) == "Sheet 3 5 dabs"
  expect advice(tab).starts_with("Run this sheet in ")
}

test "a hint keeps to the blends that can be poured, and pours nothing itself" {
  tab = open_eco(1)
  dab(tab, ["Stain"])
  run_in(tab, "pure water")
  turn_in(tab, "3 water + 1 vinegar")
  expect bottles(tab) == "0-4-3"
  tab.click("Hint")
  pourable = [
    "pure vinegar",
    "3 vinegar + 1 spirit",
    "2 vinegar + 2 spirit",
    "1 vinegar + 3 spirit",
  ]
  expect pourable.any(recipe => tab.has_text(css(".hint"), "Run this sheet in {recipe}."))
  expect bottles(tab) == "0-4-3" and not tab.is_disabled("Run the sheet")
}

test "a hint goes away when the player picks another blend" {
  tab = open_game()
  tab.click("Hint")
  expect paper(tab).starts_with("Dabs of Stain, ") and advice(tab).starts_with("Run this sheet in ")
  tab.click("pure water")
  expect advice(tab).starts_with("Choose a blend")
}

test "a hint is dropped once a run on another sheet has done its work" {
  tab = open_game()
  dab(tab, ["Stain", "Ankle sock"])
  run_in(tab, "pure vinegar")
  tab.click("Hint")
  dab(tab, ["Stain", "Ankle sock"])
  tab.click("Run the sheet")
  wait(5s)
  tab.click("Sheet 1 run")
  expect advice(tab).starts_with("The rings trace the stain.")
}

test "hints end when nothing is confused, and allow for a garment that ran but was never dabbed" {
  tab = open_game()
  for _ in 0..2 {
    tab.click("Hint")
    tab.click("Run the sheet")
    wait(5s)
  }

  tab.click("Hint")
  expect tab.has_text(css(".toast"), nothing_confused)
  expect tab.texts(css("tbody tr"))[3] == "Mitten"
  expect tab.has_text(css(".toast"), "If one hasn't been run, go by its colors.")
}

// What a press costs.

test "a hint costs a star, even after a reload" {
  tab = open_game()
  tab.click("Hint")
  tab.reload()
  accuse(tab, ["Mitten", "Rugby sock"])
  expect tab.texts(css(".earned")) == ["Named what ran", "Had a sheet to spare"]
}

test "being told that nothing is confused costs the star, even after a reload" {
  set_time_limit(120s)
  is_asked = each(true, false)
  tab = open_game()
  run_every_garment(tab)
  if is_asked {
    tab.click("Hint")
    expect tab.has_text(css(".toast"), nothing_confused)
  }

  expect tab.texts(css("[role=tab]")) == ["Sheet 1 turned", "Sheet 2 turned", "Sheet 3 blank"]
  tab.reload()
  accuse(tab, ["Mitten", "Rugby sock"])
  expect tab.texts(css(".earned"))[..2] == ["Named what ran", "Had a sheet to spare"]
  expect tab.texts(css(".earned")).has("Took no hints") == not is_asked
  tab.click("New wash")
  expect tab.texts(css(".record"))[1] == "Solved 1 of 1, with {if is_asked { 2 } else { 3 }} stars"
}

test "being told that the paper can't help costs the star, even after a change of wash" {
  set_time_limit(120s)
  tab = open_game()
  for _ in 0..3 {
    dab(tab, ["Scarf"])
    run_in(tab, "pure water")
  }

  for _ in 0..2 { tab.click("Hint") }
  expect tab.has_text(css(".toast"), no_useful_run)
  for number in [2, 1] { choose_wash(tab, "Cottons", number) }
  accuse(tab, ["Mitten", "Rugby sock"])
  expect tab.texts(css(".earned")) == ["Named what ran"]
}

test "a hint with no solvent to use dabs nothing and costs its star, in Eco wash's own record" {
  set_time_limit(120s)
  tab = open_eco(1)
  dab(tab, ["Scarf"])
  run_in(tab, "pure water")
  turn_in(tab, "pure vinegar")
  dab(tab, ["Scarf"])
  run_in(tab, "2 water + 2 spirit")
  expect bottles(tab) == "1-1-1"
  tab.click("Hint")
  expect tab.has_text(css(".toast"), no_useful_run)
  expect tab.texts(css("[role=tab]")) == ["Sheet 1 turned", "Sheet 2 run", "Sheet 3 blank"]

  accuse(tab, ["Scarf", "Bed sock"])
  expect at_hand(tab) == "The proof"
  expect paper(tab).starts_with("Stain: pink at 2 cm, then 2 cm; pink at 2 cm, then 3 cm;")
  expect tab.texts(css(".earned")) == ["Named what ran", "Had a sheet to spare"]
  tab.reload()
  tab.click("New wash")
  expect tab.texts(css(".record"))
    == ["Not played yet", "Not played yet", "Not played yet", "Solved 1 of 1, with 2 stars"]
}

fn all_on_two_sheets() -> List<List<Sample>> {
  Garment.all.chunks(4).map(four => [Sample.stain] + four.map(Sample.garment))
}

// Each of these leaves Hint with a different answer. None has a dry sheet that it would dab.
test "whatever Hint has to say, it's charged for and changes nothing else, or else isn't said" {
  set_time_limit(5m)
  (lanes, runs, answer): (List<List<Sample>>, List<Blend>, Text) = each(
    ([[:stain, :garment(:ankle_sock)]], [:vvvv], "Turn this sheet in"),
    (all_on_two_sheets(), [:wwww, :vvvs], nothing_confused),
    (List.filled(3, [:garment(:scarf)]), [:wwww], no_useful_run),
  )

  var before = Progress()
  before.toggle_mark(:scarf, :cleared)
  before.toggle_mark(:mitten, :suspected)
  for index, samples in lanes {
    for sample in samples { expect before.toggle_dab(index, sample) }
    for blend in runs { expect before.run(index, blend) }
  }

  tab = open_game()
  save_elsewhere(tab, json.encode(before))
  tab.click("Sheet 1 {if runs.size == 1 { "run" } else { "turned" }}")
  tab.click("pure spirit")

  // Another tab may have made a mark that this one hasn't heard of.
  is_old = each(false, true)
  if is_old { before.toggle_mark(:shorts, :cleared) }
  text = json.encode(before)
  if is_old { save_unheard(tab, text) }

  tab.click("Hint")
  charged = text.replace(`"has_had_hint":false`, `"has_had_hint":true`)
  expect saved_text(tab) == if is_old { text } else { charged }
  expect tab.screen().contains(answer) == not is_old
  expect tab.screen().contains("The game changed in another tab") == is_old
  expect tab.is_checked("pure spirit") == (is_old or not answer.starts_with("Turn"))
  expect at_hand(tab).starts_with("Sheet 1")
}

// Hint in several tabs.

test "two tabs share a wash's three sheets, and its hint" {
  (first, second) = (open_game(), open_game())
  first.click("Hint")
  second.click("Run the sheet")
  choose_wash(first, "Boil wash", 1)
  choose_wash(second, "Cottons", 1)
  expect first.texts(css("[role=tab]")) == ["Sheet 1 run", "Sheet 2 blank", "Sheet 3 blank"]
  accuse(second, ["Mitten", "Rugby sock"])
  expect first.texts(css(".earned")) == ["Named what ran", "Had a sheet to spare"]
}

test "a tab that missed a change of wash isn't told what's confused, and neither wash is charged" {
  set_time_limit(120s)
  (tab, other) = (open_game(), open_tab("/", browser: "other"))
  run_every_garment(tab)
  save_elsewhere(other, saved_text(tab))
  choose_wash(other, "Cottons", 2)
  newer = saved_text(other)
  save_unheard(tab, newer)

  tab.click("Hint")
  expect tab.has_text(css(".toast"), "The game changed in another tab")
  expect not tab.screen().contains("confused")
  expect saved_text(tab) == newer
  choose_wash(tab, "Cottons", 1)
  accuse(tab, ["Mitten", "Rugby sock"])
  expect tab.texts(css(".earned")) == ["Named what ran", "Had a sheet to spare", "Took no hints"]
}

test "two tabs pour from the same bottles, and a hint goes once the other has poured" {
  set_time_limit(120s)
  (first, second) = (open_eco(1), open_game())
  first.click("Hint")
  expect first.count(css(".hint")) == 1
  second.click("Sheet 2 blank")
  dab(second, ["Stain"])
  run_in(second, "1 water + 3 spirit")
  expect bottles(first) == "6-5-0" and first.count(css(".hint")) == 0
}

test "a tab that catches up with a run drops the hint that it was showing" {
  set_time_limit(120s)
  tab = open_eco(1)
  tab.click("Hint")
  hinted = saved_text(tab)
  poured = hinted.replace(`{"lanes":[],"runs":[]}]`, `{"lanes":["stain"],"runs":["wsss"]}]`)
  save_unheard(tab, poured)
  expect tab.count(css(".hint")) == 1
  tab.click("Run the sheet")
  expect bottles(tab) == "6-5-0" and tab.count(css(".hint")) == 0
}

// What comes of following the hints, after a player's own runs.

// Runs the stain alone, and then every garment, which leaves no dry paper.
fn run_three_sheets(tab: BrowserTab, recipe: Str) {
  dab(tab, ["Stain"])
  run_in(tab, recipe)
  dab(tab, ["Ankle sock", "T-shirt", "Mitten", "Rugby sock", "Shorts"])
  run_in(tab, recipe)
  dab(tab, ["Scarf", "Bed sock", "Bobble hat"])
  run_in(tab, recipe)
}

test "Hint sets up a turn that only helps with another, whichever sheet is at hand" {
  set_time_limit(120s)
  tab = open_game()
  run_three_sheets(tab, "pure vinegar")
  expect crossed(tab) == ["Bed sock", "Bobble hat"]
  tab.click("Sheet {each(1..=3)} run")

  said = follow_hints(tab)
  expect said.size == 3 and said.all(words => words.starts_with("Turn this sheet in "))
  expect said[0].contains("another run must follow") and not said[0].contains("That will separate")
  expect said[1..].all(words => words.contains("That will separate pink spots"))
  expect tab.has_text(css(".toast"), nothing_confused)
  expect crossed(tab) == ["Ankle sock", "Scarf", "Bed sock", "Bobble hat"]
  accuse(tab, ["Mitten", "Rugby sock"])
  expect tab.texts(css(".earned")) == ["Named what ran"]
}

test "the hints finish a wash whose stain was run on a sheet of its own" {
  set_time_limit(120s)
  tab = open_game()
  choose_wash(tab, "Delicates", 1)
  run_three_sheets(tab, default_blend)
  expect not crossed(tab).has("Rugby sock") and not crossed(tab).has("Shorts")
  _ = follow_hints(tab)
  expect tab.has_text(css(".toast"), nothing_confused)
  expect crossed(tab).has("Rugby sock") and crossed(tab).has("Shorts")
  accuse(tab, ["Ankle sock"])
  expect tab.texts(css(".earned")) == ["Named what ran"]
}

test "where no run can clear one garment, the hints still clear another before they give up" {
  set_time_limit(120s)
  tab = open_game()
  run_three_sheets(tab, "pure vinegar")
  turn_in(tab, "pure water")

  recipes = follow_hints(tab).map(words => Text(words.cut('.').0))
  expect recipes.size == 2 and recipes[0] == recipes[1]
  expect tab.texts(css("[role=tab]")) == ["Sheet 1 turned", "Sheet 2 turned", "Sheet 3 turned"]
  expect crossed(tab) == ["Ankle sock", "Bed sock", "Bobble hat"]
  expect tab.has_text(css(".toast"), no_useful_run)
}

test "Hint gives up, and dabs nothing, when the solvent that's left parts no confused spot" {
  set_time_limit(120s)
  tab = open_eco(97)
  dab(tab, ["Stain", "Shorts", "Scarf", "Bed sock", "Bobble hat"])
  run_in(tab, "pure vinegar")
  turn_in(tab, "1 vinegar + 3 spirit")
  expect follow_hints(tab) == [] and tab.has_text(css(".toast"), no_useful_run)
  expect tab.texts(css("[role=tab]")) == ["Sheet 1 turned", "Sheet 2 blank", "Sheet 3 blank"]
}

test "in an Eco wash, the hints don't waste the two runs that would settle it, even with reloads" {
  set_time_limit(120s)
  is_reloaded = each(false, true)
  tab = open_eco(6)
  dab(tab, ["Stain", "Ankle sock", "T-shirt", "Mitten", "Rugby sock"])
  run_in(tab, default_blend)
  for has_run in [true, true, false] {
    if is_reloaded { tab.reload() }
    expect (follow_hint(tab) is not none) == has_run
  }

  expect tab.has_text(css(".toast"), nothing_confused) and crossed(tab).has("Scarf")
  accuse(tab, ["Ankle sock", "Bobble hat"])
  expect tab.texts(css(".earned")).has("Named what ran")
}

test "a dab on the next sheet doesn't make the hints run out of paper or solvent" {
  set_time_limit(120s)
  (cycle, number, first, dabbed): (Text, Int, List<Text>, Text) = each(
    ("Cottons", 9, ["Stain", "Ankle sock", "T-shirt"], "Mitten"),
    ("Boil wash", 359, ["Ankle sock", "T-shirt", "Mitten", "Rugby sock", "Shorts"], "Shorts"),
    ("Eco wash", 6, ["Stain", "Ankle sock", "T-shirt"], "Scarf"),
  )

  tab = open_game()
  choose_wash(tab, cycle, number)
  for name in first { dab(tab, [name]) }
  run_in(tab, default_blend)
  if each(false, true) {
    dab(tab, [dabbed])
    tab.click(each("Sheet 1 run", "Sheet 2 1 dab"))
  }

  _ = follow_hints(tab)
  expect tab.has_text(css(".toast"), nothing_confused)
}

test "Hint passes over a turn that would separate some spots, if the wash couldn't then be solved" {
  set_time_limit(120s)
  tab = open_eco(1)
  dab(tab, ["Stain", "Ankle sock", "T-shirt", "Mitten", "Rugby sock"])
  run_in(tab, "pure water")

  tab.click("Hint")
  expect at_hand(tab) == "Sheet 2 5 dabs" and tab.is_checked(default_blend)
  expect paper(tab) == "Dabs of Stain, Bobble hat, T-shirt, Shorts, Scarf."
  run_in(tab, default_blend)

  tab.click("Hint")
  expect at_hand(tab) == "Sheet 3 3 dabs" and paper(tab) == "Dabs of Stain, Bed sock, Bobble hat."
  expect advice(tab)
    == "Run this sheet in 1 water + 3 vinegar. That will separate pink and green spots that are still confused."
  run_in(tab, "1 water + 3 vinegar")

  expect follow_hint(tab) is none and tab.has_text(css(".toast"), nothing_confused)
  accuse(tab, ["Scarf", "Bed sock"])
  expect tab.texts(css(".earned")) == ["Named what ran"]
}

test "Hint leaves the stain off the last sheet, and then turns the stain's sheet before the others" {
  set_time_limit(120s)
  tab = open_game()
  choose_wash(tab, "Delicates", 814)
  tab.click("Sheet 2 blank")
  dab(tab, ["Shorts"])
  run_in(tab, default_blend)
  tab.click("Sheet 3 blank")
  dab(tab, ["Stain"])
  run_in(tab, "2 vinegar + 2 spirit")

  tab.click("Hint")
  expect at_hand(tab) == "Sheet 1 5 dabs" and tab.is_checked("2 vinegar + 2 spirit")
  expect paper(tab) == "Dabs of Bed sock, T-shirt, Mitten, Bobble hat, Ankle sock."
  expect not advice(tab).contains("another run must follow")
  run_in(tab, "2 vinegar + 2 spirit")

  for number in [3, 1, 2] {
    said = follow_hint(tab) else panic("no hint")
    expect at_hand(tab) == "Sheet {number} turned"
    expect said.starts_with("Turn this sheet in 2 water + 2 vinegar.")
    expect said.contains("another run must follow") == (number == 3)
  }

  expect follow_hint(tab) is none and tab.has_text(css(".toast"), nothing_confused)
}

// The spots in one sample's lane, on the sheet at hand.
fn spots_in_lane(tab: BrowserTab, name: Str) -> List<Text> {
  lane = paper(tab).cut_text("{name}: ").1 else panic("{name} isn't on the sheet")
  lane.cut('.').0.split_text("; ").map(spot => Text(spot))
}

// README.md gives this as a limit of the hints.
test "nothing may be confused while a wrong pair makes just the stain's spots on one sheet" {
  set_time_limit(120s)
  tab = open_game()
  choose_wash(tab, "Cottons", 977)
  dab(tab, ["Stain", "Ankle sock", "T-shirt", "Mitten", "Shorts"])
  run_in(tab, "pure water")
  turn_in(tab, "1 water + 3 spirit")
  expect follow_hints(tab).size == 2 and tab.has_text(css(".toast"), nothing_confused)

  expect at_hand(tab) == "Sheet 3 run" and tab.is_checked("3 water + 1 vinegar")
  together = spots_in_lane(tab, "Mitten") + spots_in_lane(tab, "Rugby sock")
  expect Set.of(together) == Set.of(spots_in_lane(tab, "Stain"))
  expect not crossed(tab).has("Mitten") and not crossed(tab).has("Rugby sock")

  accuse(tab, ["Mitten", "Rugby sock"])
  expect tab.is_visible("That won't wash.")
  expect tab.texts(css(".culprits")) == ["It was the rugby sock and the scarf."]
  expect tab.texts(css(".objections li")) == ["Nothing you named has the stain's Flamingine."]
}
