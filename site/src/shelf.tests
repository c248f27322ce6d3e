import test_tabs { BrowserTab, css, wait }
import ./player {
  accuse, advice, blends_described, bottles, choose_wash, dab, open_eco, pick_spot, run_in, turn_in,
}
import ./saves { save_elsewhere, save_unheard, saved_text }

with test_tabs

// The blends that a screen reader is told can't be poured, which have to be those struck through.
fn unavailable(tab: BrowserTab) -> List<Text> {
  recipes = blends_described(tab, "Unavailable. Not enough ")
  expect tab.count(css(".unavailable")) == recipes.size
  expect tab.count(css(".unavailable [aria-description*=Unavailable]")) == recipes.size
  recipes
}

test "each run pours its blend, and one that can't be poured can be read about but not run" {
  set_time_limit(120s)
  tab = open_eco(1)
  expect bottles(tab) == "7-5-3" and unavailable(tab) == ["pure spirit"]
  tab.click("pure spirit")
  expect tab.is_disabled("Run the sheet")
  dab(tab, ["Stain"])
  expect tab.is_checked("pure spirit") and tab.is_disabled("Not enough spirit")
  expect tab.has_text(css(".book"), "How far each dye climbs in pure spirit.")

  run_in(tab, "2 water + 1 vinegar + 1 spirit")
  expect bottles(tab) == "5-4-2"
  turn_in(tab, "3 vinegar + 1 spirit")
  expect bottles(tab) == "5-1-1" and unavailable(tab).size == 11
  tab.click("2 vinegar + 2 spirit")
  expect tab.is_disabled("This sheet is finished")
  dab(tab, ["Mitten"])
  expect tab.is_disabled("Not enough vinegar or spirit")

  ending = "There's too little solvent for another run, so it's time to accuse."
  expect not tab.has_text(css(".advice"), ending)
  tab.click("pure water")
  tab.click("Run the sheet")
  expect tab.texts(css(".advice")) == ["Watch the dyes climb… {ending}"]
  wait(5s)
  expect bottles(tab) == "1-1-1" and unavailable(tab).size == 15
  for sheet in ["Sheet 1 turned", "Sheet 2 run", "Sheet 3 blank"] {
    tab.click(sheet)
    expect tab.texts(css(".advice"))[0].ends_with(ending)
  }
}

test "with two bottles empty, the run button names both, and one blend is left for the last run" {
  set_time_limit(120s)
  tab = open_eco(4)
  dab(tab, ["Stain"])
  run_in(tab, "pure water")
  turn_in(tab, "1 water + 3 vinegar")
  expect bottles(tab) == "0-0-7" and unavailable(tab).size == 14
  dab(tab, ["Scarf"])
  tab.click("2 water + 1 vinegar + 1 spirit")
  expect tab.is_disabled("Not enough water or vinegar")
  run_in(tab, "pure spirit")
  expect bottles(tab) == "0-0-3"
  expect advice(tab)
    .ends_with("There's too little solvent for another run, so it's time to accuse.")
}

test "the bottles show what the chosen blend would take, and what it lacks" {
  tab = open_eco(2)
  (recipe, taken, lacking, figures): (Str, [Int; 3], [Int; 3], Str) = each(
    ("2 water + 1 vinegar + 1 spirit", [2, 1, 1], [0, 0, 0], "7−2 3−1 5−1"),
    ("pure vinegar", [0, 3, 0], [0, 1, 0], "7 3−4 5"),
  )

  tab.click(recipe)
  for i, name in ["water", "vinegar", "spirit"] {
    expect tab.count(css(".bottle-{name} .taken")) == taken[i]
    expect tab.count(css(".bottle-{name} .lacking")) == lacking[i]
  }

  expect tab.texts(css(".figures")).map(text => text.replace(" ", "")).join(" ") == figures
  expect bottles(tab) == "7-3-5"
}

test "a blend that can't be poured is marked all the same, and a screen reader is told both" {
  tab = open_eco(1)
  dab(tab, ["Stain"])
  run_in(tab, "pure vinegar")
  pick_spot(tab, "pink at 8 cm")
  expect tab.attribute("pure spirit", "aria-description")
    == "Parts all the dyes that the picked spot could be. Unavailable. Not enough spirit."
  expect tab.count(css(".unavailable [aria-label='pure spirit'] ~ .diamond")) == 1
}

test "no reload, change of wash or old tab gives solvent back, but practice has full bottles" {
  set_time_limit(120s)
  tab = open_eco(999)
  expect bottles(tab) == "5-7-3"
  dab(tab, ["Stain"])
  before = saved_text(tab)
  run_in(tab, "pure vinegar")
  after = saved_text(tab)
  expect bottles(tab) == "5-3-3"
  tab.reload()
  expect bottles(tab) == "5-3-3"
  choose_wash(tab, "Cottons", 1)
  expect tab.count(css(".bottle, .left, .unavailable")) == 0
  choose_wash(tab, "Eco wash", 999)
  expect bottles(tab) == "5-3-3"

  // This is now a tab that missed the run.
  save_elsewhere(tab, before)
  save_unheard(tab, after)
  expect bottles(tab) == "5-7-3"
  tab.click("pure vinegar")
  tab.click("Run the sheet")
  expect tab.has_text(css(".toast"), "The game changed in another tab")
  expect bottles(tab) == "5-3-3" and saved_text(tab) == after

  accuse(tab, ["Mitten", "Scarf"])
  choose_wash(tab, "Eco wash", 999)
  expect bottles(tab) == "5-7-3"
}

test "at any width, the bottles fit, and cover neither each other nor the blends" {
  set_time_limit(120s)
  tab = open_eco(1)
  for width in [320, 390, 800, 865, 1280] {
    tab.resize(width, 800)
    expect not tab.overflows_horizontally(css("html"))
    boxes = tab.bounding_boxes(css(".bottle"))
    others = tab.bounding_boxes(css(".choice, legend, .left"))
    for i, box in boxes {
      expect not (others + boxes[..i]).any(other => other.overlaps(box))
    }
  }
}

// The warning makes the advice as long as it gets.
test "at 1280 by 800, the bottles and the run button are in view without scrolling" {
  set_time_limit(120s)
  tab = open_eco(2)
  tab.resize(1280, 800)
  for name in ["Stain", "Scarf"] {
    dab(tab, [name])
    run_in(tab, "2 water + 2 spirit")
  }

  tab.click("3 vinegar + 1 spirit")
  pick_spot(tab, "pink at 3 cm")
  expect tab.count(css(".rings-warning")) == 1
  top = tab.bounding_box(css("html")).y
  boxes = tab.bounding_boxes(css(".bottle, .left, .panel > button"))
  expect boxes.size == 5 and boxes.all(box => box.y + box.height - top <= 800.0)
}
