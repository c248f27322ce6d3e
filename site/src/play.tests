import json
import test_tabs { BrowserTab, css, open_tab, wait }
import ./player { accuse, bottles, dab, open_game, paper, run_in, choose_wash }
import ./saves { open_save, reload_with, save_elsewhere, save_key, save_unheard, saved_text }

with test_tabs

test "a reload keeps the sheets and the marks, and doesn't undo a run that it interrupts" {
  tab = open_game()
  dab(tab, ["Stain"])
  run_in(tab, "pure water")
  tab.click("Scarf: Clean")
  dab(tab, ["Rugby sock"])
  tab.click("Run the sheet")
  tab.reload()
  expect tab.texts(css("[role=tab]")) == ["Sheet 1 run", "Sheet 2 run", "Sheet 3 blank"]
  expect paper(tab) == "Rugby sock: pink at 2 cm."
  expect tab.attribute("Scarf: Clean", "aria-pressed") == "true"
}

test "a reload doesn't take back an accusation" {
  tab = open_game()
  accuse(tab, ["Mitten", "Scarf"])
  tab.reload()
  expect tab.is_visible("That won't wash.") and paper(tab).starts_with("Stain: ")
}

test "two tabs share one game, and a question that the other has outdated accuses nobody" {
  (first, second) = (open_game(), open_game())
  first.click("Mitten: Ran")
  second.click("Scarf: Ran")
  first.click("Accuse")
  second.click("Scarf: Ran")
  second.click("Shorts: Ran")
  first.click("Yes, accuse")
  expect first.is_visible("Accuse") and second.is_visible("Accuse")
  expect first.has_text(css(".toast"), "nobody was accused")
  expect first.attribute("Shorts: Ran", "aria-pressed") == "true"
}

const unreadable_news = "Your saved game couldn't be read, so you're starting afresh."

fn says_unreadable(tab: BrowserTab) -> Bool { tab.screen().contains(unreadable_news) }

fn open_unreadable() -> BrowserTab {
  tab = open_game()
  expect not says_unreadable(tab)
  reload_with(tab, "not a save")
  expect says_unreadable(tab)
  tab
}

test "a save that can't be read is reported until the first move, and its text is kept" {
  tab = open_unreadable()
  expect tab.is_visible("Cottons, no. 1") and paper(tab) == "A blank sheet."
  wait(1m)
  tab.click("pure water")
  expect says_unreadable(tab)
  dab(tab, ["Stain"])
  expect not says_unreadable(tab)
  tab.reload()
  expect paper(tab) == "Dabs of Stain." and not says_unreadable(tab)
  expect tab.stored(:local, "{save_key}.unread") == "not a save"
}

test "dismissing the report saves nothing, so the next visit makes it again" {
  tab = open_unreadable()
  tab.click(each("OK", "Dismiss"))
  wait(1m)
  expect not says_unreadable(tab) and saved_text(tab) == "not a save"
  tab.reload()
  expect says_unreadable(tab)
}

test "any move ends the report, even one that can't be saved or that changes nothing" {
  set_time_limit(120s)
  tab = open_unreadable()
  tab.set_storage_full(true)
  move = each("Dab Stain", "Scarf: Clean", "Hint", "New wash")
  if move == "New wash" { choose_wash(tab, "Cottons", 1) } else { tab.click(move) }
  expect not says_unreadable(tab)
}

test "a move in another tab ends the report too" {
  (first, second) = (open_unreadable(), open_game())
  expect says_unreadable(second)
  dab(second, ["Stain"])
  expect paper(first) == "Dabs of Stain." and not says_unreadable(first)
}

test "a tab that still has its game when the save is spoiled carries on, and saves it again" {
  tab = open_game()
  dab(tab, ["Stain"])
  tab.reload()
  save_elsewhere(tab, "not a save")
  expect paper(tab) == "Dabs of Stain." and not says_unreadable(tab)
  dab(tab, ["Mitten"])
  tab.reload()
  expect paper(tab) == "Dabs of Stain, Mitten." and not says_unreadable(tab)
}

test "the report is in view on any screen, wherever the page is scrolled to" {
  set_time_limit(120s)
  tab = open_unreadable()
  for (width, height) in [(320, 568), (390, 800), (800, 360), (1280, 900)] {
    tab.resize(width, height)
    for place in ["How to play", "Hint"] {
      tab.focus(place)
      box = tab.bounding_box(css(".toast"))
      expect box.x >= 0.0 and box.x + box.width <= F64(width)
      expect box.y >= 0.0 and box.y + box.height <= F64(height)
    }
  }
}

test "a saved game that breaks the rules is set aside, and reported" {
  tab = open_game()
  dab(tab, ["Stain"])
  text = saved_text(tab)
  reload_with(tab, text.replace(`"sheets":[`, `"sheets":[{},`))
  expect tab.texts(css("[role=tab]")) == ["Sheet 1 blank", "Sheet 2 blank", "Sheet 3 blank"]
  expect says_unreadable(tab)
}

// This is a save in which the wash has one sheet run in pure spirit, in play or left midway.
fn save_with_spirit(number: Int, is_midway: Bool) -> Text {
  blank = `{"lanes":[],"runs":[]}`
  sheets = `[{"lanes":["stain"],"runs":["ssss"]},` + "{blank},{blank}]"
  eco = `{"cycle":"eco","number":` + "{number}" + `,"sheets":` + sheets + "}"
  other = json.encode(Game(WashName(:boil, 1)))
  `{"game":` + (if is_midway { other + `,"set_aside":[` + eco + "]}" } else { eco + "}" })
}

test "a save that has poured more than it had is unreadable, even in a wash that was left" {
  set_time_limit(120s)
  (number, is_midway) = (each(1, 2), each(false, true))
  tab = open_save(save_with_spirit(number, is_midway))
  expect says_unreadable(tab) == (number == 1)
  if number == 1 {
    expect tab.is_visible("Cottons, no. 1")
    return
  }

  if is_midway { choose_wash(tab, "Eco wash", 2) }
  expect tab.is_visible("Eco wash, no. 2") and bottles(tab) == "7-3-1"
}

test "the game can be played when nothing can be saved" {
  tab = open_game()
  tab.set_storage_full(true)
  dab(tab, ["Rugby sock"])
  run_in(tab, "pure water")
  expect paper(tab) == "Rugby sock: pink at 2 cm."
}

// This is what the first release saved.
const first_save = `{"game":{"cycle":"boil","number":1,"sheets":[`
  + `{"lanes":["stain",{"garment":"rugby_sock"}],"runs":["wsss"]},`
  + `{"lanes":[{"garment":"mitten"}],"runs":[]},{"lanes":[],"runs":[]}],`
  + `"cleared":{"bits":16},"suspects":{"bits":32},"has_had_hint":true,"is_over":false},`
  + `"scores":[{"cycle":"cottons","number":1,"stars":3}]}`

test "a game that the first release saved comes back with the same spots, marks and record" {
  tab = open_save(first_save)
  expect tab.is_visible("Boil wash, no. 1") and paper(tab) == "Dabs of Mitten."
  expect not says_unreadable(tab)
  expect tab.attribute("Shorts: Clean", "aria-pressed") == "true"
  expect tab.attribute("Scarf: Ran", "aria-pressed") == "true"
  tab.click("Sheet 1 run")
  expect paper(tab)
    == "Stain: pink at 2 cm; pink at 3 cm; blue at 8 cm; blue at 10 cm; green at 1 cm."
      + " Rugby sock: pink at 2 cm; blue at 8 cm; green at 3 cm."
  tab.click("New wash")
  expect tab.texts(css(".record"))[1] == "Solved 1 of 1, with 3 stars"
}

// A tab that was frozen hasn't heard what the others saved.
test "a tab that missed a change of wash doesn't spend the new wash's sheet, or get a free hint" {
  (tab, other) = (open_game(), open_tab("/", browser: "other"))
  dab(tab, ["Stain"])
  choose_wash(other, "Boil wash", 1)
  dab(other, ["Mitten"])
  newer = saved_text(other)
  save_unheard(tab, newer)
  expect tab.is_visible("Cottons, no. 1")

  tab.click(each("Hint", "Run the sheet"))
  expect saved_text(tab) == newer
  expect tab.is_visible("Boil wash, no. 1") and paper(tab) == "Dabs of Mitten."
  expect tab.has_text(css(".toast"), "The game changed in another tab")
  expect tab.count(css(".hint")) == 0
}

test "no control in a tab that shows an old game changes the new one, and each says why" {
  set_time_limit(5m)
  presses: List<Text> = each(
    ["Dab Mitten"],
    ["Scarf: Clean"],
    ["Shorts: Ran"],
    ["Hint"],
    ["Run the sheet"],
    ["Accuse", "Yes, accuse"],
    ["New wash", "Start"],
    ["New wash", "Carry on with Delicates, no. 1"],
    ["New wash", "Remove Delicates, no. 1"],
    ["Next wash"],
  )

  tab = open_game()
  if presses.any(label => label.ends_with("Delicates, no. 1")) {
    choose_wash(tab, "Delicates", 1)
    dab(tab, ["Stain"])
    choose_wash(tab, "Cottons", 1)
  }

  dab(tab, ["Stain"])
  for name in ["Mitten", "Scarf"] { tab.click("{name}: Ran") }
  if presses == ["Next wash"] { accuse(tab, []) }

  var newer = Progress()
  newer.start(WashName(:boil, 1))
  expect newer.toggle_dab(0, :stain)
  for garment in [Garment.mitten, :scarf] { newer.toggle_mark(garment, :suspected) }
  if each(false, true) { newer.accuse() }
  save_unheard(tab, json.encode(newer))

  for label in presses { tab.click(label) }
  expect saved_text(tab) == json.encode(newer)
  expect tab.is_visible("Boil wash, no. 1")
  expect tab.has_text(css(".toast"), "The game changed in another tab")
}

test "a tab that missed a change of wash doesn't overwrite the new wash's marks" {
  (tab, other) = (open_game(), open_tab("/", browser: "other"))
  choose_wash(other, "Boil wash", 1)
  other.click("Scarf: Ran")
  save_unheard(tab, saved_text(other))
  tab.click("Scarf: Clean")
  expect tab.is_visible("Boil wash, no. 1")
    and tab.attribute("Scarf: Ran", "aria-pressed") == "true"
}

test "another tab's accusation isn't passed off as the one that was asked about" {
  (first, second) = (open_game(), open_game())
  first.click("Mitten: Ran")
  first.click("Rugby sock: Ran")
  first.click("Accuse")
  second.click("Rugby sock: Ran")
  accuse(second, ["Scarf"])
  first.click("Yes, accuse")
  expect first.is_visible("That won't wash.")
  expect first.texts(css(".toast")).any(toast => toast.contains("The game changed in another tab"))
}
