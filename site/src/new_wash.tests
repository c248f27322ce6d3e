import json
import test_tabs { BoundingBox, BrowserTab, css, wait }
import ./dealer { deal }
import ./garments { Garment }
import ./player { accuse, bottles, choose_wash, dab, open_game, paper, pick_spot, run_in, turn_in }
import ./saves { open_save, save_elsewhere, save_unheard, saved_text }
import ./verdict { dye_names, garment_names }

with test_tabs

test "the next wash has fresh paper and no marks, and the last one's stars are kept" {
  tab = open_game()
  dab(tab, ["Stain"])
  run_in(tab, "pure water")
  accuse(tab, ["Mitten", "Rugby sock"])
  tab.click("Next wash")
  expect tab.is_visible("Cottons, no. 2") and paper(tab) == "A blank sheet."
  expect tab.is_focused(css("#line"))
  expect tab.attribute("Mitten: Ran", "aria-pressed") == "false"
  tab.click("New wash")
  expect tab.texts(css(".record"))
    == ["Not played yet", "Solved 1 of 1, with 3 stars", "Not played yet", "Not played yet"]
  expect tab.value("Number") == "3"
}

test "a wash is chosen by its cycle and its number, which has to be in range" {
  tab = open_game()
  tab.click("New wash")
  tab.click("Boil wash")
  for wrong in ["", "0", "1000", "two"] {
    tab.type("Number", wrong)
    expect tab.is_disabled("Start")
  }

  tab.type("Number", "999")
  tab.click("Start")
  expect tab.is_visible("Boil wash, no. 999") and tab.is_visible("2 or 3 garments ran. Which?")
}

// README.md gives this as a limit.
test "choosing a cycle replaces a number that was typed" {
  tab = open_game()
  tab.click("New wash")
  tab.type("Number", "42")
  tab.click("Boil wash")
  expect tab.value("Number") == "1"
  tab.click("Start")
  expect tab.is_visible("Boil wash, no. 1")
}

test "the Eco wash is offered last, and says how it differs" {
  tab = open_game()
  tab.click("New wash")
  cycles = tab.texts(css("dialog fieldset label"))
  expect cycles.map(cycle => cycle.contains("solvent")) == [false, false, false, true]
  expect cycles[3].starts_with(
    "Eco wash: 2 garments ran, and the bottles hold solvent for just three runs or turns"
  )
  tab.click("Eco wash")
  tab.click("Start")
  expect tab.is_visible("Eco wash, no. 1") and tab.is_visible("2 garments ran. Which?")
}

test "leaving a wash midway says that it's kept, and can be called off" {
  tab = open_game()
  dab(tab, ["Rugby sock"])
  run_in(tab, "pure water")
  tab.click("New wash")
  expect tab.is_visible("Cottons, no. 1 will be kept as it is, until you choose it again.")
  tab.click("Cancel")
  expect paper(tab) == "Rugby sock: pink at 2 cm."
}

test "a new wash stops the run that's being shown" {
  tab = open_game()
  dab(tab, ["Stain"])
  tab.click("Run the sheet")
  wait(1s)
  tab.click("New wash")
  tab.click("Start")
  dab(tab, ["Stain"])
  expect not tab.is_disabled("Run the sheet")
}

test "a tab that shows the proof follows another tab to a new wash" {
  (first, second) = (open_game(), open_game())
  accuse(first, ["Mitten", "Scarf"])
  second.click("Next wash")
  expect paper(first) == "A blank sheet."
}

// The dealer's own tests run as native code, and the page as JavaScript.
test "the browser deals the same washes as the dealer's tests do" {
  (cycle, number) =
    each((Cycle.delicates, 500), (Cycle.boil, 1), (Cycle.boil, 999), (Cycle.eco, 999))
  wash = deal(WashName(cycle, number))
  tab = open_game()
  choose_wash(tab, cycle.label, number)
  accuse(tab, wash.guilty.members().map(garment => garment.label))
  expect tab.is_visible("Caught pink-handed!")
  expect tab.texts(css(".culprits")) == ["It was {garment_names(wash.guilty)}."]
  expect tab.texts(css(".dyes"))[1..] == wash.load.dyes.map(dyes => dye_names(dyes, "and"))
}

test "starting a wash again doesn't give back its sheets or forget its hint" {
  tab = open_game()
  tab.click("Hint")
  tab.click("Run the sheet")
  if each(false, true) {
    choose_wash(tab, "Boil wash", 1)
    expect tab.texts(css("[role=tab]")) == ["Sheet 1 blank", "Sheet 2 blank", "Sheet 3 blank"]
    tab.reload()
  }

  tab.click("New wash")
  tab.click("Cottons")
  expect tab.value("Number") == "2"
  tab.type("Number", "1")
  expect tab.is_visible("You've begun this wash, so you'll carry on with the same sheets.")
  tab.click("Start")
  expect tab.texts(css("[role=tab]")) == ["Sheet 1 run", "Sheet 2 blank", "Sheet 3 blank"]
  accuse(tab, ["Mitten", "Rugby sock"])
  expect tab.texts(css(".earned")) == ["Named what ran", "Had a sheet to spare"]
  tab.click("New wash")
  expect tab.texts(css(".record"))[1] == "Solved 1 of 1, with 2 stars"
}

test "a finished wash can be played again on fresh paper, but not for the record" {
  tab = open_game()
  dab(tab, ["Stain"])
  run_in(tab, "pure water")
  accuse(tab, ["Mitten", "Scarf"])
  tab.click("New wash")
  tab.type("Number", "1")
  expect tab.is_visible("You've finished this wash, so playing it again won't change your record.")
  tab.click("Start")
  expect paper(tab) == "A blank sheet."
  accuse(tab, ["Mitten", "Rugby sock"])
  tab.click("New wash")
  expect tab.texts(css(".record"))[1] == "Solved 0 of 1, with 0 stars"
}

fn play_for_stars(tab: BrowserTab, stars: Int) {
  if stars == 2 { tab.click("Hint") }
  accuse(tab, ["Mitten", if stars == 0 { "Scarf" } else { "Rugby sock" }])
  expect tab.count(css(".earned")) == stars
}

test "a verdict whose stars aren't the record's says so" {
  set_time_limit(120s)
  (first, second) = (each(0, 2, 3), each(0, 3))
  tab = open_game()
  play_for_stars(tab, first)
  expect tab.count(css(".practice")) == 0
  choose_wash(tab, "Cottons", 1)
  play_for_stars(tab, second)
  expect tab.texts(css(".practice")).join("")
    == if first == second {
      ""
    } else {
      "This was practice, so your record for this wash stays at {first} stars."
    }
}

test "whichever wash is chosen, the game in play is kept unless the dialog says that it won't be" {
  set_time_limit(120s)

  // Wash 1 is in play, 2 is new, 3 has been begun and 4 has been finished.
  finished: List<WashNumber> = each([4], [4, 1])
  chosen = each(1..=4)
  var progress = Progress()
  for number in finished {
    progress.start(WashName(:cottons, number))
    for garment in Garment.all[..2] { progress.toggle_mark(garment, :suspected) }
    progress.accuse()
  }

  for number in [3, 1] {
    progress.start(WashName(:cottons, number))
    expect progress.toggle_dab(0, :stain)
  }

  tab = open_game()
  save_elsewhere(tab, json.encode(progress))
  tab.click("New wash")
  tab.type("Number", "{chosen}")
  warning = "Cottons, no. 1 is only practice, so you'll lose its sheets and marks."
  is_warned = tab.has_text(css("dialog"), warning)
  tab.click("Start")
  choose_wash(tab, "Cottons", 1)
  expect paper(tab) == if is_warned { "A blank sheet." } else { "Dabs of Stain." }
}

// The rows of the open dialog, which has the heading just when it has some.
fn rows(tab: BrowserTab) -> List<Text> {
  found = tab.texts(css(".midway li p"))
  expect tab.is_visible("Put on a new wash")
  expect tab.is_visible("Left midway") == not found.is_empty()
  found
}

fn open_rows(tab: BrowserTab) -> List<Text> {
  tab.click("New wash")
  rows(tab)
}

const delicates_row = "Delicates, no. 40: no runs"
const eco_row = "Eco wash, no. 2: 1 run"
const cottons_row = "Cottons, no. 1: 2 runs"

fn leave_three() -> BrowserTab {
  tab = open_game()
  dab(tab, ["Stain"])
  run_in(tab, "pure water")
  turn_in(tab, "pure vinegar")
  choose_wash(tab, "Eco wash", 2)
  dab(tab, ["Stain"])
  run_in(tab, "2 water + 2 spirit")
  choose_wash(tab, "Delicates", 40)
  tab.click("Scarf: Clean")
  choose_wash(tab, "Boil wash", 999)
  tab
}

test "neither the wash in play nor one that was left blank is listed" {
  tab = open_game()
  for _ in 0..2 {
    expect open_rows(tab) == []
    tab.click("Cancel")
    dab(tab, ["Stain"])
  }

  choose_wash(tab, "Cottons", 2)
  expect open_rows(tab) == []
}

test "the washes left midway are listed, latest first, for any cycle and after a reload" {
  set_time_limit(120s)
  tab = leave_three()
  expect open_rows(tab) == [delicates_row, eco_row, cottons_row]
  for cycle in Cycle.all {
    tab.click(cycle.label)
    expect rows(tab) == [delicates_row, eco_row, cottons_row]
  }

  tab.reload()
  expect open_rows(tab) == [delicates_row, eco_row, cottons_row]
}

test "carrying on takes a wash up as it was, and lists the one that it leaves" {
  set_time_limit(120s)
  tab = leave_three()
  dab(tab, ["Mitten"])
  tab.click("New wash")
  tab.type("Number", "")
  tab.click("Carry on with Eco wash, no. 2")
  expect tab.count(css("dialog")) == 0 and tab.is_visible("Eco wash, no. 2")
  expect tab.texts(css("[role=tab]"))[0] == "Sheet 1 run" and bottles(tab) == "5-3-3"
  expect open_rows(tab) == ["Boil wash, no. 999: no runs", delicates_row, cottons_row]
}

test "a wash that's been scored isn't listed, even after practice" {
  set_time_limit(120s)
  tab = leave_three()
  tab.click("New wash")
  tab.click("Carry on with Cottons, no. 1")
  accuse(tab, ["Mitten", "Rugby sock"])
  expect tab.count(css(".earned")) == 3
  choose_wash(tab, "Cottons", 1)
  dab(tab, ["Stain"])
  tab.click("New wash")
  expect tab.is_visible("Cottons, no. 1 is only practice, so you'll lose its sheets and marks.")
  tab.click("Carry on with Delicates, no. 40")
  expect tab.attribute("Scarf: Clean", "aria-pressed") == "true"
  expect open_rows(tab) == [eco_row]
}

// This is what the last release without the list saved, after the moves of `leave_three`.
const save_of_three = `{"game":{"cycle":"boil","number":999,"sheets":[`
  + `{"lanes":[],"runs":[]},{"lanes":[],"runs":[]},{"lanes":[],"runs":[]}],`
  + `"cleared":{"bits":0},"suspects":{"bits":0},"has_had_hint":false,"is_over":false},`
  + `"scores":[],"set_aside":[{"cycle":"delicates","number":40,"sheets":[`
  + `{"lanes":[],"runs":[]},{"lanes":[],"runs":[]},{"lanes":[],"runs":[]}],`
  + `"cleared":{"bits":32},"suspects":{"bits":0},"has_had_hint":false,"is_over":false},`
  + `{"cycle":"eco","number":2,"sheets":[`
  + `{"lanes":["stain"],"runs":["wwss"]},{"lanes":[],"runs":[]},{"lanes":[],"runs":[]}],`
  + `"cleared":{"bits":0},"suspects":{"bits":0},"has_had_hint":false,"is_over":false},`
  + `{"cycle":"cottons","number":1,"sheets":[`
  + `{"lanes":["stain"],"runs":["wwww","vvvv"]},{"lanes":[],"runs":[]},{"lanes":[],"runs":[]}],`
  + `"cleared":{"bits":0},"suspects":{"bits":0},"has_had_hint":false,"is_over":false}]}`

test "a save from before there was a list loads with its midway washes listed" {
  tab = open_save(save_of_three)
  expect tab.count(css(".toast")) == 0 and tab.is_visible("Boil wash, no. 999")
  expect open_rows(tab) == [delicates_row, eco_row, cottons_row]
}

// Cottons no. 7 and Eco wash no. 7 were left with a dab each, and the first was then removed.
const save_with_removal = `{"game":{"cycle":"boil","number":7,"sheets":[`
  + `{"lanes":[],"runs":[]},{"lanes":[],"runs":[]},{"lanes":[],"runs":[]}],`
  + `"cleared":{"bits":0},"suspects":{"bits":0},"has_had_hint":false,"is_over":false},`
  + `"scores":[],"set_aside":[{"cycle":"eco","number":7,"sheets":[`
  + `{"lanes":[{"garment":"scarf"}],"runs":[]},{"lanes":[],"runs":[]},{"lanes":[],"runs":[]}],`
  + `"cleared":{"bits":0},"suspects":{"bits":0},"has_had_hint":false,"is_over":false},`
  + `{"cycle":"cottons","number":7,"sheets":[`
  + `{"lanes":["stain"],"runs":[]},{"lanes":[],"runs":[]},{"lanes":[],"runs":[]}],`
  + `"cleared":{"bits":0},"suspects":{"bits":0},"has_had_hint":false,"is_over":false}],`
  + `"removed":[["cottons",7]]}`

test "a removal is saved by the wash's cycle and number" {
  tab = open_game()
  choose_wash(tab, "Cottons", 7)
  dab(tab, ["Stain"])
  choose_wash(tab, "Eco wash", 7)
  dab(tab, ["Scarf"])
  choose_wash(tab, "Boil wash", 7)
  expect open_rows(tab) == ["Eco wash, no. 7: no runs", "Cottons, no. 7: no runs"]
  tab.click("Remove Cottons, no. 7")
  expect saved_text(tab) == save_with_removal
}

test "a save with a removal loads without that row, and still has the removed wash's game" {
  tab = open_save(save_with_removal)
  expect open_rows(tab) == ["Eco wash, no. 7: no runs"]
  tab.click("Cancel")
  choose_wash(tab, "Cottons", 7)
  expect paper(tab) == "Dabs of Stain."
}

test "a row counts the runs and turns of every sheet" {
  var progress = Progress()
  for index in 0..3 {
    expect progress.toggle_dab(index, :stain) and progress.run(index, :wwww)
  }

  expect progress.run(2, :vvvv)
  progress.start(WashName(:cottons, 2))
  expect open_rows(open_save(json.encode(progress))) == ["Cottons, no. 1: 4 runs"]
}

test "a removed row goes at once, in every tab and for good, and nothing else changes" {
  set_time_limit(120s)
  (first, second) = (leave_three(), open_game())
  first.click("New wash")
  first.click("Remove Eco wash, no. 2")
  expect rows(first) == [delicates_row, cottons_row] and first.is_focused(css(".midway ul"))
  expect open_rows(second) == [delicates_row, cottons_row]
  first.reload()
  expect open_rows(first) == [delicates_row, cottons_row] and first.is_visible("Boil wash, no. 999")
  expect first.texts(css(".record")) == List.filled(4, "Not played yet")
  first.click("Remove Delicates, no. 40")
  expect rows(second) == [cottons_row]
  first.click("Carry on with Cottons, no. 1")
  expect first.texts(css("[role=tab]"))[0] == "Sheet 1 turned" and open_rows(first) == []
}

test "the focus stays in the dialog as rows are removed, down to the last" {
  tab = open_save(save_of_three)
  tab.click("New wash")
  expect tab.is_focused("Delicates")
  for name in ["Eco wash, no. 2", "Cottons, no. 1"] {
    tab.press_in("Remove {name}", "enter")
    expect tab.is_focused(css(".midway ul"))
  }

  tab.press_in("Remove Delicates, no. 40", "enter")
  expect rows(tab) == [] and tab.is_focused(css("dialog"))
}

test "removing a wash gives back no sheet, solvent or star, and it's listed when it's next left" {
  set_time_limit(120s)
  tab = open_save(save_of_three)
  choose_wash(tab, "Eco wash", 2)
  tab.click("Hint")
  choose_wash(tab, "Eco wash", 1)
  tab.click("New wash")
  tab.click("Remove Eco wash, no. 2")
  tab.reload()
  tab.click("New wash")
  expect tab.value("Number") == "3"
  tab.type("Number", "2")
  expect tab.is_visible("You've begun this wash, so you'll carry on with the same sheets.")
  tab.click("Start")
  expect tab.texts(css("[role=tab]"))[0] == "Sheet 1 run" and bottles(tab) == "5-3-3"
  choose_wash(tab, "Eco wash", 1)
  expect open_rows(tab) == [eco_row, delicates_row, cottons_row]
  tab.click("Carry on with Eco wash, no. 2")
  accuse(tab, deal(WashName(:eco, 2)).guilty.members().map(garment => garment.label))
  expect tab.texts(css(".earned")) == ["Named what ran", "Had a sheet to spare"]
}

test "a tab that missed another's removal doesn't bring that row back with its own" {
  tab = open_save(save_of_three)
  var newer = json.decode<Progress>(save_of_three)
  newer.remove(WashName(:eco, 2))
  save_unheard(tab, json.encode(newer))
  expect open_rows(tab) == [delicates_row, eco_row, cottons_row]
  tab.click("Remove Cottons, no. 1")
  expect rows(tab) == [delicates_row]
}

test "a removal in another tab leaves this one's hint on the bench, and a change of wash doesn't" {
  (first, second) = (open_save(save_of_three), open_game())
  second.click("Hint")
  expect second.count(css(".hint")) == 1
  first.click("New wash")
  first.click("Remove Eco wash, no. 2")
  expect second.count(css(".hint")) == 1
  first.click("Carry on with Cottons, no. 1")
  choose_wash(first, "Boil wash", 999)
  expect second.count(css(".hint")) == 0
}

test "a tab that has made no move keeps its picked spot until another changes the game" {
  first = open_save(save_of_three)
  choose_wash(first, "Cottons", 1)
  second = open_game()
  pick_spot(second, "pink")
  picked = second.texts(css(".lookup"))
  is_removal = each(false, true)
  if is_removal { first.click("New wash") }
  first.click(if is_removal { "Remove Eco wash, no. 2" } else { "Scarf: Clean" })
  expect (second.texts(css(".lookup")) == picked) == is_removal
}

// Cottons nos. 1 to 30 have each had the stain dabbed, and no. 31 is in play.
fn thirty_left() -> Progress {
  var progress = Progress()
  for number in 2..=31 {
    expect progress.toggle_dab(0, :stain)
    progress.start(WashName(:cottons, number))
  }

  progress
}

fn is_in_dialog(tab: BrowserTab, box: BoundingBox) -> Bool {
  frame = tab.bounding_box(css("dialog"))
  box.y >= frame.y and box.y + box.height <= frame.y + frame.height
}

test "a long list scrolls to its last row, with Start and any warning about practice in view" {
  set_time_limit(120s)
  var progress = thirty_left()
  is_practice = each(false, true)
  if is_practice {
    for garment in Garment.all[..2] { progress.toggle_mark(garment, :suspected) }
    progress.accuse()
    progress.start(WashName(:cottons, 31))
    expect progress.toggle_dab(0, :stain)
  }

  tab = open_save(json.encode(progress))
  for (width, height) in [(1280, 800), (390, 844), (320, 568), (800, 360)] {
    tab.resize(width, height)
    expect open_rows(tab) == List.filled_by(30, i => "Cottons, no. {30 - i}: no runs")
    frame = tab.bounding_box(css("dialog"))
    expect frame.y >= 0.0 and frame.y + frame.height <= F64(height)
    expect is_in_dialog(tab, tab.bounding_box("Start"))
    expect not is_practice or is_in_dialog(tab, tab.bounding_box(css("footer .alert")))
    expect not tab.overflows_horizontally(css(".midway ul"))

    tab.focus("Remove Cottons, no. 1")
    last = tab.bounding_box("Remove Cottons, no. 1")
    expect is_in_dialog(tab, last) and is_in_dialog(tab, tab.bounding_box("Start"))
    expect last.y + last.height <= tab.bounding_box(css("dialog footer")).y
    tab.click("Cancel")
  }
}
