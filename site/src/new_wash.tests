import test_tabs { css, wait }
import ./dealer { deal }
import ./player { accuse, dab, open_game, paper, run_in, start_wash }
import ./verdict { dye_names, garment_names }

with test_tabs

test "the next wash has fresh paper and no marks, and the last one's stars are kept" {
  tab = open_game()
  dab(tab, ["Stain"])
  run_in(tab, "pure water")
  accuse(tab, ["Mitten", "Rugby sock"])
  tab.click("Next wash")
  expect tab.is_visible("Cottons, no. 2") and paper(tab) == "A blank sheet."
  expect tab.is_focused(css("#line"))
  expect tab.attribute("Mitten: Ran", "aria-pressed") == "false"
  tab.click("New wash")
  expect tab.texts(css(".record"))
    == ["Not played yet", "Solved 1 of 1, with 3 stars", "Not played yet"]
  expect tab.value("Number") == "3"
}

test "a wash is chosen by its cycle and its number, which has to be in range" {
  tab = open_game()
  tab.click("New wash")
  tab.click("Boil wash")
  for wrong in ["", "0", "1000", "two"] {
    tab.type("Number", wrong)
    expect tab.is_disabled("Start")
  }

  tab.type("Number", "999")
  tab.click("Start")
  expect tab.is_visible("Boil wash, no. 999") and tab.is_visible("2 or 3 garments ran. Which?")
}

test "leaving a wash midway is warned of, and can be called off" {
  tab = open_game()
  dab(tab, ["Rugby sock"])
  run_in(tab, "pure water")
  tab.click("New wash")
  expect tab.is_visible("You'll lose the sheets of the wash that you're on.")
  tab.click("Cancel")
  expect paper(tab) == "Rugby sock: pink at 2 cm."
}

test "a new wash stops the run that's being shown" {
  tab = open_game()
  dab(tab, ["Stain"])
  tab.click("Run the sheet")
  wait(1s)
  tab.click("New wash")
  tab.click("Start")
  dab(tab, ["Stain"])
  expect not tab.is_disabled("Run the sheet")
}

test "a tab that shows the proof follows another tab to a new wash" {
  (first, second) = (open_game(), open_game())
  accuse(first, ["Mitten", "Scarf"])
  second.click("Next wash")
  expect paper(first) == "A blank sheet."
}

// The dealer's own tests run as native code, and the page as JavaScript.
test "the browser deals the same washes as the dealer's tests do" {
  (cycle, number) = each((Cycle.delicates, 500), (Cycle.boil, 1), (Cycle.boil, 999))
  wash = deal(cycle, number)
  tab = open_game()
  start_wash(tab, cycle.label, number)
  accuse(tab, wash.guilty.members().map(garment => garment.label))
  expect tab.is_visible("Caught pink-handed!")
  expect tab.texts(css(".culprits")) == ["It was {garment_names(wash.guilty)}."]
  expect tab.texts(css(".dyes"))[1..] == wash.load.dyes.map(dyes => dye_names(dyes, "and"))
}
