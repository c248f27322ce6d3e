import test_tabs { BrowserTab, css, wait }
import ./player { accuse, dab, open_game, run_in, turn_in }

with test_tabs

fn noted(tab: BrowserTab, row: Int, column: Int) -> List<Text> {
  tab.texts(css("tbody tr[aria-rowindex=\"{row + 1}\"] td:nth-child({column + 1}) .spot"))
}

test "the notebook lists each spot, and marks those that the stain lacks" {
  tab = open_game()
  dab(tab, ["Stain", "Ankle sock"])
  run_in(tab, "pure water")
  expect noted(tab, 2, 1) == ["pink 2", "green 6"]
  turn_in(tab, "pure spirit")
  expect noted(tab, 1, 1) == ["pink 2→4", "blue 6→10", "yellow 10→3", "green 6→2"]
  expect noted(tab, 2, 1) == ["✕ pink 2→2", "green 6→2"]
  expect noted(tab, 3, 1) == []
  expect tab.texts(css("th")) == ["Sample", "Sheet 1: pure water → pure spirit"]
}

test "the notebook gives nothing away about a stain that hasn't been run in that blend" {
  tab = open_game()
  dab(tab, ["Ankle sock"])
  run_in(tab, "pure spirit")
  expect noted(tab, 1, 1) == [] and noted(tab, 2, 1) == ["pink 2", "green 2"]
  dab(tab, ["Stain"])
  tab.click("Run the sheet")
  wait(1s)
  expect noted(tab, 1, 1) == []
  wait(4s)
  expect noted(tab, 1, 1) == ["pink 4", "blue 10", "yellow 3", "green 2"]
  expect noted(tab, 2, 1) == ["✕ pink 2", "green 2"]
}

test "the dyes are named only when the game is over" {
  tab = open_game()
  dab(tab, ["Stain"])
  run_in(tab, "pure water")
  expect tab.count(css(".dyes")) == 0
  accuse(tab, ["Mitten", "Scarf"])
  expect tab.texts(css(".dyes"))[..2]
    == ["Prawnol, Flamingine, Duskol, Custardine and Gherkinol", "Gherkinol and Rhubarbin"]
}

test "each sheet has its own column, even if an earlier one is still blank" {
  tab = open_game()
  tab.click("Sheet 2 blank")
  dab(tab, ["Rugby sock"])
  run_in(tab, "pure vinegar")
  tab.click("Sheet 3 blank")
  dab(tab, ["Rugby sock"])
  run_in(tab, "pure spirit")
  expect tab.texts(css("th")) == ["Sample", "Sheet 2: pure vinegar", "Sheet 3: pure spirit"]
  expect noted(tab, 5, 1) == ["pink 6", "pink 8"] and noted(tab, 5, 2) == ["pink 4"]
}

test "turning a sheet keeps the marks that its first run earned" {
  tab = open_game()
  dab(tab, ["Stain"])
  run_in(tab, "pure vinegar")
  dab(tab, ["Bed sock", "Bobble hat"])
  run_in(tab, "pure vinegar")
  expect noted(tab, 8, 2) == ["✕ blue 6", "yellow 10", "green 1"]
  expect noted(tab, 9, 2) == ["pink 8", "✕ blue 7", "green 1"]

  // Waspol is a stray too, but only the stain's run in water would show that.
  turn_in(tab, "pure water")
  expect noted(tab, 8, 2) == ["✕ blue 6→8", "yellow 10→7", "green 1→6"]
  expect noted(tab, 9, 2) == ["pink 8→2", "✕ blue 7→10", "green 1→6"]
  expect noted(tab, 1, 2) == []
}
