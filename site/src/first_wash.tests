// Plays "A first wash" from README.md, which has to be changed along with this.
import test_tabs { css }
import ./player { accuse, blends_described, dab, open_game, paper, pick_spot, run_in, turn_in }

with test_tabs

test "the first wash plays just as README.md shows it" {
  set_time_limit(120s)
  tab = open_game()
  expect tab.is_visible("Cottons, no. 1") and tab.is_visible("2 garments ran. Which?")
  dab(tab, ["Stain", "Ankle sock", "T-shirt", "Mitten", "Rugby sock"])

  run_in(tab, "pure water")
  expect paper(tab)
    .starts_with("Stain: pink at 2 cm; blue at 6 cm; yellow at 10 cm; green at 6 cm.")
  expect tab.has_text(css(".advice"), "The rings trace the stain.")
    and tab.count(css(".stray")) == 0

  pick_spot(tab, "pink at 2 cm")
  expect tab.count(css(".candidate")) == 4
  expect blends_described(tab, "Parts all the dyes") == ["3 vinegar + 1 spirit"]

  turn_in(tab, "3 vinegar + 1 spirit")
  pinks = "pink at 2 cm, then 5 cm; pink at 2 cm, then 7 cm"
  others = "blue at 6 cm, then 9 cm; yellow at 10 cm, then 9 cm; green at 6 cm, then 1 cm"
  expect paper(tab).starts_with("Stain: {pinks}; {others}.")
  expect paper(tab).ends_with("Mitten: {others}. Rugby sock: {pinks}.")
  expect tab.texts(css("tbody tr:has(.stray) strong")) == ["Ankle sock"]
  expect tab.texts(css(".stray")) == ["✕ pink 2→6"]

  accuse(tab, ["Mitten", "Rugby sock"])
  expect tab.is_visible("Caught pink-handed!") and tab.count(css(".earned")) == 3
}
