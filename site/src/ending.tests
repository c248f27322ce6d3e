import test_tabs { css }
import ./player { accuse, choose_wash, dab, open_game, paper }

with test_tabs

test "accusing needs just as many suspects as ran, and can be called off" {
  tab = open_game()
  tab.click("Mitten: Ran")
  expect tab.is_disabled("Accuse")
  tab.click("Scarf: Ran")
  tab.click("Accuse")
  expect tab.is_visible("Accuse the mitten and the scarf?")
  tab.press("escape")
  tab.click("Shorts: Ran")
  expect tab.is_disabled("Accuse")
  expect tab.texts(css(".tally")) == ["To accuse, mark 2 garments “Ran” (3 so far)."]
}

test "the right accusation wins, and the proof shows that the spots add up" {
  tab = open_game()
  accuse(tab, ["Mitten", "Rugby sock"])
  expect tab.is_focused(css("h2", text: "Caught pink-handed!"))
  expect tab.count(css(".objections li")) == 0
  expect tab.texts(css(".earned")) == ["Named what ran", "Had a sheet to spare", "Took no hints"]
  pinks = "pink at 2 cm, then 5 cm; pink at 2 cm, then 7 cm"
  others = "blue at 6 cm, then 9 cm; yellow at 10 cm, then 9 cm; green at 6 cm, then 1 cm"
  expect paper(tab) == "Stain: {pinks}; {others}. Mitten: {others}. Rugby sock: {pinks}."
}

test "a wrong accusation loses, says why, and can't be taken back" {
  tab = open_game()
  accuse(tab, ["Mitten", "Scarf"])
  expect tab.is_visible("That won't wash.")
  expect tab.texts(css(".culprits")) == ["It was the mitten and the rugby sock."]
  expect tab.texts(css(".objections li")) == [
    "The scarf has Rhubarbin, but the stain doesn't.",
    "Nothing you named has the stain's Flamingine.",
  ]
  expect tab.texts(css(".caught .name")) == ["Mitten", "Rugby sock"]
  expect tab.is_disabled("Rugby sock: Ran") and tab.is_disabled("Dab Stain")
}

test "naming two of the three that ran loses, and the next wash is the cycle's first" {
  tab = open_game()
  choose_wash(tab, "Boil wash", 359)
  accuse(tab, ["Scarf", "Bed sock"])
  expect tab.is_visible("That won't wash.")
  expect tab.texts(css(".culprits")) == ["It was the shorts, the scarf and the bed sock."]
  expect tab.texts(css(".objections li")) == ["Nothing you named has the stain's Rhubarbin."]
  expect paper(tab).split_text(". ").map(lane => Text(lane.cut(':').0))
    == ["Stain", "Shorts", "Scarf", "Bed sock"]
  tab.click("Next wash")
  expect tab.is_visible("Boil wash, no. 1")
}

test "an accusation in the middle of a run leaves that sheet finished" {
  tab = open_game()
  dab(tab, ["Rugby sock"])
  tab.click("Run the sheet")
  accuse(tab, ["Mitten", "Rugby sock"])
  tab.click("Sheet 1 run")
  expect paper(tab) == "Rugby sock: pink at 3 cm; pink at 4 cm."
}

// These differ in their cycle, and none is a first wash, so a slip in either part of the name
// shows.
test "a first accusation is scored against the wash that was played" {
  set_time_limit(120s)
  tab = open_game()
  washes: List<(Str, List<Str>)> = [
    ("Boil wash", ["Ankle sock", "Scarf", "Bed sock"]),
    ("Delicates", ["Ankle sock"]),
    ("Cottons", ["T-shirt", "Mitten"]),
  ]

  for (cycle, culprits) in washes {
    choose_wash(tab, cycle, 2)
    accuse(tab, culprits)
    expect tab.is_visible("Caught pink-handed!") and not tab.screen().contains("practice")
  }

  tab.click("New wash")
  expect tab.texts(css(".record"))
    == List<Text>.filled(3, "Solved 1 of 1, with 3 stars") + ["Not played yet"]
}
