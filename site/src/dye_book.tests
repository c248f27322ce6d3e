import test_tabs { css }
import ./pixels { Place, click_bench, in_lane, on_square }
import ./player { dab, open_game, run_in, turn_in }

with test_tabs

test "the book gives each dye's distance in the chosen blend" {
  tab = open_game()
  tab.click("pure vinegar")
  expect tab.texts(css(".dot")).join(" ") == "3 6 8 8 7 8 6 7 10 10 10 10 1 2 4 1"
  tab.click("2 water + 2 spirit")
  expect tab.texts(css(".dot")).join(" ") == "3 3 2 3 9 9 9 10 7 6 5 7 4 2 2 2"
}

test "clicking a spot names the dyes that it could be, and a turn narrows them down" {
  tab = open_game()
  dab(tab, ["Ankle sock"])
  run_in(tab, "pure vinegar")
  click_bench(tab, in_lane(tab, 0, 8))
  expect tab.texts(css(".lookup")) == ["The pink at 8 cm could be Rhubarbin or Flamingine."]
  expect tab.count(css(".candidate")) == 2

  turn_in(tab, "pure spirit")
  expect tab.count(css(".candidate")) == 0
  click_bench(tab, on_square(tab, 0, 8, 2))
  expect tab.texts(css(".lookup")) == ["The pink at 8 cm, then 2 cm can only be Rhubarbin."]
  click_bench(tab, on_square(tab, 0, 3, 8))
  expect tab.texts(css(".lookup")) == ["Pick a spot to see which dyes it could be."]
}

test "each of two spots that overlap can be picked, from its own side" {
  tab = open_game()
  dab(tab, ["Mitten"])
  run_in(tab, "pure water")

  // The blue leans to the left of the lane's middle, and the green to the right.
  middle = in_lane(tab, 0, 6)
  click_bench(tab, Place { ..middle, x: middle.x - 23.0 })
  expect tab.texts(css(".lookup")) == ["The blue at 6 cm can only be Duskol."]
  click_bench(tab, Place { ..middle, x: middle.x + 22.0 })
  expect tab.texts(css(".lookup")) == ["The green at 6 cm can only be Gherkinol."]
}

test "Enter goes through the spots, and takes one that two lanes share just once" {
  tab = open_game()
  dab(tab, ["Rugby sock", "Shorts"])
  run_in(tab, "pure water")
  for expected in ["The pink at 2 cm could be", "The yellow at 10 cm can only be", "Pick a spot"] {
    tab.press_in(css("#paper"), "enter")
    expect tab.texts(css(".lookup"))[0].starts_with(expected)
  }
}

test "a dye's dot is as far along its track as it would climb" {
  tab = open_game()
  tab.set_reduced_motion(true)
  tab.click("pure vinegar")
  (track, dot) = (tab.bounding_boxes(css(".track"))[1], tab.bounding_boxes(css(".dot"))[1])
  expect (100.0 * (dot.x + dot.width / 2.0 - track.x) / track.width).round() == 60.0
}
