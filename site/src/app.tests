import test_tabs { BrowserTab, css, open_tab, wait }
import ./pixels { has_ring_in_lane, hue_of, painted_in_lane, painted_on_square }
import ./player { accuse, dab, open_game, paper, run_in, turn_in }

with test_tabs

test "the line has the stain and eight garments" {
  tab = open_tab("/")
  expect tab.texts(css(".line .name")) == [
    "Stain", "Ankle sock", "T-shirt", "Mitten", "Rugby sock", "Shorts", "Scarf", "Bed sock",
    "Bobble hat",
  ]
}

test "a garment is marked clean or as having run, and not both" {
  tab = open_tab("/")
  tab.click("Scarf: Ran")
  expect tab.attribute("Scarf: Ran", "aria-pressed") == "true"
  tab.click("Scarf: Clean")
  expect tab.attribute("Scarf: Ran", "aria-pressed") == "false"
  expect tab.attribute("Scarf: Clean", "aria-pressed") == "true"
}

test "picking a sample dabs it, and picking it again takes it off" {
  tab = open_tab("/")
  expect tab.attribute(css("#paper"), "aria-label") == "A blank sheet."
  for name in ["Stain", "Scarf", "Mitten", "Scarf"] { tab.click("Dab {name}") }
  expect tab.attribute(css("#paper"), "aria-label") == "Dabs of Stain, Mitten."
  expect tab.texts(css("[role=tab]")) == ["Sheet 1 2 dabs", "Sheet 2 blank", "Sheet 3 blank"]
}

test "a sixth dab is refused, with the reason" {
  tab = open_tab("/")
  for name in ["Stain", "Scarf", "Mitten", "Shorts", "T-shirt", "Bed sock"] {
    tab.click("Dab {name}")
  }

  expect tab.attribute("Dab Bed sock", "aria-pressed") == "false"
  expect tab.has_text(css(".toast"), "A sheet has just 5 lanes.")
}

test "a run paints each dye at its distance, and says the same in words" {
  set_time_limit(120s)
  tab = open_game()
  dab(tab, ["Stain", "Ankle sock"])
  run_in(tab, "pure vinegar")
  expect paper(tab)
    == "Stain: pink at 6 cm; pink at 8 cm; blue at 8 cm; yellow at 10 cm; green at 1 cm."
      + " Ankle sock: pink at 8 cm; green at 1 cm."
  expect painted_in_lane(tab, 0) == ["green 1", "pink 6", "mixed 8", "yellow 10"]
  expect painted_in_lane(tab, 1) == ["green 1", "pink 8"]
  expect painted_in_lane(tab, 2) == []
}

test "a dye goes the same distance on another sheet, in another lane and from another garment" {
  set_time_limit(120s)
  tab = open_game()
  dab(tab, ["Shorts"])
  run_in(tab, "2 water + 2 spirit")
  expect painted_in_lane(tab, 0) == ["pink 3", "yellow 7"]
  dab(tab, ["Mitten", "T-shirt"])
  run_in(tab, "2 water + 2 spirit")
  expect painted_in_lane(tab, 0) == ["green 4", "yellow 7", "blue 9"]
  expect painted_in_lane(tab, 1) == ["pink 3", "green 4"]
}

test "a blank sheet can't be run, and nor can the next while one is running" {
  tab = open_game()
  expect tab.is_disabled("Run the sheet")
  dab(tab, ["Stain"])
  tab.click("Run the sheet")
  wait(1s)
  expect paper(tab) == "The solvent is creeping up the paper."
  dab(tab, ["Scarf"])
  expect paper(tab) == "Dabs of Scarf." and tab.is_disabled("Run the sheet")
  wait(4s)
  expect not tab.is_disabled("Run the sheet")
}

test "there's no fourth sheet" {
  tab = open_game()
  for _ in 0..3 {
    dab(tab, ["Stain"])
    run_in(tab, "pure water")
  }

  dab(tab, ["Scarf"])
  expect tab.has_text(css(".toast"), "There's no dry paper left.")
  expect tab.texts(css("[role=tab]")) == ["Sheet 1 run", "Sheet 2 run", "Sheet 3 run"]
}

test "turning the paper parts the dyes that traveled together" {
  set_time_limit(120s)
  tab = open_game()
  dab(tab, ["Ankle sock", "Rugby sock"])
  run_in(tab, "pure water")
  expect painted_in_lane(tab, 1) == ["pink 2"]
  turn_in(tab, "pure vinegar")
  expect painted_on_square(tab, 0) == ["pink 2,8", "green 6,1"]
  expect painted_on_square(tab, 1) == ["pink 2,6", "pink 2,8"]
  expect paper(tab).ends_with("Rugby sock: pink at 2 cm, then 6 cm; pink at 2 cm, then 8 cm.")
}

test "a sheet is turned once, and not in the blend that it has had" {
  tab = open_game()
  dab(tab, ["Stain"])
  run_in(tab, "pure water")
  expect tab.is_disabled("Choose another blend to turn it")
  turn_in(tab, "pure spirit")
  tab.click("pure vinegar")
  expect tab.is_disabled("This sheet is finished")
  expect tab.texts(css("[role=tab]"))[0] == "Sheet 1 turned"
}

test "the stain's spots are traced onto another sheet, but only in a blend that it has had" {
  set_time_limit(120s)
  tab = open_game()
  dab(tab, ["Stain"])
  run_in(tab, "pure vinegar")
  dab(tab, ["Mitten"])
  run_in(tab, "pure vinegar")
  expect has_ring_in_lane(tab, 0, :pink, 6) and not has_ring_in_lane(tab, 0, :pink, 4)

  // The stain has a pink spot at 4 cm in this blend, though nobody has seen it.
  dab(tab, ["Mitten"])
  run_in(tab, "pure spirit")
  expect not has_ring_in_lane(tab, 0, :pink, 4) and not has_ring_in_lane(tab, 0, :pink, 6)
}

// The stain can turn up on a sheet that's still wet, on one that has dried, or on the proof, which
// in the first wash is run in pure water too.
test "the rings, the notebook and the advice learn of the stain at the same moment" {
  set_time_limit(120s)
  (is_stain_run, pause, is_accused) =
    each((false, 0s, true), (true, 1s, false), (true, 5s, false), (true, 5s, true))

  tab = open_game()
  dab(tab, ["Bed sock"])
  run_in(tab, "pure water")
  if is_stain_run {
    dab(tab, ["Stain"])
    tab.click("Run the sheet")
    wait(pause)
  }

  if is_accused { accuse(tab, ["Mitten", "Scarf"]) }
  tab.click("Sheet 1 run")
  is_known = pause == 5s
  expect has_ring_in_lane(tab, 0, :pink, 2) == is_known
  expect tab.texts(css(".stray"))
    == if is_known { ["✕ blue 8", "✕ yellow 7"] } else { List<Text>() }
  expect is_accused or tab.has_text(css(".advice"), "The rings trace the stain.") == is_known
}

test "the help opens, and closes again" {
  tab = open_game()
  tab.click("How to play")
  expect tab.count(css("dialog li")) == 5
  expect tab.has_text(css("dialog"), "Any press of Hint costs that star")
  expect tab.has_text(css("dialog"), "In an Eco wash, solvent is short.")
  expect tab.has_text(css("dialog"), "◆ marks each blend")
  tab.click("To the bench")
  expect tab.count(css("dialog li")) == 0
}

test "on a phone the help opens at its beginning, with its button in view" {
  tab = open_game()
  tab.resize(360, 640)
  tab.click("How to play")
  button = tab.bounding_box("To the bench")
  expect tab.bounding_box(css("dialog h2")).y > 0.0 and button.y + button.height < 640.0
}

test "on a phone the page fits, and a run brings the paper into view" {
  tab = open_game()
  tab.resize(360, 640)
  dab(tab, ["Stain", "Mitten"])
  run_in(tab, "pure water")
  turn_in(tab, "pure spirit")
  expect not tab.overflows_horizontally(css("html"))
  box = tab.bounding_box(css("#paper"))
  expect box.height > box.width and box.y > -1.0 and box.y + box.height < 641.0
}

// The line changes from five columns to nine after 864 pixels.
test "at any width the page fits, and nothing on the line covers anything else" {
  set_time_limit(120s)
  tab = open_game()
  for width in [320, 340, 360, 390, 600, 864, 865, 900, 1280] {
    tab.resize(width, 800)
    boxes = tab.bounding_boxes(css(".line .name, .marks"))
    for i, box in boxes { expect not boxes[..i].any(other => other.overlaps(box)) }
    expect not tab.overflows_horizontally(css("html, .marks, .marks button"))
  }
}

test "at any width, New wash is on the same line as How to play" {
  set_time_limit(120s)
  tab = open_game()
  for width in [320, 360, 390, 600, 760, 800, 864, 1280] {
    tab.resize(width, 800)
    expect (width, tab.bounding_box("New wash").y) == (width, tab.bounding_box("How to play").y)
  }
}

test "someone who asks for less motion sees a run's result at once" {
  tab = open_game()
  tab.set_reduced_motion(true)
  dab(tab, ["Rugby sock"])
  tab.click("Run the sheet")
  expect paper(tab) == "Rugby sock: pink at 3 cm; pink at 4 cm."
}

test "each garment is painted in the hues of its dyes, in this wash and the next" {
  tab = open_game()
  tab.set_reduced_motion(true)
  expect tab.attribute("Dab T-shirt", "aria-description") == "pink, green"
  expect cloth_at(tab, 33.0, 68.0) == "pink" and cloth_at(tab, 50.0, 49.0) == "green"

  tab.click("New wash")
  tab.click("Start")
  expect tab.attribute("Dab T-shirt", "aria-description") == "green, pink, yellow"
  expect cloth_at(tab, 33.0, 68.0) == "green" and cloth_at(tab, 50.0, 49.0) == "pink"
}

// The hue at a place on the T-shirt, in its pattern's units.
fn cloth_at(tab: BrowserTab, x: F64, y: F64) -> Text {
  shirt = css(".line li:nth-child(3) canvas")
  zoom = tab.bounding_box(shirt).width / 100.0
  hue_of(tab.color_at(shirt, x * zoom, y * zoom))
}

test "random clicks and reloads break nothing" {
  set_time_limit(120s)
  open_game().run_random_steps(80)
}
