import test_tabs { css, open_tab }

with test_tabs

test "the line has the stain and eight garments" {
  tab = open_tab("/")
  expect tab.texts(css(".line .name")) == [
    "Stain", "Ankle sock", "T-shirt", "Mitten", "Rugby sock", "Shorts", "Scarf", "Bed sock",
    "Bobble hat",
  ]
}

test "a garment is marked clean or as having run, and not both" {
  tab = open_tab("/")
  tab.click("Scarf: Ran")
  expect tab.attribute("Scarf: Ran", "aria-pressed") == "true"
  tab.click("Scarf: Clean")
  expect tab.attribute("Scarf: Ran", "aria-pressed") == "false"
  expect tab.attribute("Scarf: Clean", "aria-pressed") == "true"
}

test "picking a sample dabs it, and picking it again takes it off" {
  tab = open_tab("/")
  expect tab.attribute(css("#paper"), "aria-label") == "A blank sheet."
  for name in ["Stain", "Scarf", "Mitten", "Scarf"] { tab.click("Dab {name}") }
  expect tab.attribute(css("#paper"), "aria-label") == "Dabs of Stain, Mitten."
  expect tab.texts(css("[role=tab]")) == ["Sheet 1 2 dabs", "Sheet 2 blank", "Sheet 3 blank"]
}

test "a sixth dab is refused, with the reason" {
  tab = open_tab("/")
  for name in ["Stain", "Scarf", "Mitten", "Shorts", "T-shirt", "Bed sock"] {
    tab.click("Dab {name}")
  }

  expect tab.attribute("Dab Bed sock", "aria-pressed") == "false"
  expect tab.has_text(css(".toast"), "A sheet has just 5 lanes.")
}
