import test_tabs { css, open_tab }

with test_tabs

test "the line has the stain and eight garments" {
  tab = open_tab("/")
  expect tab.texts(css(".line .name")) == [
    "Stain", "Ankle sock", "T-shirt", "Mitten", "Rugby sock", "Shorts", "Scarf", "Bed sock",
    "Bobble hat",
  ]
}

test "a garment is marked clean or as having run, and not both" {
  tab = open_tab("/")
  tab.click("Scarf: Ran")
  expect tab.attribute("Scarf: Ran", "aria-pressed") == "true"
  tab.click("Scarf: Clean")
  expect tab.attribute("Scarf: Ran", "aria-pressed") == "false"
  expect tab.attribute("Scarf: Clean", "aria-pressed") == "true"
}
