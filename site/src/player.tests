// What the page tests do as a player. Nearly all play the first wash, which has these dyes.
//
//     Stain       prawnol, flamingine, duskol, custardine, gherkinol
//     Ankle sock  gherkinol, rhubarbin
//     T-shirt     prawnol, gherkinol
//     Mitten      custardine, gherkinol, duskol (it ran)
//     Rugby sock  flamingine, prawnol (it ran)
//     Shorts      custardine, prawnol
//     Scarf       custardine, rhubarbin, prawnol
//     Bed sock    waspol, gherkinol, denimite
//     Bobble hat  gherkinol, flamingine, mackerelin
import test_tabs { BrowserTab, css, open_tab, wait }
import ./blends { Blend }

// Few frames are drawn, so that a run is quick to wait for.
pub fn open_game() -> BrowserTab {
  tab = open_tab("/")
  tab.resize(1280, 900)
  tab.set_frame_rate(2)
  tab
}

pub fn dab(tab: BrowserTab, names: [Str]) {
  for name in names { tab.click("Dab {name}") }
}

pub fn run_in(tab: BrowserTab, recipe: Str) {
  tab.click(recipe)
  tab.click("Run the sheet")
  wait(5s)
}

pub fn turn_in(tab: BrowserTab, recipe: Str) {
  tab.click(recipe)
  tab.click("Turn it and run again")
  wait(7s)
}

// Leaves nothing confused in the first wash, and the third sheet blank.
pub fn run_every_garment(tab: BrowserTab) {
  dab(tab, ["Stain", "Ankle sock", "T-shirt", "Mitten", "Rugby sock"])
  run_in(tab, "pure water")
  turn_in(tab, "3 vinegar + 1 spirit")
  dab(tab, ["Stain", "Shorts", "Scarf", "Bed sock", "Bobble hat"])
  run_in(tab, "pure water")
  turn_in(tab, "3 vinegar + 1 spirit")
}

pub fn advice(tab: BrowserTab) -> Text { tab.texts(css(".advice"))[0] }

// Presses Hint and makes its run. Returns the advice for that run, or none if there was no run.
pub fn follow_hint(tab: BrowserTab) -> Text? {
  tab.click("Hint")
  if tab.count(css(".hint")) == 0 { return none }
  said = advice(tab)
  tab.click(if said.starts_with("Turn") { "Turn it and run again" } else { "Run the sheet" })
  wait(7s)
  said
}

pub fn follow_hints(tab: BrowserTab) -> List<Text> {
  var said = List<Text>()
  while follow_hint(tab) is some(words) { said.push(words) }
  said
}

pub fn accuse(tab: BrowserTab, names: [Str]) {
  for name in names { tab.click("{name}: Ran") }
  tab.click("Accuse")
  tab.click("Yes, accuse")
  wait(7s)
}

pub fn choose_wash(tab: BrowserTab, cycle: Str, number: Int) {
  tab.click("New wash")
  tab.click(cycle)
  tab.type("Number", "{number}")
  tab.click("Start")
}

// Goes through the sheet's spots with Enter, until it comes to this one.
pub fn pick_spot(tab: BrowserTab, name: Str) {
  for _ in 0..20 {
    tab.press_in(css("#paper"), "enter")
    if tab.texts(css(".lookup"))[0].starts_with("The {name} ") { return }
  }

  panic("there's no {name}")
}

// The recipes of the blends that a screen reader is told this about, in the order of their table.
pub fn blends_described(tab: BrowserTab, words: Str) -> List<Text> {
  recipes = Blend.all.map(blend => blend.recipe())
  recipes.filter(recipe => (tab.attribute(recipe, "aria-description") else "").contains(words))
}

// What the words say is left in the bottles, as in "7-5-3". The drawn bottles have to agree.
pub fn bottles(tab: BrowserTab) -> Text {
  drawn = ["water", "vinegar", "spirit"].map(
    name => tab.count(css(".bottle-{name} .measure:not(.lacking)"))
  )
  (water, vinegar, spirit) = (drawn[0], drawn[1], drawn[2])
  expect tab.is_visible("{water} water, {vinegar} vinegar and {spirit} spirit left.")
  expect tab.texts(css(".bottle strong")) == drawn.map(count => "{count}")
  "{water}-{vinegar}-{spirit}"
}

pub fn open_eco(number: Int) -> BrowserTab {
  tab = open_game()
  choose_wash(tab, "Eco wash", number)
  tab
}

pub fn paper(tab: BrowserTab) -> Text { tab.attribute(css("#paper"), "aria-label") else "" }
