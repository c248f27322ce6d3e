// Where the page's messages appear.
import test_tabs { BrowserTab, css }
import ./player { choose_wash, dab, open_game, run_every_garment, run_in, turn_in }
import ./saves { reload_with }

with test_tabs

type Message = nothing_confused | no_useful_run | unreadable

fn bring_up(tab: BrowserTab, message: Message) {
  match message {
    :nothing_confused => {
      run_every_garment(tab)
      tab.click("Hint")
      expect tab.has_text(css(".toast"), "No spots are confused any more.")
    }
    :no_useful_run => {
      choose_wash(tab, "Eco wash", 97)
      dab(tab, ["Stain", "Shorts", "Scarf", "Bed sock", "Bobble hat"])
      run_in(tab, "pure vinegar")
      turn_in(tab, "1 vinegar + 3 spirit")
      tab.click("Hint")
      expect tab.has_text(css(".toast"), "No run that's left")
    }
    :unreadable => {
      reload_with(tab, "not a save")
      expect tab.has_text(css(".toast"), "Your saved game couldn't be read")
    }
  }
}

fn are_messages_in_view(tab: BrowserTab, width: Int, height: Int) -> Bool {
  box = tab.bounding_box(css(".toasts"))
  box.height > 0.0
    and box.x >= 0.0
    and box.y >= 0.0
    and box.x + box.width <= F64(width)
    and box.y + box.height <= F64(height)
}

fn is_a_button_covered(tab: BrowserTab) -> Bool {
  messages = tab.bounding_box(css(".toasts"))
  buttons = tab.bounding_boxes(css("[aria-label=Controls] button"))
  expect buttons.size == 3
  buttons.any(button => button.overlaps(messages))
}

test "a message is in view, and on a laptop covers none of the run button, Hint or Accuse" {
  set_time_limit(120s)
  (width, height) = each((1280, 800), (390, 844))
  tab = open_game()
  tab.resize(width, height)
  bring_up(tab, each(Message.all))
  expect are_messages_in_view(tab, width, height)
  expect width == 390 or not is_a_button_covered(tab)
}

// All of the page's own messages share one list, so this fills it.
test "wherever the controls are beside the bench, no pile of messages covers them at any scroll" {
  set_time_limit(120s)
  tab = open_game()
  dab(tab, ["Stain", "Ankle sock", "T-shirt", "Mitten", "Rugby sock"])
  for _ in 0..3 { dab(tab, ["Scarf"]) }
  expect tab.count(css(".toast")) == 3

  for (width, height) in [(865, 600), (1024, 768), (1280, 800), (1440, 900), (2560, 1440)] {
    tab.resize(width, height)
    messages = tab.bounding_box(css(".toasts"))
    controls = tab.bounding_box(css("[aria-label=Controls]"))
    expect are_messages_in_view(tab, width, height)

    // Scrolling moves the controls up and down, so only a message that's to their side is safe.
    expect (width, messages.x + messages.width <= controls.x) == (width, true)
  }
}

test "on a laptop, the notice of full storage, a message and a dialog don't get in each other's way" {
  tab = open_game()
  tab.resize(1280, 800)
  tab.set_storage_full(true)
  dab(tab, ["Stain", "Ankle sock", "T-shirt", "Mitten", "Rugby sock", "Scarf"])
  expect tab.has_text(css("#notices"), "couldn't be saved") and tab.count(css(".toast")) == 1

  (notice, message) = (tab.bounding_box(css("#notices p")), tab.bounding_box(css(".toast")))
  controls = tab.bounding_box(css("[aria-label=Controls]"))
  expect notice.x + notice.width <= controls.x and not notice.overlaps(message)
  tab.click("How to play")
  expect not tab.bounding_box(css("dialog")).overlaps(tab.bounding_box(css(".toast")))
}
