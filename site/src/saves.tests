// How the page tests read and write the browser's save.
import test_tabs { BrowserTab }
import ./player { open_game }

// This isn't taken from play.stet, since a change to the key there would lose every player's save.
pub const save_key = "which-sock-ran"

pub fn saved_text(tab: BrowserTab) -> Text {
  tab.stored(:local, save_key) else panic("nothing was saved")
}

// The tab hears of this as it would of another tab's move.
pub fn save_elsewhere(tab: BrowserTab, text: Str) { tab.store(:local, save_key, text) }

// The tab misses this, as one that's frozen would, and so goes on showing an old game.
pub fn save_unheard(tab: BrowserTab, text: Str) {
  tab.store(:local, save_key, text, is_heard: false)
}

pub fn reload_with(tab: BrowserTab, text: Str) {
  save_elsewhere(tab, text)
  tab.reload()
}

pub fn open_save(text: Str) -> BrowserTab {
  tab = open_game()
  reload_with(tab, text)
  tab
}
