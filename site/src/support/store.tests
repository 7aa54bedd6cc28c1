// The browser's store, as the page tests fill it and read it.
import json
import test_tabs { BrowserTab, TabStorageArea, open_blank_tab }
import ../rules/game { Game }

// These aren't taken from the page's code, since changing one there would lose people's games.
pub const game_key = "shy-snake"
pub const draft_key = "shy-snake-draft"

// Opens the page with just these texts in the store. Tabs of one browser share a store.
pub fn open_with(stored: [(Str, Str)], browser: Str = "tab") -> BrowserTab {
  tab = open_blank_tab(browser: browser)
  for key in tab.stored_keys(:local) { tab.store(:local, key, none) }
  for (key, text) in stored { tab.store(:local, key, text) }
  tab.visit("/")
  tab.set_frame_rate(2)
  tab
}

pub fn open_save(text: Str) -> BrowserTab { open_with([(game_key, text)]) }

pub fn open_game(played: Game, browser: Str = "tab") -> BrowserTab {
  open_with([(game_key, json.encode(played))], browser: browser)
}

// Saves a game as another tab would. One that's frozen in the background doesn't hear of it.
pub fn save_elsewhere(tab: BrowserTab, played: Game, is_heard: Bool = true) {
  tab.store(:local, game_key, json.encode(played), is_heard: is_heard)
}

pub fn saved_game(tab: BrowserTab) -> Game {
  json.decode<Game>(tab.stored(:local, game_key) else "")
}

// Every text that the page keeps, for good or for this tab. Stet notes its own build there too.
pub fn store_of(tab: BrowserTab) -> List<(Text, Text)> {
  var texts = List<(Text, Text)>()
  for area in [TabStorageArea.local, TabStorageArea.session] {
    for key in tab.stored_keys(area).filter(it => not it.starts_with("stet:")) {
      texts.push((copy key, tab.stored(area, key) else panic("it's listed")))
    }
  }

  texts
}
