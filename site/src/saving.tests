// What the page leaves in the browser's store.
import test_tabs { BrowserTab, open_blank_tab, role }
import ./helpers { guess, saved_game }
import ./journal { older_journal }
import ./rules/game { Game }
import ./rules/saved_nights { before_keeping, before_shedding }

with test_tabs

const older_games: List<Text> = [
  before_keeping.utf8_lossy(), before_shedding.utf8_lossy(), older_journal.utf8_lossy(),
]

fn open_with(stored: [(Str, Str)]) -> BrowserTab {
  tab = open_blank_tab()
  for (key, text) in stored { tab.store(:local, key, text) }
  tab.visit("/")
  tab
}

fn make_a_move(tab: BrowserTab) {
  if tab.is_visible("Write it down") { guess(tab, "Nothing") } else { tab.click("Add brush") }
}

fn start_over(tab: BrowserTab) {
  tab.click("Journal")
  tab.click("Start over")
  tab.click("Erase it all")
}

// Stet notes its own build in the store too.
fn keys(tab: BrowserTab) -> List<Text> {
  tab.stored_keys(:local).filter(it => not it.starts_with("stet:"))
}

test "starting over leaves nothing of an older game" {
  set_time_limit(2m)
  tab = open_with([("shy-snake", older_games[each(0..3)])])
  make_a_move(tab)
  start_over(tab)
  expect keys(tab) == ["shy-snake"] and saved_game(tab) == Game()
}

test "a save that's cut short is set aside until starting over" {
  set_time_limit(2m)
  cut_short = older_games[0].first_bytes(900)
  tab = open_with([("shy-snake", cut_short)])
  expect tab.texts(role(:alert)) == ["Your saved game couldn't be read, so this is a new one."]
  guess(tab, "Warmth")
  tab.reload()
  make_a_move(tab)
  expect tab.stored(:local, "shy-snake.unread") == cut_short
  start_over(tab)
  expect keys(tab) == ["shy-snake"] and saved_game(tab) == Game()
}
