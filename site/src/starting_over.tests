// What starting over erases, and what it leaves.
import json
import test_tabs { BrowserTab, open_tab, role }
import ./rules/game { Game }
import ./support/games { after_glimpse }
import ./support/page { caption, guess, make_a_move, replay_night, start_over }
import ./support/pinned { older_games, with_a_skin }
import ./support/store {
  draft_key, game_key, open_game, open_save, open_with, saved_game, store_of,
}

with test_tabs

fn keys(tab: BrowserTab) -> List<Text> { store_of(tab).map(((key, _)) => key) }

test "starting over asks first, and closes a replay" {
  set_time_limit(2m)
  tab = open_game(after_glimpse())
  replay_night(tab, 3)
  tab.click("Start over")
  tab.press("escape")
  expect saved_game(tab) == after_glimpse()
  tab.click("Start over")
  tab.click("Erase it all")
  expect tab.is_visible("Morning 1") and caption(tab)[0] == "It came out in the night"
}

test "a new game's first morning has a clean page" {
  set_time_limit(2m)
  tab = open_tab("/")
  tab.click("Food")
  tab.type("Because…", "three coils")
  tab.click("Write it down")
  start_over(tab)
  expect tab.is_disabled("Write it down") and tab.value("Because…") == ""
}

test "starting over leaves nothing of an older game" {
  set_time_limit(2m)
  tab = open_save(older_games[each(0..3)])
  make_a_move(tab)
  start_over(tab)
  expect keys(tab) == [game_key] and saved_game(tab) == Game()
}

test "a save that's cut short is set aside until starting over" {
  set_time_limit(2m)
  cut_short = older_games[0].first_bytes(900)
  tab = open_save(cut_short)
  expect tab.texts(role(:alert)) == ["Your saved game couldn't be read, so this is a new one."]
  guess(tab, "Warmth")
  tab.reload()
  make_a_move(tab)
  expect tab.stored(:local, "{game_key}.unread") == cut_short
  start_over(tab)
  expect keys(tab) == [game_key] and saved_game(tab) == Game()
}

test "whatever earlier games left in the store, starting over leaves only a new game" {
  set_time_limit(5m)
  tab = open_with([
    (game_key, older_games[each(0..3)]),
    ("{game_key}.replaced", older_games[0]),
    ("{game_key}.unread", older_games[1].first_bytes(900)),
    ("{game_key}.unread.2", older_games[2].first_bytes(900)),
    (draft_key, `{"day":5,"note":"three coils"}`),
    ("{draft_key}.unread", `{"day":4,"note":"two zig`),
  ])
  start_over(tab)
  expect store_of(tab) == [(game_key, json.encode(Game()))]
}

test "starting over erases only this game's texts" {
  set_time_limit(2m)
  tab = open_with([(game_key, older_games[0]), ("birds", "wren")])
  start_over(tab)
  expect keys(tab) == ["birds", game_key]
}

test "once it has started over, the page no longer says that a save couldn't be read" {
  set_time_limit(2m)
  tab = open_save(with_a_skin.first_bytes(900))
  expect tab.texts(role(:alert)) == ["Your saved game couldn't be read, so this is a new one."]
  guess(tab, "Warmth")
  start_over(tab)
  expect tab.is_visible("Morning 1") and tab.count(role(:alert)) == 0
}
