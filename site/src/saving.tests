// What the page leaves in the browser's store.
import json
import test_tabs { BrowserTab, TabStorageArea, role }
import ./rules/game { Game }
import ./support/page { guess, start_over }
import ./support/pinned { before_keeping, before_shedding, older_journal }
import ./support/store { draft_key, game_key, open_game, open_save, open_with, saved_game }

with test_tabs

const older_games: List<Text> = [before_keeping, before_shedding, older_journal]

fn make_a_move(tab: BrowserTab) {
  if tab.is_visible("Write it down") { guess(tab, "Nothing") } else { tab.click("Add brush") }
}

// Stet notes its own build in the store too.
fn keys(tab: BrowserTab) -> List<Text> {
  tab.stored_keys(:local).filter(it => not it.starts_with("stet:"))
}

test "starting over leaves nothing of an older game" {
  set_time_limit(2m)
  tab = open_save(older_games[each(0..3)])
  make_a_move(tab)
  start_over(tab)
  expect keys(tab) == [game_key] and saved_game(tab) == Game()
}

test "a save that's cut short is set aside until starting over" {
  set_time_limit(2m)
  cut_short = older_games[0].first_bytes(900)
  tab = open_save(cut_short)
  expect tab.texts(role(:alert)) == ["Your saved game couldn't be read, so this is a new one."]
  guess(tab, "Warmth")
  tab.reload()
  make_a_move(tab)
  expect tab.stored(:local, "{game_key}.unread") == cut_short
  start_over(tab)
  expect keys(tab) == [game_key] and saved_game(tab) == Game()
}

// Every text that the page keeps, for good or for this tab.
fn store_of(tab: BrowserTab) -> List<(Text, Text)> {
  var texts = List<(Text, Text)>()
  for area in [TabStorageArea.local, TabStorageArea.session] {
    for key in tab.stored_keys(area).filter(it => not it.starts_with("stet:")) {
      texts.push((copy key, tab.stored(area, key) else panic("it's listed")))
    }
  }

  texts
}

type Arrival = before_opening | with_its_copy | from_another_tab | unheard

test "however an older game arrives, a move leaves the store as if it had been begun today" {
  set_time_limit(5m)
  older_game = older_games[each(0..3)]
  today = open_game(json.decode<Game>(older_game))
  make_a_move(today)
  expected = store_of(today)
  today.close()

  for arrival in Arrival.all {
    tab = open_with(match arrival {
      :before_opening => [(game_key, older_game[..])][..]
      :with_its_copy => [(game_key, older_game[..]), ("{game_key}.replaced", older_game[..])]
      :from_another_tab | :unheard => []
    })

    if arrival is :from_another_tab | :unheard {
      guess(tab, "Warmth")
      tab.store(:local, draft_key, none)
      tab.store(:local, game_key, older_game, is_heard: arrival != :unheard)
    }

    // A tab's first move after one that it didn't hear of only brings it up to date.
    if arrival == :unheard { make_a_move(tab) }
    make_a_move(tab)
    expect store_of(tab) == expected
    tab.close()
  }
}

test "whatever earlier games left in the store, starting over leaves only a new game" {
  set_time_limit(5m)
  tab = open_with([
    (game_key, older_games[each(0..3)]),
    ("{game_key}.replaced", older_games[0]),
    ("{game_key}.unread", older_games[1].first_bytes(900)),
    ("{game_key}.unread.2", older_games[2].first_bytes(900)),
    (draft_key, `{"day":5,"note":"three coils"}`),
    ("{draft_key}.unread", `{"day":4,"note":"two zig`),
  ])
  start_over(tab)
  expect store_of(tab) == [(game_key, json.encode(Game()))]
}

test "starting over erases only this game's texts" {
  set_time_limit(2m)
  tab = open_with([(game_key, older_games[0]), ("birds", "wren")])
  start_over(tab)
  expect keys(tab) == ["birds", game_key]
}
