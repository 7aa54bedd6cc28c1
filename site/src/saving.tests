// What the page leaves in the browser's store.
import json
import test_tabs { css, open_tab, role }
import ./rules/game { Game }
import ./support/page { guess, make_a_move }
import ./support/pinned { older_games }
import ./support/store {
  draft_key, game_key, open_game, open_save, open_with, saved_game, store_of,
}

with test_tabs

type Arrival = before_opening | with_its_copy | from_another_tab | unheard

test "however an older game arrives, a move leaves the store as if it had been begun today" {
  set_time_limit(5m)
  older_game = older_games[each(0..3)]
  today = open_game(json.decode<Game>(older_game))
  make_a_move(today)
  expected = store_of(today)
  today.close()

  for arrival in Arrival.all {
    tab = open_with(match arrival {
      :before_opening => [(game_key, older_game[..])][..]
      :with_its_copy => [(game_key, older_game[..]), ("{game_key}.replaced", older_game[..])]
      :from_another_tab | :unheard => []
    })

    if arrival is :from_another_tab | :unheard {
      guess(tab, "Warmth")
      tab.store(:local, draft_key, none)
      tab.store(:local, game_key, older_game, is_heard: arrival != :unheard)
    }

    // A tab's first move after one that it didn't hear of only brings it up to date.
    if arrival == :unheard { make_a_move(tab) }
    make_a_move(tab)
    expect store_of(tab) == expected
    tab.close()
  }
}

test "a save that breaks the rules is set aside, and the page says so" {
  set_time_limit(2m)
  tab = open_save(`{"evenings": [], "layout": {"things": []}}`)
  expect tab.texts(role(:alert)) == ["Your saved game couldn't be read, so this is a new one."]
  guess(tab, "Warmth")
  expect tab.is_visible("Afternoon 1")
}

test "a game goes on while it can't be saved, and is saved in full once it can" {
  set_time_limit(2m)
  tab = open_tab("/")
  tab.set_storage_full(true)
  guess(tab, "Warmth")
  tab.click("Add mouse")
  expect tab.has_text(css("body"), "Your changes couldn't be saved")
  tab.set_storage_full(false)
  tab.click("Fill")
  expect saved_game(tab).readings.size == 1 and saved_game(tab).layout.things.size == 6
}
