// What one tab does when the game changes in another.
import json
import test_tabs { BrowserTab }
import ./helpers { after_glimpse, caption, click_at, open_afternoon, open_game, saved_game }
import ./rules/game { Game }

with test_tabs

fn save_elsewhere(tab: BrowserTab, played: Game) {
  tab.store(:local, "shy-snake", json.encode(played))
}

test "a thing stays selected when another tab puts a different one away" {
  set_time_limit(2m)
  tab = open_afternoon()
  var played = saved_game(tab)
  click_at(tab, 1030, 190)
  played.tend(:remove(0))
  save_elsewhere(tab, played)
  tab.press("delete")
  expect saved_game(tab).layout.things.map(it => it.kind) == [:shelter, :brush, :dish]
}

test "a replay that's closed by starting over elsewhere doesn't open again by itself" {
  set_time_limit(2m)
  tab = open_game(after_glimpse())
  tab.click("Journal")
  tab.click("Replay night 2")
  save_elsewhere(tab, Game())
  save_elsewhere(tab, after_glimpse())
  expect caption(tab)[0] == "It came out in the night"
}

test "a glimpse doesn't go on into a night that hasn't earned one" {
  set_time_limit(2m)
  var played = after_glimpse()
  tab = open_game(played)
  tab.click("see the glimpse again")
  played.write(none, "")
  _ = played.leave(5)
  save_elsewhere(tab, played)
  expect caption(tab)[0] == "It came out in the night" and tab.is_visible("Morning 6")
}
