// Leaving for the night, and the glimpse.
import json
import test_tabs { BrowserTab, TestColor, becomes_true, css, wait }
import ./rules/game { Game }
import ./rules/night { Evening }
import ./support/games { after_glimpse, trusting_game }
import ./support/page { caption, color_at, drag, guess, open_afternoon, pass_the_night }
import ./support/pinned { with_a_skin }
import ./support/store { open_game, open_save, saved_game }

with test_tabs

fn across_the_raking(tab: BrowserTab) -> List<TestColor> {
  List.filled_by(6, i => color_at(tab, 1200, 760 + 3 * i))
}

test "a night with the stone in the sun brings a fresh page, and earns trust" {
  set_time_limit(2m)
  tab = open_afternoon()
  expect tab.texts(css(".written"))
    == ["You wrote: Warmth. Something was amiss, and it's no bolder today."]
  drag(tab, (1030, 190), (690, 330))
  level = across_the_raking(tab)
  drag(tab, (1000, 750), (1250, 750))
  raked = across_the_raking(tab)
  pass_the_night(tab)
  expect raked != level and across_the_raking(tab) == raked
  expect tab.is_visible("Morning 2") and tab.is_disabled("Write it down")
  expect tab.texts(css(".sky")) == ["Last night: Cool, 20 °C No moon"]
  expect saved_game(tab).last_evening().raking.size == 1

  guess(tab, "Nothing")
  expect tab.texts(css(".trust")) == ["Trust 2 of 6"] and tab.count(css(".rattle .earned")) == 2
  expect tab.texts(css(".sky")) == ["Tonight: Cool, 20 °C Half moon"]
  expect tab.is_visible("A third full")
}

test "ahead of the board, the sand is as the keeper left it" {
  set_time_limit(2m)
  is_raked_over = each(true, false)
  tab = open_afternoon()
  if is_raked_over { drag(tab, (760, 137), (960, 137)) }
  tab.set_frame_rate(4)
  tab.click("Leave for the night")
  wait(750ms)

  // A coil is darker than the bare sand above it.
  expect (color_at(tab, 933, 143).g < color_at(tab, 933, 60).g - 25) != is_raked_over
}

test "full trust brings a glimpse, which lasts until you slip away, and isn't lost by a reload" {
  set_time_limit(3m)
  tab = open_game(trusting_game())
  expect tab.texts(css(".trust")) == ["Trust 6 of 6"]
  pass_the_night(tab)
  expect caption(tab)[0] == "There it is"
  tab.reload()
  tab.click("see the glimpse again")
  expect caption(tab)[0] == "Keep still"
  tab.click("Slip away")
  wait(6s)
  expect tab.is_visible("Morning 5") and tab.texts(css(".trust")) == ["Trust 0 of 6"]
}

// The colors across the middle of the close view, once the snake has settled there.
fn glimpse_in(played: Game) -> List<TestColor> {
  tab = open_game(played)
  tab.click("see the glimpse again")
  expect becomes_true(1m, () => caption(tab)[0] == "It settles in front of you")
  colors = List.filled_by(25, i => color_at(tab, 560 + 40 * (i % 5), 320 + 40 * (i / 5)))
  tab.close()
  colors
}

fn with_seed_changed(played: Game, index: Size) -> Game {
  evening = played.evenings[index]
  changed = json.encode(Evening { ..evening, seed: 99 })
  json.decode<Game>(json.encode(played).replace(json.encode(evening), changed))
}

test "the glimpse is of the night that's beginning, and not of the one before" {
  set_time_limit(3m)
  played = after_glimpse()
  seen = glimpse_in(played)
  expect glimpse_in(with_seed_changed(played, 3)) == seen
  expect glimpse_in(with_seed_changed(played, 4)) != seen
}

test "the meter stays full through a glimpse, and the journal's buttons wait for the morning" {
  set_time_limit(3m)
  tab = open_save(with_a_skin.replace(`"trust":2`, `"trust":6`))
  expect tab.texts(css(".written"))
    == ["You wrote: Nothing. It's used to you now. Keep still at dusk, and watch the ledge."]
  tab.click("Leave for the night")
  expect caption(tab)[0] == "Lights out" and tab.texts(css(".notebook h2")) == ["Night 13"]

  expect becomes_true(10s, () => tab.is_visible("Slip away"))
  expect tab.texts(css(".trust")) == ["Trust 6 of 6"]
  expect tab.texts(css(".written"))[0].starts_with("Crotalus cerastes.")
  tab.click("Journal")
  expect tab.is_disabled("Start over") and tab.is_disabled("Replay night 1")

  tab.click("Slip away")
  expect becomes_true(10s, () => caption(tab)[0] == "It came out in the night")
  expect tab.is_enabled("Start over") and tab.is_enabled("Replay night 1")
  expect tab.texts(css(".trust")) == ["Trust 0 of 6"]
}
