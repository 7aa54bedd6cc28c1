// The damp moss, outside a shed.
import test_tabs { css }
import ./rules/game { Game }
import ./rules/layout { Thing }
import ./rules/spot { Spot }
import ./support/games { first_afternoon, moss, mouse, second_morning }
import ./support/page { caption, color_at, drag, guess, open_afternoon }
import ./support/store { open_game, saved_game }

with test_tabs

test "the one moss is placed like the other things, and says whether it's near cover" {
  set_time_limit(2m)
  tab = open_afternoon()
  tab.click("Add damp moss")
  expect tab.is_disabled("Add damp moss")
  for key in ["up", "up"] { tab.press(key) }
  expect caption(tab) == ["Damp moss", "It's in the open, where the snake won't dare to soak."]
  drag(tab, (640, 360), (520, 600))
  expect caption(tab)[1].starts_with("It's near cover.")
  green = color_at(tab, 520, 600)
  expect green.g > green.r + 20
  tab.press("delete")
  expect saved_game(tab).layout == Game().layout
}

test "outside a shed, moss spoils an easy night wherever it lies, mouse or no mouse" {
  set_time_limit(2m)
  for extras in [[moss][..], [moss, mouse][..], [Thing(:moss, Spot { x: 1150, y: 680 })][..]] {
    tab = open_game(second_morning(extras: extras))
    guess(tab, "Nothing")
    expect tab.texts(css(".trust")) == ["Trust 0 of 6"]
    expect tab.texts(css(".written"))
      == ["You wrote: Nothing. It had an easy night, but the damp moss bothered it."]
    tab.close()
  }
}

test "moss isn't blamed for a night with an unmet need" {
  set_time_limit(2m)
  var played = first_afternoon()
  played.tend(:add(Thing(:moss, Spot { x: 520, y: 600 })))
  _ = played.leave(1)
  tab = open_game(played)
  guess(tab, "Warmth")
  expect saved_game(tab).readings[1].minded_moss
  expect tab.texts(css(".written"))
    == ["You wrote: Warmth. Something was amiss, and it's no bolder today."]
}
