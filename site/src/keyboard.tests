// Whatever a pointer can do, the keys alone can. These tests never click.
import test_tabs { open_tab }
import ./rules/game { Game }
import ./rules/raking
import ./rules/spot { Spot }
import ./support/games { first_afternoon }
import ./support/page { caption, color_at, use }
import ./support/store { open_game, saved_game }

with test_tabs

test "the lens can be put away" {
  set_time_limit(2m)
  tab = open_tab("/")
  at_rest = caption(tab)
  use(tab, "Follow the trail")
  expect caption(tab) != at_rest
  tab.press("escape")
  expect caption(tab) == at_rest
}

test "the sand can be raked, and the raking undone" {
  set_time_limit(2m)
  tab = open_game(first_afternoon())
  level = color_at(tab, 640, 720)
  use(tab, "Rake")
  for _ in 0..8 { tab.press("down") }
  for key in ["shift+right", "shift+down", "shift+down", "shift+down", "left", "shift+up"] {
    tab.press(key)
  }

  // The third pull downward was against the glass, and went nowhere.
  pulls =
    raking.marks_of(saved_game(tab).raking).map(it => (it.from.x, it.from.y, it.to.x, it.to.y))
  expect pulls
    == [(640, 720, 680, 720), (680, 720, 680, 760), (680, 760, 680, 799), (640, 799, 640, 759)]
  expect saved_game(tab).layout == Game().layout

  tab.press("escape")
  expect caption(tab)[0] == "Make ready for tonight" and color_at(tab, 640, 720) != level
  for _ in pulls { use(tab, "Undo raking") }
  expect saved_game(tab).raking.is_empty() and color_at(tab, 640, 720) == level
}

test "the keys move either the rake or a thing, and never both" {
  set_time_limit(2m)
  tab = open_game(first_afternoon())
  use(tab, "Rake")
  use(tab, "Select next")
  for key in ["shift+up", "left"] { tab.press(key) }
  expect saved_game(tab).raking.is_empty()
  expect saved_game(tab).layout.things[0].spot == Spot { x: 430, y: 230 }

  use(tab, "Rake")
  moved = saved_game(tab)
  for key in ["left", "delete"] { tab.press(key) }
  expect saved_game(tab) == moved
}
