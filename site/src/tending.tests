// The afternoon: the things, the rake and the news.
import test_tabs { BrowserTab, css, open_tab }
import ./rules/game { Game }
import ./rules/spot { Spot }
import ./support/page {
  caption, color_at, drag, guess, open_afternoon, pixels_per_grain, point_at, sand,
}
import ./support/store { saved_game }

with test_tabs

const stone = (1030, 190)

fn stone_is_at(tab: BrowserTab, x: Int, y: Int) -> Bool {
  saved_game(tab).layout.things[2].spot.is_within(3, Spot { x, y })
    and color_at(tab, x, y - 30).g < 120
}

test "nothing moves until the sand has been read" {
  set_time_limit(2m)
  tab = open_tab("/")
  drag(tab, stone, (700, 120))
  guess(tab, "Warmth")
  expect stone_is_at(tab, 1030, 190)
}

test "a stone that's dragged out of the shade gets the sun, and stays there after a reload" {
  set_time_limit(2m)
  tab = open_afternoon()
  drag(tab, stone, stone)
  expect caption(tab)[1].starts_with("It's shaded")
  drag(tab, stone, (700, 120))
  expect caption(tab)[1].starts_with("It gets the sun")
  tab.reload()
  expect stone_is_at(tab, 700, 120)
}

test "a thing that's dropped on another stays where it last fit" {
  set_time_limit(2m)
  tab = open_afternoon()
  point_at(tab, 1030, 190)
  tab.pointer_down()
  point_at(tab, 1270, 500)
  point_at(tab, 900, 610)
  tab.pointer_up()
  expect stone_is_at(tab, 1190, 500)
}

test "Escape puts a dragged thing back, and Delete takes only that one away" {
  set_time_limit(2m)
  tab = open_afternoon()
  var expected = Game().layout
  for key in ["escape", "delete"] {
    point_at(tab, 1030, 190)
    tab.pointer_down()
    point_at(tab, 700, 120)
    tab.press(key)
    point_at(tab, 700, 140)
    tab.pointer_up()
    if key == "delete" { expected.remove(2) }
    expect saved_game(tab).layout == expected
  }
}

test "a second finger is ignored, and an interrupted touch changes nothing" {
  set_time_limit(2m)
  tab = open_afternoon()
  scale = pixels_per_grain(tab)
  tab.finger_down(sand, 1030.0 * scale, 190.0 * scale)
  tab.finger_move(sand, 700.0 * scale, 120.0 * scale)
  tab.finger_down(sand, 900.0 * scale, 610.0 * scale, finger: 2)
  tab.finger_move(sand, 1100.0 * scale, 610.0 * scale, finger: 2)
  tab.finger_up(finger: 2)
  tab.cancel_touch()
  expect saved_game(tab).layout == Game().layout and stone_is_at(tab, 1030, 190)
}

test "things can be added, moved by keys, filled and put away" {
  set_time_limit(2m)
  tab = open_afternoon()
  expect tab.texts(css(".stock small")) == [
    "1 out, 3 spare", "1 out, 1 spare", "2 out, 2 spare", "Two thirds full", "0 out, 1 spare",
    "0 out, 1 spare",
  ]
  tab.click("Add mouse")
  for key in ["up", "up", "left"] { tab.press(key) }
  expect saved_game(tab).layout.first(:mouse)?.spot == Spot { x: 620, y: 360 }
  expect caption(tab) == ["Mouse", "It's in the open, where the snake won't dare to eat."]
  expect tab.is_disabled("Add mouse")

  tab.click("Fill")
  tab.click("Select next")
  tab.click("Put away")
  expect tab.texts(css(".stock small")) == [
    "1 out, 3 spare", "1 out, 1 spare", "1 out, 3 spare", "Full", "1 out, 0 spare",
    "0 out, 1 spare",
  ]
}

test "the rake covers a track, and can be undone" {
  set_time_limit(2m)
  tab = open_afternoon()
  coil = color_at(tab, 933, 143)
  drag(tab, (760, 137), (960, 137))
  expect color_at(tab, 933, 143).g > coil.g + 20
  tab.click("Undo raking")
  expect color_at(tab, 933, 143) == coil and tab.is_disabled("Undo raking")
}
