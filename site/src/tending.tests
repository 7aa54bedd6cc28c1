// The afternoon: the things, the rake and the news.
import test_tabs { BrowserTab, css, in_row, open_tab }
import ./rules/game { Game }
import ./rules/spot { Spot }
import ./support/hard_nights { morning_after, wretched_night }
import ./support/page {
  caption, click_at, color_at, drag, guess, open_afternoon, pixels_per_grain, point_at, sand,
}
import ./support/store { open_game, saved_game }

with test_tabs

const stone = (1030, 190)

fn stone_is_at(tab: BrowserTab, x: Int, y: Int) -> Bool {
  saved_game(tab).layout.things[2].spot.is_within(3, Spot { x, y })
    and color_at(tab, x, y - 30).g < 120
}

test "nothing moves until the sand has been read" {
  set_time_limit(2m)
  tab = open_tab("/")
  drag(tab, stone, (700, 120))
  guess(tab, "Warmth")
  expect stone_is_at(tab, 1030, 190)
}

test "a stone that's dragged out of the shade gets the sun, and stays there after a reload" {
  set_time_limit(2m)
  tab = open_afternoon()
  drag(tab, stone, stone)
  expect caption(tab)[1].starts_with("It's shaded")
  drag(tab, stone, (700, 120))
  expect caption(tab)[1].starts_with("It gets the sun")
  tab.reload()
  expect stone_is_at(tab, 700, 120)
}

test "a thing that's dropped on another stays where it last fit" {
  set_time_limit(2m)
  tab = open_afternoon()
  point_at(tab, 1030, 190)
  tab.pointer_down()
  point_at(tab, 1270, 500)
  point_at(tab, 900, 610)
  tab.pointer_up()
  expect stone_is_at(tab, 1190, 500)
}

test "Escape puts a dragged thing back, and Delete takes only that one away" {
  set_time_limit(2m)
  tab = open_afternoon()
  var expected = Game().layout
  for key in ["escape", "delete"] {
    point_at(tab, 1030, 190)
    tab.pointer_down()
    point_at(tab, 700, 120)
    tab.press(key)
    point_at(tab, 700, 140)
    tab.pointer_up()
    if key == "delete" { expected.remove(2) }
    expect saved_game(tab).layout == expected
  }
}

test "a second finger is ignored, and an interrupted touch changes nothing" {
  set_time_limit(2m)
  tab = open_afternoon()
  scale = pixels_per_grain(tab)
  tab.finger_down(sand, 1030.0 * scale, 190.0 * scale)
  tab.finger_move(sand, 700.0 * scale, 120.0 * scale)
  tab.finger_down(sand, 900.0 * scale, 610.0 * scale, finger: 2)
  tab.finger_move(sand, 1100.0 * scale, 610.0 * scale, finger: 2)
  tab.finger_up(finger: 2)
  tab.cancel_touch()
  expect saved_game(tab).layout == Game().layout and stone_is_at(tab, 1030, 190)
}

test "things can be added, moved by keys, filled and put away" {
  set_time_limit(2m)
  tab = open_afternoon()
  expect tab.texts(css(".stock small")) == [
    "1 out, 3 spare", "1 out, 1 spare", "2 out, 2 spare", "Two thirds full", "0 out, 1 spare",
    "0 out, 1 spare",
  ]
  tab.click("Add mouse")
  for key in ["up", "up", "left"] { tab.press(key) }
  expect saved_game(tab).layout.first(:mouse)?.spot == Spot { x: 620, y: 360 }
  expect caption(tab) == ["Mouse", "It's in the open, where the snake won't dare to eat."]
  expect tab.is_disabled("Add mouse")

  tab.click("Fill")
  tab.click("Select next")
  tab.click("Put away")
  expect tab.texts(css(".stock small")) == [
    "1 out, 3 spare", "1 out, 1 spare", "1 out, 3 spare", "Full", "1 out, 0 spare",
    "0 out, 1 spare",
  ]
}

test "the rake covers a track, and can be undone" {
  set_time_limit(2m)
  tab = open_afternoon()
  coil = color_at(tab, 933, 143)
  drag(tab, (760, 137), (960, 137))
  expect color_at(tab, 933, 143).g > coil.g + 20
  tab.click("Undo raking")
  expect color_at(tab, 933, 143) == coil and tab.is_disabled("Undo raking")
}

test "Select next goes round the things, and says what each is good for" {
  set_time_limit(2m)
  tab = open_afternoon()
  var captions = List<List<Text>>()
  for _ in 0..6 {
    tab.click("Select next")
    captions.push(caption(tab))
  }

  expect captions.map(it => it[0])
    == ["Brush", "Bark shelter", "Warm stone", "Brush", "Water dish", "Brush"]
  expect captions[0][1] == "The snake feels safe inside the dotted rings."
  expect captions[1][1] == "It gives wide cover, and cool sand on a hot night."
  expect captions[4][1] == "It's in the open, so a drink will take some nerve."
}

test "the dish says when it has been moved near cover, and comes back full once it's put away" {
  set_time_limit(2m)
  tab = open_afternoon()
  click_at(tab, 900, 610)
  for _ in 0..2 { tab.press("left") }
  expect caption(tab) == ["Water dish", "It's in the open, so a drink will take some nerve."]
  tab.press("left")
  expect caption(tab) == ["Water dish", "It's near cover, so the snake can drink in peace."]

  row = in_row("Water dish", css("small"))
  tab.press("backspace")
  expect tab.texts(row) == ["0 out, 1 spare"]
  tab.click("Add water dish")
  expect tab.texts(row) == ["Full"] and tab.is_disabled("Fill")
}

test "a night with several unmet needs costs trust, and the news says so" {
  set_time_limit(2m)
  tab = open_game(morning_after(wretched_night, trust: 3))
  guess(tab, "Food")
  expect tab.texts(css(".trust")) == ["Trust 2 of 6"]
  expect tab.texts(css(".written"))
    == ["You wrote: Food. More than one thing was amiss, which makes it wary."]
}
