// What the keys do, by themselves or wherever a click has left the focus.
import test_tabs { BrowserTab, css, open_tab, wait }
import ./rules/game { Game }
import ./rules/raking
import ./rules/spot { Spot }
import ./support/games { after_glimpse, first_afternoon, first_stroke, tenth_morning }
import ./support/page { box, caption, click_at, color_at, open_afternoon, replay_night, use }
import ./support/store { open_game, save_elsewhere, saved_game }

with test_tabs

const no_lens = "It came out in the night"
const empty_handed = "Make ready for tonight"

fn stone(tab: BrowserTab) -> Spot { saved_game(tab).layout.things[2].spot }

fn open_section(tab: BrowserTab) -> List<Text> { tab.texts(css("[role=tab][aria-selected=true]")) }

// Whatever a pointer can do, the keys alone can. These three tests never click.
test "the lens can be put away" {
  set_time_limit(2m)
  tab = open_tab("/")
  at_rest = caption(tab)
  use(tab, "Follow the trail")
  expect caption(tab) != at_rest
  tab.press("escape")
  expect caption(tab) == at_rest
}

test "the sand can be raked, and the raking undone" {
  set_time_limit(2m)
  tab = open_game(first_afternoon())
  level = color_at(tab, 640, 720)
  use(tab, "Rake")
  for _ in 0..8 { tab.press("down") }
  for key in ["shift+right", "shift+down", "shift+down", "shift+down", "left", "shift+up"] {
    tab.press(key)
  }

  // The third pull downward was against the glass, and went nowhere.
  pulls =
    raking.marks_of(saved_game(tab).raking).map(it => (it.from.x, it.from.y, it.to.x, it.to.y))
  expect pulls
    == [(640, 720, 680, 720), (680, 720, 680, 760), (680, 760, 680, 799), (640, 799, 640, 759)]
  expect saved_game(tab).layout == Game().layout

  tab.press("escape")
  expect caption(tab)[0] == "Make ready for tonight" and color_at(tab, 640, 720) != level
  for _ in pulls { use(tab, "Undo raking") }
  expect saved_game(tab).raking.is_empty() and color_at(tab, 640, 720) == level
}

test "the keys move either the rake or a thing, and never both" {
  set_time_limit(2m)
  tab = open_game(first_afternoon())
  use(tab, "Rake")
  use(tab, "Select next")
  for key in ["shift+up", "left"] { tab.press(key) }
  expect saved_game(tab).raking.is_empty()
  expect saved_game(tab).layout.things[0].spot == Spot { x: 430, y: 230 }

  use(tab, "Rake")
  moved = saved_game(tab)
  for key in ["left", "delete"] { tab.press(key) }
  expect saved_game(tab) == moved
}

test "Escape puts the lens away from the field guide, and from the note" {
  set_time_limit(2m)
  tab = open_tab("/")
  tab.click("Follow the trail")
  tab.click("Field guide")
  tab.press("escape")
  expect caption(tab)[0] == no_lens and tab.is_visible("Signs of want")

  tab.click("Follow the trail")
  tab.click("Today")
  tab.type("Because…", "coils")
  expect caption(tab)[0] != no_lens
  tab.press("escape")
  expect caption(tab)[0] == no_lens and tab.value("Because…") == "coils"
}

test "the keys still move a stone, and let it go, after Fill and the box" {
  set_time_limit(2m)
  tab = open_afternoon()
  click_at(tab, 1030, 190)
  tab.click("Fill")
  tab.press("down")
  expect stone(tab) == Spot { x: 1030, y: 210 }
  tab.click(box)
  tab.press("down")
  expect stone(tab) == Spot { x: 1030, y: 230 } and tab.is_checked(box)
  tab.press("escape")
  expect caption(tab)[0] == empty_handed
}

test "the notebook's tabs keep their own keys, apart from Escape" {
  set_time_limit(2m)
  tab = open_afternoon()
  click_at(tab, 1030, 190)
  tab.click("Today")
  for key in ["right", "delete"] { tab.press(key) }
  expect open_section(tab) == ["Field guide"]
  expect stone(tab) == Spot { x: 1030, y: 190 } and caption(tab)[0] == "Warm stone"
  tab.press("escape")
  expect caption(tab)[0] == empty_handed
}

type Held = thing | rake

fn take_up(tab: BrowserTab, held: Held) {
  tab.click(if held == :rake { "Rake" } else { "Select next" })
  expect caption(tab)[0] != empty_handed
}

// This waits first, so as not to be taken for a double click.
fn click_on_screen(tab: BrowserTab, x: F64, y: F64) {
  wait(1s)
  tab.point_at(css("main"), x, y)
  tab.pointer_down()
  tab.pointer_up()
}

test "after any control under the sand or on the afternoon's page, each key works on what's held" {
  set_time_limit(5m)
  held = each(Held.all)
  controls = css(".bar button, [role=tabpanel] :is(button:not(.primary), input)")
  var played = first_afternoon()
  played.tend(:rake(first_stroke))
  tab = open_game(played)
  expect tab.count(controls) == 10
  for index in 0..tab.count(controls) {
    save_elsewhere(tab, played)
    take_up(tab, held)
    control = tab.bounding_boxes(controls)[index]
    click_on_screen(tab, control.x + control.width / 2.0, control.y + control.height / 2.0)

    // "Put away" lets go of a thing, and "Rake" of the rake.
    expect (caption(tab)[0] == empty_handed) == (index == Int(held))
    if index == Int(held) { continue }
    before = saved_game(tab)
    if caption(tab)[0] == "The rake" {
      for key in ["down", "shift+left"] { tab.press(key) }
      expect saved_game(tab).raking.last()?.spots
        == [Spot { x: 640, y: 440 }, Spot { x: 600, y: 440 }]
      tab.press("escape")
    } else {
      tab.press("up")
      expect saved_game(tab).layout != before.layout
      tab.press("delete")
      expect saved_game(tab).layout.things.size == before.layout.things.size - 1
    }

    expect caption(tab)[0] == empty_handed
  }
}

const other_keys = [
  "down", "shift+down", "delete", "backspace", "up", "shift+left", "shift+right", "left", "right",
]

test "nowhere else in the notebook does a key move, rake or put away, and Escape lets go from all of it" {
  set_time_limit(5m)
  held = each(Held.all)
  var played = tenth_morning([8, 9, 10])
  played.write(none, "")
  tab = open_game(played)
  notebook = tab.bounding_box(css(".notebook"))

  // These are the tabs' row, the margin beside it, the heading, and a picture or a skin.
  places = [(330.0, 30.0), (8.0, 30.0), (60.0, 85.0), (60.0, 200.0)]
  for section in ["Today", "Field guide", "Journal"] {
    for index in 0..=(if section == "Today" { 0 } else { places.size }) {
      take_up(tab, held)
      holding = caption(tab)
      tab.click(section)
      if places.get(index - 1) is some((x, y)) {
        click_on_screen(tab, notebook.x + x, notebook.y + y)
      }

      for key in other_keys {
        tab.press(key)
        expect saved_game(tab) == played and caption(tab) == holding
      }

      tab.press("escape")
      expect caption(tab)[0] == empty_handed and open_section(tab) == [section]
    }
  }
}

test "Escape puts the lens away from every stop of the Tab key, and with nothing focused" {
  set_time_limit(5m)
  tab = open_game(after_glimpse())
  tab.click(each("Today", "Field guide", "Journal"))
  for stops in 0..10 {
    tab.click("Follow the trail")
    if stops == 0 { tab.click(css("h1")) }
    for _ in 0..stops { tab.press("tab") }
    expect caption(tab)[0] != no_lens
    tab.press("escape")
    expect caption(tab)[0] == no_lens
  }
}

test "the guess and its note keep their own keys" {
  set_time_limit(2m)
  tab = open_tab("/")
  tab.click("Follow the trail")
  tab.click("Warmth")
  tab.press("down")
  tab.type("Because…", "coils")
  for key in ["left", "backspace", "delete"] { tab.press(key) }
  expect tab.is_checked("Cooler sand") and tab.value("Because…") == "coi"
  expect caption(tab)[0] != no_lens
}

test "while it asks about starting over, Escape only closes the question" {
  set_time_limit(3m)
  var played = after_glimpse()
  control = each("Follow the trail", "Select next", "Rake")
  if control != "Follow the trail" { played.write(none, "") }
  tab = open_game(played)
  at_rest = caption(tab)
  tab.click(control)
  holding = caption(tab)
  tab.click("Journal")
  for clicks_outside in [false, true] {
    tab.click("Start over")
    if clicks_outside {
      tab.point_at(css("dialog"), 5.0, 5.0)
      tab.pointer_down()
      tab.point_at(css("dialog"), -100.0, -100.0)
      tab.pointer_up()
      tab.pointer_down()
      tab.pointer_up()
    }

    for key in other_keys { tab.press(key) }
    expect tab.is_visible("Start over?")
    tab.press("escape")
    expect not tab.is_visible("Start over?") and caption(tab) == holding
    expect saved_game(tab) == played
  }

  tab.press("escape")
  expect caption(tab) == at_rest
}

test "during a replay, no key touches what's held but Escape, which lets go and leaves the replay open" {
  set_time_limit(3m)
  var played = after_glimpse()
  played.write(none, "")
  tab = open_game(played)
  take_up(tab, :thing)
  replay_night(tab, 2)
  for key in other_keys[..] + ["escape"] { tab.press(key) }
  tab.click("Done")
  expect saved_game(tab) == played and caption(tab)[0] == empty_handed
}
