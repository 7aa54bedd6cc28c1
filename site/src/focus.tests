// What the keys do, wherever a click has left the focus.
import test_tabs { BrowserTab, css, open_tab }
import ./helpers { caption, click_at, open_afternoon, saved_game }
import ./rules/spot { Spot }

with test_tabs

const box = "Keep these tracks tonight"
const no_lens = "It came out in the night"
const empty_handed = "Make ready for tonight"

fn stone(tab: BrowserTab) -> Spot { saved_game(tab).layout.things[2].spot }

fn open_section(tab: BrowserTab) -> List<Text> { tab.texts(css("[role=tab][aria-selected=true]")) }

test "Escape puts the lens away from the field guide, and from the note" {
  set_time_limit(2m)
  tab = open_tab("/")
  tab.click("Follow the trail")
  tab.click("Field guide")
  tab.press("escape")
  expect caption(tab)[0] == no_lens and tab.is_visible("Signs of want")

  tab.click("Follow the trail")
  tab.click("Today")
  tab.type("Because…", "coils")
  expect caption(tab)[0] != no_lens
  tab.press("escape")
  expect caption(tab)[0] == no_lens and tab.value("Because…") == "coils"
}

test "the keys still move a stone, and let it go, after Fill and the box" {
  set_time_limit(2m)
  tab = open_afternoon()
  click_at(tab, 1030, 190)
  tab.click("Fill")
  tab.press("down")
  expect stone(tab) == Spot { x: 1030, y: 210 }
  tab.click(box)
  tab.press("down")
  expect stone(tab) == Spot { x: 1030, y: 230 } and tab.is_checked(box)
  tab.press("escape")
  expect caption(tab)[0] == empty_handed
}

test "the notebook's tabs keep their own keys, apart from Escape" {
  set_time_limit(2m)
  tab = open_afternoon()
  click_at(tab, 1030, 190)
  tab.click("Today")
  for key in ["right", "delete"] { tab.press(key) }
  expect open_section(tab) == ["Field guide"]
  expect stone(tab) == Spot { x: 1030, y: 190 } and caption(tab)[0] == "Warm stone"
  tab.press("escape")
  expect caption(tab)[0] == empty_handed
}
