// Steps that the page tests share. Places are given in grains, whatever the canvas's size.
import json
import test_tabs { BrowserTab, TestColor, css, open_blank_tab, open_tab, wait }
import ./rules/game { Game }
import ./rules/spot

pub const sand = "The enclosure"

pub fn pixels_per_grain(tab: BrowserTab) -> F64 { tab.bounding_box(sand).width / F64(spot.width) }

pub fn point_at(tab: BrowserTab, x: Int, y: Int) {
  scale = pixels_per_grain(tab)
  tab.point_at(sand, F64(x) * scale, F64(y) * scale)
}

pub fn click_at(tab: BrowserTab, x: Int, y: Int) {
  point_at(tab, x, y)
  tab.pointer_down()
  tab.pointer_up()
}

pub fn color_at(tab: BrowserTab, x: Int, y: Int) -> TestColor {
  scale = pixels_per_grain(tab)
  tab.color_at(sand, (F64(x) + 0.5) * scale, (F64(y) + 0.5) * scale)
}

pub fn caption(tab: BrowserTab) -> List<Text> { tab.texts(css(".caption > *")) }

pub fn guess(tab: BrowserTab, need: Str) {
  tab.click(need)
  tab.click("Write it down")
}

pub fn open_afternoon() -> BrowserTab {
  tab = open_tab("/")
  guess(tab, "Warmth")
  tab
}

pub fn drag(tab: BrowserTab, from: (Int, Int), to: (Int, Int)) {
  point_at(tab, from.0, from.1)
  tab.pointer_down()
  point_at(tab, to.0, to.1)
  tab.pointer_up()
}

pub fn saved_game(tab: BrowserTab) -> Game {
  json.decode<Game>(tab.stored(:local, "shy-snake") else "")
}

pub fn pass_the_night(tab: BrowserTab) {
  tab.set_frame_rate(2)
  tab.click("Leave for the night")
  wait(8s)
}

pub fn open_game(played: Game) -> BrowserTab {
  tab = open_blank_tab()
  tab.store(:local, "shy-snake", json.encode(played))
  tab.visit("/")
  tab.set_frame_rate(2)
  tab
}
