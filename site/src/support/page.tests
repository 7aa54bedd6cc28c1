// Steps that the page tests share. Places are given in grains, whatever the canvas's size.
import test_tabs { BrowserTab, TestColor, css, open_tab, wait }
import ../rules/spot { Spot }

pub const sand = "The enclosure"
pub const box = "Keep these tracks tonight"

// How the lens begins when a mark is a kept one.
pub const older = "From the night before last."

pub fn pixels_per_grain(tab: BrowserTab) -> F64 { tab.bounding_box(sand).width / F64(spot.width) }

pub fn point_at(tab: BrowserTab, x: Int, y: Int) {
  scale = pixels_per_grain(tab)
  tab.point_at(sand, F64(x) * scale, F64(y) * scale)
}

pub fn click_at(tab: BrowserTab, x: Int, y: Int) {
  point_at(tab, x, y)
  tab.pointer_down()
  tab.pointer_up()
}

pub fn color_at(tab: BrowserTab, x: Int, y: Int) -> TestColor {
  scale = pixels_per_grain(tab)
  tab.color_at(sand, (F64(x) + 0.5) * scale, (F64(y) + 0.5) * scale)
}

pub fn colors_at(tab: BrowserTab, places: [Spot]) -> List<TestColor> {
  places.map(it => color_at(tab, it.x, it.y))
}

pub fn caption(tab: BrowserTab) -> List<Text> { tab.texts(css(".caption > *")) }

pub fn guess(tab: BrowserTab, need: Str) {
  tab.click(need)
  tab.click("Write it down")
}

pub fn open_afternoon() -> BrowserTab {
  tab = open_tab("/")
  guess(tab, "Warmth")
  tab
}

pub fn drag(tab: BrowserTab, from: (Int, Int), to: (Int, Int)) {
  point_at(tab, from.0, from.1)
  tab.pointer_down()
  point_at(tab, to.0, to.1)
  tab.pointer_up()
}

pub fn pass_the_night(tab: BrowserTab) {
  tab.set_frame_rate(2)
  tab.click("Leave for the night")
  wait(8s)
}

// The name of each mark on the trail, and whether the lens says that it's an older one.
pub fn trail(tab: BrowserTab) -> List<(Text, Bool)> {
  var marks = List<(Text, Bool)>()
  loop {
    tab.click("Follow the trail")
    shown = caption(tab)
    (name, place) = shown[0].cut_text(" mark ")
    if place == "1 of {marks.size}" { return marks }
    marks.push((name, shown[1].starts_with(older)))
  }
}

// Reaches a control by the Tab key, as a person would have to, and presses it.
pub fn use(tab: BrowserTab, control: Str, key: Str = "enter") {
  for _ in 0..30 {
    if tab.is_focused(control) { break }
    tab.press("tab")
  }

  expect tab.is_focused(control)
  tab.press(key)
}

pub fn start_over(tab: BrowserTab) {
  tab.click("Journal")
  tab.click("Start over")
  tab.click("Erase it all")
}

pub fn replay_night(tab: BrowserTab, number: Int) {
  tab.click("Journal")
  tab.click("Replay night {number}")
}

// Writes a guess if it's morning, and otherwise adds a thing.
pub fn make_a_move(tab: BrowserTab) {
  if tab.is_visible("Write it down") { guess(tab, "Nothing") } else { tab.click("Add brush") }
}
