// The page on screens of every shape, and getting about it with a finger.
import test_tabs { BrowserTab, css, open_blank_tab, open_tab }
import ./support/page { caption, click_at, guess, pixels_per_grain, sand }
import ./support/store { saved_game }

with test_tabs

const way_out = "Leave for the night"

type Screen { tab: BrowserTab, width: F64, height: F64 }

// Adding a thing scrolls to the sand.
fn after_adding_a_stone(width: Int, height: Int) -> Screen {
  tab = open_blank_tab()
  tab.add_touch_screen()
  tab.resize(width, height)
  tab.visit("/")
  guess(tab, "Warmth")
  tab.tap("Add warm stone")
  Screen { tab, width: F64(width), height: F64(height) }
}

fn Screen.shows_all_of(self, target: Str) -> Bool {
  box = @tab.bounding_box(target)
  0.0 <= box.x <= @width - box.width and 0.0 <= box.y <= @height - box.height
}

fn Screen.scrolled(self) -> F64 { -@tab.bounding_box(css("main")).y }

// Puts a finger on a place on the screen, and slides it down by some pixels.
fn Screen.swipe(self, x: F64, y: F64, down: F64) {
  @tab.finger_down(css("main"), x, y + @scrolled())
  @tab.finger_move(css("main"), x, y + @scrolled() + down)
  @tab.finger_up()
}

test "a phone on its side shows the whole enclosure, and swipes beside it lead back to the notebook" {
  set_time_limit(3m)
  (width, height) = each((844, 390), (667, 375), (915, 412), (932, 430))
  screen = after_adding_a_stone(width, height)
  (tab, added) = (screen.tab, saved_game(screen.tab))
  expect added.layout.spare(:stone) == 2 and screen.shows_all_of(css(".enclosure"))

  expect not screen.shows_all_of(way_out)
  for _ in 0..4 { screen.swipe(5.0, 300.0, -250.0) }
  expect screen.shows_all_of(way_out) and saved_game(tab) == added

  scale = pixels_per_grain(tab)
  tab.finger_down(sand, 300.0 * scale, 720.0 * scale)
  tab.finger_move(sand, 300.0 * scale, 600.0 * scale)
  tab.finger_up()
  expect saved_game(tab).raking.size == 1 and saved_game(tab).layout == added.layout
}

// The place that's 44 pixels in from the screen's edge, on whichever side the sand leaves most
// room.
fn Screen.inside_of_strip(self) -> (F64, F64) {
  box = @tab.bounding_box(sand)
  (across, down) = (box.x + box.width / 2.0, (box.y + box.height / 2.0).clamp(44.0, @height - 44.0))
  sides = [
    (box.x, (44.0, down)),
    (@width - box.x - box.width, (@width - 44.0, down)),
    (box.y, (across, 44.0)),
    (@height - box.y - box.height, (across, @height - 44.0)),
  ]
  (sides.max_by(it => it.0.to_int_clamped()) else panic("there are four")).1
}

test "on any screen the enclosure fits, and however it's scrolled a strip of 44 pixels only scrolls" {
  set_time_limit(5m)
  width = each(320, 480, 568, 667, 844, 959, 1096)
  tab = after_adding_a_stone(width, 800).tab
  added = saved_game(tab)
  for height in [280, 340, 390, 480, 600, 700] {
    tab.resize(width, height)
    screen = Screen { tab, width: F64(width), height: F64(height) }

    // The strip is narrowest when the sand is in the middle.
    for off_center in [60.0, -60.0, 0.0] {
      box = tab.bounding_box(sand)
      tab.scroll_by(css("main"), 0.0, box.y + (box.height - screen.height) / 2.0 - off_center)
      ((x, y), before) = (screen.inside_of_strip(), screen.scrolled())
      if off_center == 0.0 { expect screen.shows_all_of(css(".enclosure")) }
      screen.swipe(x, y, if before > 0.0 { 40.0 } else { -40.0 })
      expect screen.scrolled() != before or screen.shows_all_of(css("main"))
      expect saved_game(tab) == added and caption(tab)[0] == "Warm stone"
    }
  }
}

test "a desktop and an upright phone have as large an enclosure as the notebook leaves room for" {
  set_time_limit(2m)
  (width, height, is_touched, across) = each(
    (1440, 800, false, 909.0),
    (1280, 600, false, 608.0),
    (800, 600, false, 784.0),
    (390, 844, true, 374.0),
    (320, 568, true, 304.0),
  )
  tab = open_blank_tab()
  if is_touched { tab.add_touch_screen() }
  tab.resize(width, height)
  tab.visit("/")
  expect tab.bounding_box(css(".enclosure")).width.round() == across
}

test "it fits a phone, where a mark can still be picked" {
  set_time_limit(2m)
  tab = open_tab("/")
  tab.resize(360, 740)
  click_at(tab, 950, 150)
  expect caption(tab)[0].starts_with("Tight spiral")
  guess(tab, "Warmth")
  for section in ["Today", "Field guide", "Journal"] {
    tab.click(section)
    expect not tab.overflows_horizontally(css("html"))
  }
}
