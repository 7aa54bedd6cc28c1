// Getting about the page with a finger, on screens of every shape.
import test_tabs { BrowserTab, css, open_blank_tab }
import ./helpers { guess, pixels_per_grain, sand, saved_game }

with test_tabs

const way_out = "Leave for the night"

type Screen { tab: BrowserTab, width: F64, height: F64 }

// Adding a thing scrolls to the sand.
fn after_adding_a_stone(width: Int, height: Int) -> Screen {
  tab = open_blank_tab()
  tab.add_touch_screen()
  tab.resize(width, height)
  tab.visit("/")
  guess(tab, "Warmth")
  tab.tap("Add warm stone")
  Screen { tab, width: F64(width), height: F64(height) }
}

fn Screen.shows_all_of(self, target: Str) -> Bool {
  box = @tab.bounding_box(target)
  0.0 <= box.x <= @width - box.width and 0.0 <= box.y <= @height - box.height
}

fn Screen.scrolled(self) -> F64 { -@tab.bounding_box(css("main")).y }

// Puts a finger on a place on the screen, and slides it down by some pixels.
fn Screen.swipe(self, x: F64, y: F64, down: F64) {
  @tab.finger_down(css("main"), x, y + @scrolled())
  @tab.finger_move(css("main"), x, y + @scrolled() + down)
  @tab.finger_up()
}

test "a phone on its side shows the whole enclosure, and swipes beside it lead back to the notebook" {
  set_time_limit(3m)
  (width, height) = each((844, 390), (667, 375), (915, 412), (932, 430))
  screen = after_adding_a_stone(width, height)
  (tab, added) = (screen.tab, saved_game(screen.tab))
  expect added.layout.spare(:stone) == 2 and screen.shows_all_of(css(".enclosure"))

  expect not screen.shows_all_of(way_out)
  for _ in 0..4 { screen.swipe(5.0, 300.0, -250.0) }
  expect screen.shows_all_of(way_out) and saved_game(tab) == added

  scale = pixels_per_grain(tab)
  tab.finger_down(sand, 300.0 * scale, 720.0 * scale)
  tab.finger_move(sand, 300.0 * scale, 600.0 * scale)
  tab.finger_up()
  expect saved_game(tab).raking.size == 1 and saved_game(tab).layout == added.layout
}
