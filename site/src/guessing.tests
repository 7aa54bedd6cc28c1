import test_tabs { css, open_tab }
import ./helpers { saved_game }
import ./rules/game { Reading }

with test_tabs

test "a half written guess outlasts a look at the field guide, and is saved as it was written" {
  set_time_limit(2m)
  tab = open_tab("/")
  expect tab.is_disabled("Write it down")
  tab.click("Food")
  tab.type("Because…", " three coils ")
  tab.click("field guide")
  expect tab.texts(css(".guide h3"))[..5] == ["Tight spiral", "Trench", "Zigzag", "Ring", "Burrow"]
  tab.click("Today")
  expect tab.is_checked("Food")
  tab.click("Write it down")
  expect saved_game(tab).readings
    == [Reading { guess: :food, note: "three coils", unmet: [:warmth], left_mouse: false }]
  expect tab.texts(css(".trust")) == ["Trust 0 of 6"]
}
