// The morning's guess, and its note.
import test_tabs { css, open_tab }
import ./rules/entry { Reading }
import ./support/page { pass_the_night }
import ./support/store { saved_game }

with test_tabs

test "Damp is offered after Cover, even on the first morning" {
  set_time_limit(2m)
  expect open_tab("/").texts(css(".guesses label"))
    == ["Warmth", "Cooler sand", "Water", "Food", "Cover", "Damp", "Nothing"]
}

test "a half written guess outlasts a look at the field guide, and is saved as it was written" {
  set_time_limit(2m)
  tab = open_tab("/")
  expect tab.is_disabled("Write it down")
  tab.click("Food")
  tab.type("Because…", " three coils ")
  tab.click("field guide")
  expect tab.texts(css(".guide h3"))[..6]
    == ["Tight spiral", "Trench", "Zigzag", "Ring", "Burrow", "Scrape"]
  tab.click("Today")
  expect tab.is_checked("Food")
  tab.click("Write it down")
  expect saved_game(tab).readings
    == [Reading { guess: :food, note: "three coils", unmet: [:warmth], left_mouse: false }]
  expect tab.texts(css(".trust")) == ["Trust 0 of 6"]
}

test "a half written guess outlasts a reload and a closed tab, but not its own morning" {
  set_time_limit(2m)
  closed = open_tab("/")
  closed.click("Nothing")
  closed.type("Because…", "three coils")
  closed.reload()
  expect closed.is_checked("Nothing") and closed.value("Because…") == "three coils"
  closed.close()

  tab = open_tab("/")
  tab.click("Write it down")
  expect saved_game(tab).readings.map(it => (it.guess, it.note)) == [(none, "three coils")]
  pass_the_night(tab)
  expect tab.is_disabled("Write it down") and tab.value("Because…") == ""
}

test "a double click on the guess doesn't also end the day" {
  set_time_limit(2m)
  tab = open_tab("/")
  tab.resize(1280, 660)
  tab.click("Warmth")
  write = tab.bounding_box("Write it down")
  tab.double_click("Write it down")
  expect tab.bounding_box("Leave for the night").overlaps(write)
  expect saved_game(tab).evenings.size == 1
}
