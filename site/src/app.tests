import test_tabs { css, open_tab, role }
import ./support/page { caption, click_at, color_at, guess }
import ./support/store { open_save, saved_game }

with test_tabs

test "the tracks, the stone and the water are drawn where they are" {
  set_time_limit(2m)
  tab = open_tab("/")
  expect color_at(tab, 933, 143).g < color_at(tab, 933, 60).g - 25
  water = color_at(tab, 900, 610)
  expect water.b > water.r and color_at(tab, 1030, 190).g < 120
}

test "picking a mark describes it, and picking it again or bare sand puts the lens away" {
  set_time_limit(2m)
  tab = open_tab("/")
  unread = caption(tab)
  for (x, y) in [(950, 150), (300, 720)] {
    click_at(tab, 950, 150)
    expect caption(tab)[0].starts_with("Tight spiral")

    // The lens magnifies the coil, which pushes the edge of the stone beside it out of the way.
    expect color_at(tab, 992, 185).g > 130
    click_at(tab, x, y)
    expect caption(tab) == unread and color_at(tab, 992, 185).g < 130
  }
}

test "the trail can be followed from the den, in either direction" {
  set_time_limit(2m)
  tab = open_tab("/")
  tab.click("Follow the trail")
  expect caption(tab) == [
    "Even strides mark 1 of 15",
    "The tracks are clean and regular, each with its hook. 12 strides of 17 cm.",
  ]
  tab.click("Follow the trail")
  expect caption(tab)[0] == "Loose S mark 2 of 15"
  tab.click("Previous mark")
  tab.click("Previous mark")
  expect caption(tab)[0] == "Cramped strides mark 15 of 15"
}

test "a double click on the guess doesn't also end the day" {
  set_time_limit(2m)
  tab = open_tab("/")
  tab.resize(1280, 660)
  tab.click("Warmth")
  write = tab.bounding_box("Write it down")
  tab.double_click("Write it down")
  expect tab.bounding_box("Leave for the night").overlaps(write)
  expect saved_game(tab).evenings.size == 1
}

test "a save that breaks the rules is set aside, and the page says so" {
  set_time_limit(2m)
  tab = open_save(`{"evenings": [], "layout": {"things": []}}`)
  expect tab.texts(role(:alert)) == ["Your saved game couldn't be read, so this is a new one."]
  guess(tab, "Warmth")
  expect tab.is_visible("Afternoon 1")
}

test "a game goes on while it can't be saved, and is saved in full once it can" {
  set_time_limit(2m)
  tab = open_tab("/")
  tab.set_storage_full(true)
  guess(tab, "Warmth")
  tab.click("Add mouse")
  expect tab.has_text(css("body"), "Your changes couldn't be saved")
  tab.set_storage_full(false)
  tab.click("Fill")
  expect saved_game(tab).readings.size == 1 and saved_game(tab).layout.things.size == 6
}

test "it fits a phone, where a mark can still be picked" {
  set_time_limit(2m)
  tab = open_tab("/")
  tab.resize(360, 740)
  click_at(tab, 950, 150)
  expect caption(tab)[0].starts_with("Tight spiral")
  guess(tab, "Warmth")
  for section in ["Today", "Field guide", "Journal"] {
    tab.click(section)
    expect not tab.overflows_horizontally(css("html"))
  }
}

test "random use doesn't break it" {
  set_time_limit(5m)
  tab = open_tab("/")
  tab.set_frame_rate(2)
  tab.run_random_steps(60)
}
