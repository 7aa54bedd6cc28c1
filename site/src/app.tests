// The page as a whole.
import test_tabs { css, open_tab }
import ./rules/vitals { Need }
import ./words
import ./support/page { caption, color_at, guess, pass_the_night, trail }

with test_tabs

test "the tracks, the stone and the water are drawn where they are" {
  set_time_limit(2m)
  tab = open_tab("/")
  expect color_at(tab, 933, 143).g < color_at(tab, 933, 60).g - 25
  water = color_at(tab, 900, 610)
  expect water.b > water.r and color_at(tab, 1030, 190).g < 120
}

test "the first day goes as README.md says" {
  set_time_limit(3m)
  tab = open_tab("/")
  for _ in 0..4 { tab.click("Follow the trail") }
  expect caption(tab)[0] == "Tight spiral mark 4 of 15"
  tab.press("escape")
  expect trail(tab).count(((name, _)) => name == "Tight spiral") == 3
  tab.click("Field guide")
  expect tab.has_text(css(".guide li", showing: "Tight spiral"), "Cold, with nowhere to warm up.")

  tab.click("Today")
  guess(tab, "Warmth")
  expect tab.has_text(css(".written"), "Something was amiss, and it's no bolder today.")
  tab.click("Add warm stone")
  expect caption(tab)[1] == "It gets the sun all day here, and will stay warm all night."
  pass_the_night(tab)
  expect tab.is_visible("Morning 2")
  names = trail(tab).map(((name, _)) => name)
  expect Need.all.all(need => names.count(it => it == words.mark_name(need.sign)) < 2)

  guess(tab, "Nothing")
  expect tab.has_text(css(".written"), "It had an easy night, and trusts you more.")
  expect tab.texts(css(".trust")) == ["Trust 2 of 6"]
}

test "random use doesn't break it" {
  set_time_limit(5m)
  tab = open_tab("/")
  tab.set_frame_rate(2)
  tab.run_random_steps(60)
}
