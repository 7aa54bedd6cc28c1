// The page as a whole.
import test_tabs { open_tab }
import ./support/page { color_at }

with test_tabs

test "the tracks, the stone and the water are drawn where they are" {
  set_time_limit(2m)
  tab = open_tab("/")
  expect color_at(tab, 933, 143).g < color_at(tab, 933, 60).g - 25
  water = color_at(tab, 900, 610)
  expect water.b > water.r and color_at(tab, 1030, 190).g < 120
}

test "random use doesn't break it" {
  set_time_limit(5m)
  tab = open_tab("/")
  tab.set_frame_rate(2)
  tab.run_random_steps(60)
}
