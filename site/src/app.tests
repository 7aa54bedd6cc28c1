import test_tabs { css, open_tab }

test "the first night's last track is drawn as a hollow" with test_tabs {
  tab = open_tab("/")
  last = Night(almanac.first_evening()).marks().last() else panic("it left tracks")
  expect tab.color_at(css("canvas"), F64(last.to.x), F64(last.to.y)).g < 180
  expect tab.color_at(css("canvas"), 1270.0, 5.0).g >= 180
}

test "the stone and the water are drawn where they stand" with test_tabs {
  tab = open_tab("/")
  water = tab.color_at(css("canvas"), 900.0, 610.0)
  expect water.b > water.r and tab.color_at(css("canvas"), 1030.0, 190.0).g < 110
}
