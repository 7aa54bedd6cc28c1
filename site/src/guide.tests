import test_tabs { css, in_row, open_tab }

with test_tabs

test "a new game's guide has one entry for each mark that the lens can name, with its picture" {
  set_time_limit(3m)
  tab = open_tab("/")
  tab.click("Field guide")
  named = Act.all.filter(it => it.is_travel() or it.is_pause())
  expect tab.texts(css(".guide h3")).sorted() == named.map(it => Text(words.mark_name(it))).sorted()

  for kind in named {
    picture = in_row(words.mark_name(kind), css("canvas"))
    scale = tab.bounding_box(picture).width / F64(side(kind))
    prints = marks_of(kind).map(it => it.to).filter(it => max(it.x, it.y) < side(kind))

    // Level sand is never this dark.
    expect prints.any(it => tab.color_at(picture, F64(it.x) * scale, F64(it.y) * scale).g < 186)
  }
}
