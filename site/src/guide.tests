import test_tabs { TestColor, css, in_row, open_tab }

with test_tabs

test "a new game's guide has one entry for each mark that the lens can name, with its own picture" {
  set_time_limit(3m)
  tab = open_tab("/")
  tab.click("Field guide")
  names = Act.all.filter(it => it.is_travel() or it.is_pause()).map(it => Text(words.mark_name(it)))
  expect tab.texts(css(".guide h3")).sorted() == names.sorted()

  // Level sand is never this dark.
  var seen = List<List<TestColor>>()
  for name in names {
    picture = in_row(name, css("canvas"))
    colors = List.filled_by(22, i => tab.color_at(picture, 5.0 + 4.0 * F64(i), 5.0 + 4.0 * F64(i)))
    expect colors.any(it => it.g < 186) and not seen.has(colors)
    seen.push(colors)
  }
}
