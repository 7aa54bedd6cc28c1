// The field guide.
import test_tabs { css, in_row, open_tab, role }
import ./rules/game { Game }
import ./support/games { tenth_morning }
import ./support/page { box, guess, pass_the_night, trail }
import ./support/store { open_game }

with test_tabs

test "a new game's guide has one entry for each mark that the lens can name, with its picture" {
  set_time_limit(3m)
  tab = open_tab("/")
  tab.click("Field guide")
  named = Act.all.filter(it => it.is_travel() or it.is_pause())
  expect tab.texts(css(".guide h3")).sorted() == named.map(it => Text(words.mark_name(it))).sorted()

  for kind in named {
    picture = in_row(words.mark_name(kind), css("canvas"))
    scale = tab.bounding_box(picture).width / F64(side(kind))
    prints = marks_of(kind).map(it => it.to).filter(it => max(it.x, it.y) < side(kind))

    // Level sand is never this dark.
    expect prints.any(it => tab.color_at(picture, F64(it.x) * scale, F64(it.y) * scale).g < 186)
  }
}

test "the field guide pictures the new marks, and explains shedding" {
  set_time_limit(2m)
  tab = open_game(Game())
  tab.click("Field guide")
  expect ["Halting strides", "Scrape", "Curl"].all(it => tab.texts(css(".guide h3")).has(it))
  expect tab.is_visible("Shedding") and tab.has_text(css(".notebook"), "damp moss")
}

test "the Imprint that a skin leaves on kept sand is in the field guide, under Shedding" {
  set_time_limit(3m)
  tab = open_game(tenth_morning([8, 9, 10]))
  guess(tab, "Nothing")
  tab.click(box)
  pass_the_night(tab)
  expect trail(tab).has(("Imprint", true))
  tab.click("Field guide")
  entry = css(".guide li", showing: "Imprint")
  expect tab.texts(entry)
    == ["Imprint Where a skin came off. It shows on kept sand, once you've picked the skin up."]
  expect tab.bounding_box(entry).y > tab.bounding_box(role(:heading, "Shedding")).y
  expect tab.texts(css(".notebook h2")).last() == "Shedding"
}
