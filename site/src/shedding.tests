// A shed, as the keeper sees it.
import test_tabs { BrowserTab, TestColor, css }
import ./helpers { caption, click_at, color_at, guess, open_game, saved_game }
import ./keyboard { use }
import ./rules/game { Game }
import ./rules/good_care { moss, pass_a_day, sixth_morning, tenth_morning }
import ./rules/night { Night, Skin }

with test_tabs

fn skin_of(played: Game) -> Skin { Night(played.evenings[9]).skin() else panic("it shed") }

fn along(tab: BrowserTab, cast: Skin) -> List<TestColor> {
  cast.pose[..22].map(it => color_at(tab, it.x, it.y))
}

// Sand is far redder than it's blue, and a skin isn't.
fn pale_count(colors: [TestColor]) -> Int { colors.count(it => Int(it.r) - Int(it.b) < 58) }

fn trail(tab: BrowserTab) -> List<Text> {
  var names = List<Text>()
  loop {
    tab.click("Follow the trail")
    (name, place) = caption(tab)[0].cut_text(" mark ")
    if place is some(number) and number.starts_with("1 of") and not names.is_empty() {
      return names
    }

    names.push(name)
  }
}

test "the lens names a shed's first marks, and Damp leaves trust where it was" {
  set_time_limit(2m)
  var played = sixth_morning()
  pass_a_day(edit played, 0)
  tab = open_game(played)
  names = trail(tab)
  expect names.has("Halting strides") and names.count(it => it == "Scrape") >= 2
  guess(tab, "Damp")
  expect tab.texts(css(".trust")) == ["Trust 4 of 6"]
}

test "the field guide pictures the new marks, and explains shedding" {
  set_time_limit(2m)
  tab = open_game(Game())
  tab.click("Field guide")
  expect ["Halting strides", "Scrape", "Curl"].all(it => tab.texts(css(".guide h3")).has(it))
  expect tab.is_visible("Shedding") and tab.has_text(css(".notebook"), "damp moss")
}

test "a whole skin lies on the sand until the guess is written, and the lens finds it" {
  set_time_limit(2m)
  played = tenth_morning([8, 9, 10])
  (tab, cast) = (open_game(played), skin_of(played))
  expect pale_count(along(tab, cast)) >= 20
  click_at(tab, cast.pose[6].x, cast.pose[6].y)
  expect caption(tab)[0].starts_with("Whole skin mark")
  tab.press("escape")
  names = trail(tab)
  expect names.count(it => it == "Whole skin") == 1 and names.count(it => it == "Curl") == 1
  guess(tab, "Nothing")
  expect pale_count(along(tab, cast)) == 0
}

test "a tattered skin has gaps, and the keys alone find it" {
  set_time_limit(2m)
  played = tenth_morning([9, 10])
  tab = open_game(played)
  expect 6 <= pale_count(along(tab, skin_of(played))) <= 16
  for _ in 0..2 { use(tab, "Previous mark") }
  expect caption(tab)[0].starts_with("Tattered skin mark")
  expect caption(tab)[1]
    == "The snake worked its old skin off here. It came away in dry shreds. "
      + "Write your guess, and it's yours to keep."
}

test "the guess moves the skin to the journal while its entry is sealed, and starting over empties that" {
  set_time_limit(2m)
  tab = open_game(tenth_morning([8, 9, 10]))
  tab.click("Journal")
  expect tab.count(css(".skins")) == 0
  tab.click("Today")
  guess(tab, "Nothing")
  tab.reload()
  tab.click("Journal")
  expect tab.texts(css(".skins li")) == ["Whole skin Night 10"]
  expect tab.texts(css(".verdict"))[0] == "Sealed until a glimpse"
  expect tab.bounding_box("Skins").y < tab.bounding_box(css(".written")).y

  tab.click("Start over")
  tab.click("Erase it all")
  guess(tab, "Warmth")
  tab.click("Journal")
  expect tab.count(css(".skins")) == 0 and saved_game(tab).skins().is_empty()
}

test "the collection has each skin, newest first, fits a phone and can be reached by the keys" {
  set_time_limit(3m)
  var played = tenth_morning([9, 10])
  for night in 11..=21 {
    pass_a_day(edit played, 3 * night, extras: if 17 <= night <= 20 { [moss][..] } else { [] })
  }

  tab = open_game(played)
  tab.resize(360, 740)
  tab.click("Journal")
  expect tab.texts(css(".skins li")) == ["Whole skin Night 20", "Tattered skin Night 10"]
  expect not tab.overflows_horizontally(css("html"))
  use(tab, "Skins")
}
