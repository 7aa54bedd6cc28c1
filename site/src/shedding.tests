// A shed, as the keeper sees it.
import json
import test_tabs { BrowserTab, TestColor, becomes_true, css }
import ./paint/film
import ./rules/game { Game }
import ./rules/glimpse
import ./rules/night { Night, Skin }
import ./rules/spot { Spot }
import ./support/games {
  moss, mouse, night_of, pass_a_day, read_and_care, sixth_morning, tenth_morning,
}
import ./support/page { caption, click_at, color_at, guess, replay_night, trail, use }
import ./support/store { open_game, save_elsewhere, saved_game }

with test_tabs

fn skin_of(played: Game) -> Skin { night_of(played, 10).skin() else panic("it shed") }

fn along(tab: BrowserTab, cast: Skin) -> List<TestColor> {
  cast.pose[..22].map(it => color_at(tab, it.x, it.y))
}

// Sand is far redder than it's blue, and a skin isn't.
fn pale_count(colors: [TestColor]) -> Int { colors.count(it => Int(it.r) - Int(it.b) < 58) }

test "the lens names a shed's first marks, and Damp leaves trust where it was" {
  set_time_limit(2m)
  var played = sixth_morning()
  pass_a_day(edit played, 0)
  tab = open_game(played)
  names = trail(tab).map(((name, _)) => name)
  expect names.has("Halting strides") and names.count(it => it == "Scrape") >= 2
  guess(tab, "Damp")
  expect tab.texts(css(".trust")) == ["Trust 4 of 6"]
}

test "a reload never changes the night that may have begun a shed" {
  set_time_limit(2m)
  var played = sixth_morning()
  played.write(none, "")
  tab = open_game(played)
  tab.click("Leave for the night")
  begun = saved_game(tab)
  tab.reload()
  _ = played.leave(begun.last_evening().seed)
  expect tab.is_visible("Morning 7") and saved_game(tab) == begun and begun == played
}

test "a whole skin lies on the sand until the guess is written, and the lens finds it" {
  set_time_limit(2m)
  played = tenth_morning([8, 9, 10])
  (tab, cast) = (open_game(played), skin_of(played))
  expect pale_count(along(tab, cast)) >= 20
  click_at(tab, cast.pose[6].x, cast.pose[6].y)
  expect caption(tab)[0].starts_with("Whole skin mark")
  tab.press("escape")
  names = trail(tab).map(((name, _)) => name)
  expect names.count(it => it == "Whole skin") == 1 and names.count(it => it == "Curl") == 1
  guess(tab, "Nothing")
  expect pale_count(along(tab, cast)) == 0
}

test "a tattered skin has gaps, and the keys alone find it" {
  set_time_limit(2m)
  played = tenth_morning([9, 10])
  tab = open_game(played)
  expect 6 <= pale_count(along(tab, skin_of(played))) <= 16
  for _ in 0..2 { use(tab, "Previous mark") }
  expect caption(tab)[0].starts_with("Tattered skin mark")
  expect caption(tab)[1]
    == "The snake worked its old skin off here. It came away in dry shreds. "
      + "Write your guess, and it's yours to keep."
}

test "the guess moves the skin to the journal while its entry is sealed, and starting over empties that" {
  set_time_limit(2m)
  tab = open_game(tenth_morning([8, 9, 10]))
  tab.click("Journal")
  expect tab.count(css(".skins")) == 0
  tab.click("Today")
  guess(tab, "Nothing")
  tab.reload()
  tab.click("Journal")
  expect tab.texts(css(".skins li")) == ["Whole skin Night 10"]
  expect tab.texts(css(".verdict"))[0] == "Sealed until a glimpse"
  expect tab.bounding_box("Skins").y < tab.bounding_box(css(".written")).y

  tab.click("Start over")
  tab.click("Erase it all")
  guess(tab, "Warmth")
  tab.click("Journal")
  expect tab.count(css(".skins")) == 0 and saved_game(tab).skins().is_empty()
}

test "the collection has each skin, newest first, fits a phone and can be reached by the keys" {
  set_time_limit(3m)
  var played = tenth_morning([9, 10])
  for night in 11..=21 {
    pass_a_day(edit played, 3 * night, extras: if 17 <= night <= 20 { [moss][..] } else { [] })
  }

  tab = open_game(played)
  tab.resize(360, 740)
  tab.click("Journal")
  expect tab.texts(css(".skins li")) == ["Whole skin Night 20", "Tattered skin Night 10"]
  expect not tab.overflows_horizontally(css("html"))
  use(tab, "Skins")
}

test "a shed doesn't delay a glimpse, which shows a dull snake and opens the shed's entries" {
  set_time_limit(3m)
  var played = sixth_morning()
  pass_a_day(edit played, 0)
  pass_a_day(edit played, 1, guess: :damp, extras: [moss])
  read_and_care(edit played, extras: [moss, mouse])
  expect played.leave(2)
  tab = open_game(played)
  tab.click("see the glimpse again")
  expect becomes_true(1m, () => caption(tab)[0] == "It settles in front of you")

  // A gray body takes the sunset's color, and is far less red than the sand or a bright snake.
  lived = played.last_night()
  body = film.frame(lived, F64(glimpse.last_tick(lived.steps))).snake else panic("it's there")
  corner = (body.middle() - spot.point(200.0, 125.0)).max(spot.point(0.0, 0.0))
  for link in body.links[4..16] {
    seen = Spot.at((link.place - corner) * 3.2)
    color = color_at(tab, seen.x, seen.y)
    expect Int(color.r) - Int(color.b) < 40
  }

  tab.click("Slip away")
  expect becomes_true(10s, () => tab.is_visible("Morning 9"))
  guess(tab, "Nothing")
  expect tab.texts(css(".trust")) == ["Trust 1 of 6"]
  expect tab.texts(css(".written"))
    == ["You wrote: Nothing. It had an easy night, but the mouse that it left bothered it."]
  tab.click("Journal")
  expect tab.texts(css(".verdict"))[..4] == [
    "Sealed until a glimpse",
    "Well read. It needed nothing. It was shedding.",
    "Well read. It needed damp. It was shedding.",
    "Well read. It needed nothing.",
  ]
}

test "a replay has the skin from the moment that it comes off, and winding back takes it away" {
  set_time_limit(3m)
  var played = tenth_morning([8, 9, 10])
  (tab, cast, end) = (open_game(played), skin_of(played), played.last_night().end())
  morning = along(tab, cast)
  for night in 11..=12 { pass_a_day(edit played, night) }
  save_elsewhere(tab, played)
  replay_night(tab, 10)
  tab.type("Time", "0")
  bare = along(tab, cast)
  tab.type("Time", "{cast.tick - 1}")
  dull = along(tab, cast)
  expect caption(tab)[1] == "Working its skin off"
  tab.type("Time", "{cast.tick}")
  expect along(tab, cast).sum(it => Int(it.r)) > dull.sum(it => Int(it.r))
  tab.type("Time", "{end}")
  expect along(tab, cast) == morning
  tab.type("Time", "{cast.tick - 1}")
  expect along(tab, cast) == dull
  tab.type("Time", "0")
  expect along(tab, cast) == bare
}

test "an added segment is drawn past the tip of the tail" {
  set_time_limit(3m)
  var played = tenth_morning([8, 9, 10])
  for night in 11..=12 { pass_a_day(edit played, night) }
  steps = night_of(played, 11).steps
  rest = steps.find_where(it => it.act == :bask) else panic("it basked")
  (before, tip) = (steps[rest].pose[23].point(), steps[rest].pose[24].point())
  past = Spot.at(tip + (tip - before).normalize_or_zero() * 2.0)

  tab = open_game(played)
  replay_night(tab, 11)
  tab.type("Time", "{12 * (rest + 3)}")
  (longer, middle) = (color_at(tab, past.x, past.y), steps[rest].pose[12])
  body = color_at(tab, middle.x, middle.y)

  // The first of them is the eleventh night's.
  (start, others) = json.encode(played).cut_text(`"segments":1`)
  shorter = start + `"segments":0` + (others else panic("it has a segment"))
  save_elsewhere(tab, json.decode<Game>(shorter))
  expect color_at(tab, past.x, past.y) != longer and color_at(tab, middle.x, middle.y) == body
}
