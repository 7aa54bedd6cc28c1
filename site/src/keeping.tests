// Keeping the tracks, as the keeper sees it.
import test_tabs { BrowserTab, TestColor, css, wait }
import ./rules/clue { Clues }
import ./rules/game { Game }
import ./rules/night { Night }
import ./rules/spot { Spot }
import ./words
import ./support/games {
  first_stroke, kept_overnight, night_of, pass_a_day, read_and_care, second_afternoon, to_a_glimpse,
}
import ./support/hard_nights { morning_after }
import ./support/page {
  box, caption, click_at, color_at, colors_at, drag, guess, older, pass_the_night, replay_night,
  trail, use,
}
import ./support/pinned { before_keeping }
import ./support/store { open_game, open_save, save_elsewhere, saved_game }

with test_tabs

const needs_leveling = "The sand needs leveling tonight."
const raking_words = "Rake any pattern that you like. It'll lie under tonight's tracks, and "
const leveled_words = raking_words + "the rest is leveled as you go."
const kept_words = raking_words + "nothing is leveled as you go."

// Whether any mark of a night comes close enough to a place to change its color.
fn comes_near(lived: Night, place: Spot) -> Bool {
  lived.marks().any(it => it.to.is_within(it.radius + 14, place))
}

// The joints of each Loose S that a night left.
fn loose_esses(lived: Night) -> List<List<Spot>> {
  Clues(lived).all.filter(it => it.act == :lounge).map(it => lived.steps[it.last].pose)
}

// Some places where one night left prints, and the other never came near.
fn only_in(lived: Night, other: Night) -> List<Spot> {
  things = other.evening.habitat.layout.things
  places = lived.marks()
    .map(it => it.to)
    .filter(
      place => not comes_near(other, place) and not things.any(it => it.spot.is_within(90, place))
    )
  expect places.size >= 8
  List.filled_by(8, i => places[i * places.size / 8])
}

// The colors that another game would have at these places.
fn colors_in(played: Game, places: [Spot]) -> List<TestColor> {
  tab = open_game(played, browser: "another")
  colors = colors_at(tab, places)
  tab.close()
  colors
}

fn names_in(lived: Night) -> List<Text> { Clues(lived).all.map(it => words.clue_name(it)) }

// Ticks the box on the second afternoon, and looks over the third morning.
fn expect_both_nights(tab: BrowserTab) {
  expect tab.is_enabled(box) and not tab.is_checked(box) and tab.is_visible(leveled_words)
  afternoon = saved_game(tab)
  tab.click(box)
  expect tab.is_checked(box) and tab.is_visible(kept_words)
  pass_the_night(tab)
  expect tab.is_visible("Morning 3")

  (second, third) = (afternoon.last_night(), saved_game(tab).last_night())
  var leveled = copy afternoon
  _ = leveled.leave(third.evening.seed)
  (old_tracks, new_tracks) = (only_in(second, third), only_in(third, second))
  expect colors_at(tab, old_tracks) == colors_in(afternoon, old_tracks)
  expect colors_at(tab, old_tracks) != colors_in(leveled, old_tracks)
  expect colors_at(tab, new_tracks) == colors_in(leveled, new_tracks)
  expect colors_at(tab, new_tracks) != colors_in(afternoon, new_tracks)

  untouched = loose_esses(second).first_where(pose => not pose.any(it => comes_near(third, it)))
    else panic("the third night missed a Loose S")
  expect colors_at(tab, untouched[8..16]) == colors_in(afternoon, untouched[8..16])
  click_at(tab, untouched[12].x, untouched[12].y)
  expect caption(tab)[0].starts_with("Loose S mark") and caption(tab)[1].starts_with(older)
}

test "a ticked box leaves both nights' tracks, and the lens finds an older Loose S" {
  set_time_limit(3m)
  expect_both_nights(open_game(second_afternoon()))
}

test "a game from before there was a box has it too" {
  set_time_limit(3m)
  expect_both_nights(open_save(before_keeping))
}

test "the trail takes the older night's marks, then last night's, and starts again" {
  set_time_limit(3m)
  played = kept_overnight(second_afternoon())
  marks = trail(open_game(played))
  last_night = names_in(Night.on_level_sand(played.last_evening()))
  expect last_night.has("Scuffle") and marks.size > last_night.size
  expect marks[marks.size - last_night.size..] == last_night.map(it => (copy it, false))

  // The older ones are in the second night's order, less any that have been covered.
  var to_come = names_in(night_of(played, 2))
  for (name, is_older) in marks[..marks.size - last_night.size] {
    expect is_older
    to_come.remove_range(0, (to_come.find(name) else panic("it comes later")) + 1)
  }
}

test "both rakings stay, and the lens doesn't find a Loose S that was raked over" {
  set_time_limit(3m)
  afternoon = second_afternoon(raked: [first_stroke])
  tab = open_game(afternoon)
  first_raking = List.filled_by(4, i => Spot.nearest(1150, 700 + 3 * i))
  rest =
    Clues(afternoon.last_night()).all.last_where(it => it.act == :lounge) else panic("it rested")
  pose = afternoon.last_night().steps[rest.last].pose
  way = (pose[24].point() - pose[0].point()).normalize_or_zero()
  (from, to) = (Spot.at(pose[0].point() - way * 20.0), Spot.at(pose[24].point() + way * 20.0))
  drag(tab, (from.x, from.y), (to.x, to.y))
  raked = saved_game(tab)
  expect pose.all(joint => raked.raking[0].marks().any(it => it.covers(joint.x, joint.y)))
  tab.click(box)
  pass_the_night(tab)

  third = saved_game(tab).last_night()
  second_raking = pose.filter(it => not comes_near(third, it))
  expect second_raking.size > 0
  for places in [first_raking, second_raking] {
    expect colors_at(tab, places) == colors_in(raked, places)
    expect colors_at(tab, places) != colors_in(second_afternoon(), places)
  }

  click_at(tab, pose[12].x, pose[12].y)
  expect not caption(tab)[0].starts_with("Loose S")
  expect not Clues(third).all.any(it => it.is_kept and it.first == rest.first)
  unraked = kept_overnight(afternoon, seed: third.evening.seed).last_night()
  expect Clues(unraked).all.any(it => it.is_kept and it.first == rest.first)
}

test "the box is disabled after a kept night, whose sand is then leveled, and it comes back unticked" {
  set_time_limit(3m)
  played = kept_overnight(second_afternoon())
  tab = open_game(played)
  guess(tab, "Nothing")
  expect tab.texts(css(".trust")) == ["Trust 4 of 6"]
  expect tab.is_disabled(box) and not tab.is_checked(box)
  expect tab.is_visible(needs_leveling) and tab.is_visible(leveled_words)
  pass_the_night(tab)

  fourth = Night.on_level_sand(saved_game(tab).last_evening())
  places = only_in(night_of(played, 2), fourth) + only_in(night_of(played, 3), fourth)
  expect colors_at(tab, places) == colors_in(morning_after(fourth.evening), places)
  expect colors_at(tab, places) != colors_in(played, places)
  expect trail(tab) == names_in(fourth).map(it => (copy it, false))
  guess(tab, "Nothing")
  expect tab.is_enabled(box) and not tab.is_checked(box) and not tab.is_visible(needs_leveling)
}

test "the box can be ticked by keyboard, outlasts a reload, and can be unticked again" {
  set_time_limit(3m)
  var played = second_afternoon()
  tab = open_game(played)
  use(tab, box, key: "space")
  tab.reload()
  expect tab.is_checked(box)
  use(tab, box, key: "space")
  expect not tab.is_checked(box) and tab.is_visible(leveled_words)
  pass_the_night(tab)
  _ = played.leave(saved_game(tab).last_evening().seed)
  expect saved_game(tab) == played
  leveled = Night.on_level_sand(played.last_evening())
  expect trail(tab) == names_in(leveled).map(it => (copy it, false))
}

test "the box is above the way out, and fits a phone" {
  set_time_limit(2m)
  tab = open_game(kept_overnight(second_afternoon()))
  tab.resize(320, 640)
  guess(tab, "Nothing")
  expect tab.is_visible(needs_leveling) and not tab.overflows_horizontally(css("html"))
  expect tab.bounding_box(box).y < tab.bounding_box("Leave for the night").y
}

test "no board crosses the sand on an evening when the tracks are kept" {
  set_time_limit(2m)
  is_kept = each(true, false)
  tab = open_game(second_afternoon())
  if is_kept { tab.click(box) }
  tab.set_frame_rate(4)
  tab.click("Leave for the night")

  // The board is dark, and this strip along the top is bare sand.
  wait(750ms)
  expect List.filled_by(60, i => color_at(tab, 200 + 15 * i, 40)).any(it => it.r < 150) != is_kept
}

test "a kept night's replay has the older tracks from dusk, and ends on that morning's sand" {
  set_time_limit(3m)
  played = kept_overnight(second_afternoon(raked: [first_stroke]))
  (second, third) = (night_of(played, 2), night_of(played, 3))
  kept = only_in(second, third) + List.filled_by(4, i => Spot.nearest(1150, 700 + 3 * i))
  places = kept + List.filled_by(24, i => Spot.nearest(700, 140 + 20 * i))
  tab = open_game(to_a_glimpse(played))
  replay_night(tab, 3)
  tab.type("Time", "{third.end()}")
  expect colors_at(tab, places) == colors_in(played, places)

  tab.type("Time", "0")
  at_dusk = colors_at(tab, kept)
  var leveled = second_afternoon(raked: [first_stroke])
  _ = leveled.leave(2)
  save_elsewhere(tab, to_a_glimpse(leveled))
  expect caption(tab)[0] == "Night 3 8:00 pm" and colors_at(tab, kept) != at_dusk
}

test "a glimpse begins on the kept sand" {
  set_time_limit(3m)
  var afternoon = kept_overnight(second_afternoon())
  pass_a_day(edit afternoon, 3)
  read_and_care(edit afternoon)
  (kept, leveled) = (kept_overnight(afternoon, seed: 4), to_a_glimpse(afternoon))
  places = only_in(night_of(kept, 4), night_of(kept, 5))
  seen = [kept, leveled].map(played => {
    expect played.replays == 4
    tab = open_game(played)
    tab.click("see the glimpse again")
    expect caption(tab)[0] == "Keep still"
    colors = colors_at(tab, places)
    tab.close()
    colors
  })

  expect seen[0] != seen[1]
}
