// What one tab does when the game changes in another.
import test_tabs { open_tab, wait }
import ./rules/game { Game }
import ./rules/raking { Stroke }
import ./rules/spot { Spot }
import ./support/games {
  after_glimpse, first_afternoon, pass_a_day, second_afternoon, trusting_game,
}
import ./support/page {
  box, caption, click_at, drag, open_afternoon, pass_the_night, point_at, replay_night,
}
import ./support/store { open_game, save_elsewhere, saved_game }

with test_tabs

test "a thing stays selected when another tab puts a different one away" {
  set_time_limit(2m)
  tab = open_afternoon()
  var played = saved_game(tab)
  click_at(tab, 1030, 190)
  played.tend(:remove(0))
  save_elsewhere(tab, played)
  tab.press("delete")
  expect saved_game(tab).layout.things.map(it => it.kind) == [:shelter, :brush, :dish]
}

test "a replay that's closed by starting over elsewhere doesn't open again by itself" {
  set_time_limit(2m)
  tab = open_game(after_glimpse())
  replay_night(tab, 2)
  save_elsewhere(tab, Game())
  save_elsewhere(tab, after_glimpse())
  expect caption(tab)[0] == "It came out in the night"
}

test "a glimpse doesn't go on into a night that hasn't earned one" {
  set_time_limit(2m)
  var played = after_glimpse()
  tab = open_game(played)
  tab.click("see the glimpse again")
  played.write(none, "")
  _ = played.leave(5)
  save_elsewhere(tab, played)
  expect caption(tab)[0] == "It came out in the night" and tab.is_visible("Morning 6")
}

type Opened = lens | selection | replay | glimpse

// The same time of day, after a different night. That's either the next, or one in another game.
fn after_another_night(played: Game, is_same_game: Bool) -> Game {
  var other = if is_same_game { copy played } else { trusting_game() }
  other.write(none, "")
  _ = other.leave(77)
  if played.has_read() { other.write(none, "") }
  other
}

test "whatever is open is put away when the night that it belongs to is replaced" {
  set_time_limit(5m)
  opened = each(Opened.all)
  var played = after_glimpse()
  if opened == :selection { played.write(none, "") }
  tab = open_game(played)
  at_rest = caption(tab)
  for is_same_game in [true, false] {
    save_elsewhere(tab, played)
    match opened {
      :lens => tab.click("Follow the trail")
      :selection => tab.click("Select next")
      :glimpse => tab.click("see the glimpse again")
      :replay => replay_night(tab, 2)
    }

    expect caption(tab) != at_rest
    save_elsewhere(tab, after_another_night(played, is_same_game))
    expect caption(tab) == at_rest
  }
}

test "a tab that has fallen behind doesn't file its guess under a night that it never showed" {
  set_time_limit(2m)
  tab = open_game(Game())
  tab.click("Warmth")
  save_elsewhere(tab, after_glimpse(), is_heard: false)
  tab.click("Write it down")
  expect saved_game(tab) == after_glimpse() and tab.is_visible("Morning 5")
}

test "any chore from a tab that has fallen behind only brings it up to date" {
  set_time_limit(5m)
  chore = each("Put away", "Undo raking", "Add mouse", "Leave for the night")
  stroke = Stroke { spots: [Spot { x: 900, y: 700 }, Spot { x: 1000, y: 700 }] }
  var played = first_afternoon()
  played.tend(:rake(stroke))
  tab = open_game(played)
  if chore == "Put away" { tab.click("Select next") }

  var later = after_another_night(played, is_same_game: true)
  later.tend(:rake(stroke))
  save_elsewhere(tab, later, is_heard: false)
  tab.click(chore)
  expect saved_game(tab) == later and tab.is_visible("Afternoon 2")
}

test "a reload in the night, or a second tab, wakes to the same morning" {
  set_time_limit(2m)
  tab = open_afternoon()
  other = open_tab("/")
  tab.set_frame_rate(2)
  tab.click("Leave for the night")
  wait(500ms)
  tab.reload()
  expect tab.is_visible("Morning 2") and other.is_visible("Morning 2")
}

test "two tabs that tend at once both count, and a drag that outlasts the day changes nothing" {
  set_time_limit(2m)
  tab = open_afternoon()
  other = open_tab("/")
  point_at(tab, 1000, 750)
  tab.pointer_down()
  point_at(tab, 1250, 750)
  drag(other, (200, 60), (400, 60))
  tab.pointer_up()
  other.click("Add mouse")
  var expected = saved_game(tab)
  expect expected.raking.size == 2 and expected.layout.things.size == 6

  point_at(tab, 1030, 190)
  tab.pointer_down()
  point_at(tab, 700, 120)
  pass_the_night(other)
  tab.pointer_up()
  _ = expected.leave(saved_game(tab).last_evening().seed)
  expect saved_game(tab) == expected and tab.is_visible("Morning 2")
}

test "two tabs share the box, and a tick in one that has fallen behind only brings it up to date" {
  set_time_limit(3m)
  tab = open_game(second_afternoon())
  other = open_tab("/")
  tab.click(box)
  expect other.is_checked(box)
  other.click(box)
  expect not tab.is_checked(box) and saved_game(tab) == second_afternoon()

  var later = second_afternoon()
  pass_a_day(edit later, 2)
  later.write(none, "")
  other.close()
  save_elsewhere(tab, later, is_heard: false)
  tab.click(box)
  expect saved_game(tab) == later and tab.is_visible("Afternoon 3") and not tab.is_checked(box)
}
