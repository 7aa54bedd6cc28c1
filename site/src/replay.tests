// Watching a past night again.
import test_tabs { BrowserTab, TestColor, css, wait }
import ./rules/game { Game }
import ./rules/raking { Stroke }
import ./rules/spot { Spot }
import ./support/games { after_glimpse, night_of, second_morning, to_a_glimpse }
import ./support/page { caption, color_at, colors_at, drag, replay_night }
import ./support/pinned { with_a_skin }
import ./support/store { open_game, open_save, save_elsewhere, saved_game }

with test_tabs

// The colors along a line that crosses three trails and a coil of the first night.
fn transect(tab: BrowserTab) -> List<TestColor> {
  List.filled_by(24, i => color_at(tab, 545, 140 + 15 * i))
}

test "a replay ends on the very sand that was read, however it's wound, and whatever has moved since" {
  set_time_limit(3m)
  tab = open_game(Game())
  morning = transect(tab)
  save_elsewhere(tab, after_glimpse())
  expect transect(tab) != morning

  tab.click("replay the nights")
  tab.click("Replay night 1")
  last = tab.attribute("Time", "max") else panic("the slider has an end")
  tab.type("Time", last)
  expect transect(tab) == morning
  tab.type("Time", "300")
  expect transect(tab) != morning
  tab.type("Time", last)
  expect transect(tab) == morning
}

test "a raked night's replay ends on its own morning, and has the tracks on top before then" {
  set_time_limit(3m)
  all_over = List.filled_by(9, row => Stroke {
    spots: [Spot.nearest(0, 40 + 90 * row), Spot.nearest(1279, 40 + 90 * row)],
  })

  (raked, level) = (second_morning(raked: all_over), second_morning())
  lived = raked.last_night()
  rest = lived.steps.first_where(it => it.act == :lounge) else panic("it rested")
  hollow = [6, 12, 18].map(joint => rest.pose[joint])
  untrodden = List.filled_by(4, i => Spot.nearest(1200, 60 + 3 * i))

  tab = open_game(raked)
  morning = transect(tab) + colors_at(tab, hollow + untrodden)
  save_elsewhere(tab, to_a_glimpse(raked))
  replay_night(tab, 2)
  tab.type("Time", "{lived.end()}")
  expect transect(tab) + colors_at(tab, hollow + untrodden) == morning

  // Half way through the night, taking the raking away changes the bare sand, and not the hollow.
  tab.type("Time", "{lived.end() / 2}")
  (in_hollow, on_bare_sand) = (colors_at(tab, hollow), colors_at(tab, untrodden))
  save_elsewhere(tab, to_a_glimpse(level))
  expect colors_at(tab, hollow) == in_hollow
  expect colors_at(tab, untrodden) != on_bare_sand
}

test "a replay tells the time, and how the snake felt" {
  set_time_limit(2m)
  tab = open_game(after_glimpse())
  replay_night(tab, 1)
  tab.type("Time", "1")
  expect caption(tab) == ["Night 1 8:00 pm", "Asleep under the ledge"]
  expect tab.texts(css(".gauges dd")) == ["26.0 °C", "42%", "20%", "0%"]

  // After ten strides on sand at 20.3 °C, the body is at 20.3 + 5.7 * (23 / 24) ^ 10.
  tab.type("Time", "120")
  expect caption(tab) == ["Night 1 8:10 pm", "Traveling easily"]
  expect tab.texts(css(".gauges dd"))[..3] == ["24.1 °C", "43%", "20%"]
}

test "a replay draws the snake where it was" {
  set_time_limit(2m)
  tab = open_game(after_glimpse())
  replay_night(tab, 1)
  steps = Game().last_night().steps
  drink = steps.find_where(it => it.act == :drink) else panic("it drank")
  head = steps[drink].pose[0]

  // Its pale head hides the water, where two steps earlier it didn't.
  tab.type("Time", "{12 * drink - 12}")
  water = color_at(tab, head.x, head.y)
  tab.type("Time", "{12 * drink + 12}")
  expect color_at(tab, head.x, head.y).r > water.r + 50
}

test "a replay plays, pauses and stops at dawn, and the enclosure can't be changed meanwhile" {
  set_time_limit(3m)
  var played = after_glimpse()
  played.write(none, "")
  tab = open_game(played)
  replay_night(tab, 2)
  wait(2s)
  tab.click("Pause")
  paused = tab.value("Time")
  drag(tab, (560, 400), (1000, 600))
  wait(1s)
  expect paused != "0" and tab.value("Time") == paused and saved_game(tab) == played

  last = night_of(played, 2).end()
  tab.type("Time", "{last - 60}")
  tab.click("Faster")
  tab.click("Play")
  wait(2s)
  expect tab.value("Time") == "{last}" and tab.is_visible("Play")
  tab.click("Today")
  expect caption(tab)[0] == "Make ready for tonight"
}

test "Closer zooms in and out until the night's end, and Play there starts it again" {
  set_time_limit(3m)
  tab = open_save(with_a_skin)
  replay_night(tab, 1)
  tab.type("Time", "300")
  wide = transect(tab)
  tab.click("Closer")
  expect transect(tab) != wide
  tab.click("Closer")
  expect transect(tab) == wide

  expect tab.attribute("Time", "max") == "1716"
  tab.type("Time", "1716")
  at_dawn = transect(tab)
  tab.click("Closer")
  expect tab.attribute("Closer", "aria-pressed") == "true" and transect(tab) == at_dawn
  tab.click("Play")
  expect caption(tab)[0] == "Night 1 8:00 pm" and tab.is_visible("Pause")
}
