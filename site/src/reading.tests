// The lens and the trail.
import json
import test_tabs { open_tab }
import ./rules/game { Game }
import ./support/page { caption, click_at, color_at }
import ./support/pinned { with_a_skin }
import ./support/store { open_game }

with test_tabs

test "picking a mark describes it, and picking it again or bare sand puts the lens away" {
  set_time_limit(2m)
  tab = open_tab("/")
  unread = caption(tab)
  for (x, y) in [(950, 150), (300, 720)] {
    click_at(tab, 950, 150)
    expect caption(tab)[0].starts_with("Tight spiral")

    // The lens magnifies the coil, which pushes the edge of the stone beside it out of the way.
    expect color_at(tab, 992, 185).g > 130
    click_at(tab, x, y)
    expect caption(tab) == unread and color_at(tab, 992, 185).g < 130
  }
}

test "the trail can be followed from the den, in either direction" {
  set_time_limit(2m)
  tab = open_tab("/")
  tab.click("Follow the trail")
  expect caption(tab) == [
    "Even strides mark 1 of 15",
    "The tracks are clean and regular, each with its hook. 12 strides of 17 cm.",
  ]
  tab.click("Follow the trail")
  expect caption(tab)[0] == "Loose S mark 2 of 15"
  tab.click("Previous mark")
  tab.click("Previous mark")
  expect caption(tab)[0] == "Cramped strides mark 15 of 15"
}

fn pinned_tenth_morning() -> Game {
  later = json.decode<Game>(with_a_skin)
  text = json.fill(
    `{"evenings": ?, "readings": ?, "layout": ?, "replays": 9}`,
    later.evenings[..10],
    later.readings[..9],
    later.layout,
  )
  json.decode<Game>(text)
}

test "the lens counts halting strides, and offers a whole skin" {
  set_time_limit(2m)
  tab = open_game(pinned_tenth_morning())
  tab.click("Follow the trail")
  expect caption(tab) == [
    "Halting strides mark 1 of 17",
    "The tracks are pitted, and come in close pairs. 1 stride of up to 26 cm.",
  ]
  for _ in 2..=7 { tab.click("Follow the trail") }
  expect caption(tab)[0].ends_with("mark 7 of 17")
  expect caption(tab)[1].ends_with(" 9 strides of up to 26 cm.")
  for _ in 8..=16 { tab.click("Follow the trail") }
  expect caption(tab) == [
    "Whole skin mark 16 of 17",
    "The snake worked its old skin off here. It came away in one piece. "
      + "Write your guess, and it's yours to keep.",
  ]
}
