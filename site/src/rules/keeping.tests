// Leaving the tracks for another night.
import json
import ./game { Game }
import ./night { Evening }
import ./raking { Stroke }
import ./spot { Spot }
import ../support/games { first_stroke, kept_overnight, pass_a_day, second_afternoon }

const second_stroke = Stroke { spots: [Spot { x: 200, y: 300 }, Spot { x: 900, y: 300 }] }

test "a kept night begins on last night's raking, last night's tracks and today's raking" {
  var game = second_afternoon(raked: [first_stroke])
  game.tend(:rake(second_stroke))
  at_dusk = first_stroke.marks() + game.last_night().marks() + second_stroke.marks()
  lived = kept_overnight(game).last_night()
  expect lived.sand_at(0) == at_dusk and lived.sand_at(lived.end()) == at_dusk + lived.marks()
}

test "keeping the tracks changes neither the snake's moves nor the trust" {
  seed = each(1..=6) * 100
  var leveled = second_afternoon(seed: seed)
  var kept = kept_overnight(leveled, seed: seed + 1)
  _ = leveled.leave(seed + 1)
  expect kept.last_night().steps == leveled.last_night().steps
  expect kept.last_night().times(:feed) == 1 and kept.layout == leveled.layout
  kept.write(none, "")
  leveled.write(none, "")
  expect kept.trust == 4 and leveled.trust == 4
}

test "the sand is leveled after a kept night, and can be kept again after that" {
  var game = kept_overnight(second_afternoon(raked: [first_stroke]))
  game.write(none, "")
  game.tend(:keep_tracks(true))
  expect game.needs_leveling() and not game.keeps_tracks
  _ = game.leave(3)
  lived = game.last_night()
  expect lived.sand_at(lived.end()) == lived.marks()

  game.write(none, "")
  expect not game.needs_leveling() and not game.keeps_tracks
  expect kept_overnight(game).last_night().sand_at(0) == lived.marks()
}

test "a box that's ticked in the morning, or ticked and then unticked, changes nothing" {
  var game = Game()
  game.tend(:keep_tracks(true))
  expect game == Game()

  game = second_afternoon()
  for is_wanted in [true, false] { game.tend(:keep_tracks(is_wanted)) }
  expect game == second_afternoon()
}

test "kept tracks are saved, and a leveled night takes no more room than it did" {
  var game = kept_overnight(second_afternoon())
  pass_a_day(edit game, 3)
  game.write(none, "")
  game.tend(:keep_tracks(true))
  expect json.decode<Game>(json.encode(game)) == game
  expect game.evenings.map(it => json.encode(it).contains("keeps_tracks"))
    == [false, false, true, false]
}

test "a save with tracks under its first night, or three nights' in the sand, is refused" {
  game = kept_overnight(second_afternoon())
  evening = game.evenings[each(0, 1)]
  changed = json.encode(Evening { ..evening, keeps_tracks: true })
  expect json.try_decode<Game>(json.encode(game).replace(json.encode(evening), changed)) is none
}
