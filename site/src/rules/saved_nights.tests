// A saved night is worked out again for its replay. So a change that fails one of these would also
// rewrite the nights in people's journals. Make it in a new edition, and add rows for that.
import json
import ./act { Act }
import ./edition { Edition }
import ./game { Game }
import ./habitat { Moon, Weather }
import ./night { Evening, Night }
import ../support/games { night_of, second_afternoon }
import ../support/pinned { before_keeping, game_before_shedding }
import ../support/sample_nights { sample_nights, sample_sheds }

// All that a replay shows of a night: the body, the gauges, the things and the sand.
fn facts_of(lived: Night) -> List<Int> {
  var facts = List<Int>()
  for step in lived.steps {
    facts += [Int(step.act), step.minute]
    facts += [step.snake.heat, step.snake.thirst, step.snake.hunger, step.snake.fear]
    for joint in step.pose { facts += [joint.x, joint.y] }
  }

  for thing in lived.layout_at(lived.end()).things { facts += [Int(thing.kind), thing.water] }
  if lived.skin() is some(cast) { facts += [Int(cast.condition), cast.tick] }
  for print in lived.prints { facts.push(print.tick) }
  for mark in lived.sand_at(lived.end()) {
    facts += [mark.from.x, mark.from.y, mark.to.x, mark.to.y]
    facts += [mark.radius, mark.depth, Int(mark.texture)]
  }

  facts
}

fn checksum_of(nights: [Night]) -> Int {
  var sum = 0
  for lived in nights {
    for fact in facts_of(lived) { sum = (sum * 8191 + fact) % 1_000_000_007 }
  }

  sum
}

fn checksum(edition: Edition, weather: Weather, moon: Moon) -> Int {
  checksum_of(sample_nights(weather, moon, edition: edition))
}

test checksum {
  :first, :bitter, :dark  => 177559335
  :first, :bitter, :half  => 899130149
  :first, :bitter, :full  => 71077538
  :first, :cool, :dark    => 329214888
  :first, :cool, :half    => 609886176
  :first, :cool, :full    => 855088528
  :first, :mild, :dark    => 273370142
  :first, :mild, :half    => 931463327
  :first, :mild, :full    => 302040741
  :first, :hot, :dark     => 829437541
  :first, :hot, :half     => 40434544
  :first, :hot, :full     => 193155342
  :second, :bitter, :dark => 177559335
  :second, :bitter, :half => 899130149
  :second, :bitter, :full => 71077538
  :second, :cool, :dark   => 329214888
  :second, :cool, :half   => 609886176
  :second, :cool, :full   => 855088528
  :second, :mild, :dark   => 273370142
  :second, :mild, :half   => 931463327
  :second, :mild, :full   => 302040741
  :second, :hot, :dark    => 829437541
  :second, :hot, :half    => 40434544
  :second, :hot, :full    => 193155342
  :third, :bitter, :dark  => 177559335
  :third, :bitter, :half  => 899130149
  :third, :bitter, :full  => 71077538
  :third, :cool, :dark    => 329214888
  :third, :cool, :half    => 609886176
  :third, :cool, :full    => 855088528
  :third, :mild, :dark    => 273370142
  :third, :mild, :half    => 931463327
  :third, :mild, :full    => 302040741
  :third, :hot, :dark     => 829437541
  :third, :hot, :half     => 40434544
  :third, :hot, :full     => 193155342
}

fn shed_checksum(weather: Weather, moon: Moon) -> Int { checksum_of(sample_sheds(weather, moon)) }

test shed_checksum {
  :bitter, :dark => 139761496
  :bitter, :half => 522627695
  :bitter, :full => 88309868
  :cool, :dark   => 35838260
  :cool, :half   => 270463414
  :cool, :full   => 551668087
  :mild, :dark   => 33948502
  :mild, :half   => 241801214
  :mild, :full   => 553110526
  :hot, :dark    => 261123060
  :hot, :half    => 127757975
  :hot, :full    => 787959108
}

test "the pinned nights have each thing that the snake can do, many times over" {
  set_time_limit(2m)
  var nights_with = List.filled(Act.all.size, 0)
  for weather in Weather.all {
    for lived in sample_nights(weather, :full) + sample_sheds(weather, :full) {
      for doing in Act.all.filter(it => lived.times(it) > 0) { nights_with[Int(doing)] += 1 }
    }
  }

  expect nights_with.all(it => it >= 5)
}

// This was saved before evenings had an edition. The first missed the warm sand by these stones.
const old_save = `{"habitat": {"sky": {"weather": "bitter", "moon": "dark"}, "layout": {"things": [`
  + `{"kind": "stone", "spot": {"x": 628, "y": 119}, "water": 0}, `
  + `{"kind": "stone", "spot": {"x": 421, "y": 578}, "water": 0}]}}, "raking": [], `
  + `"snake": {"heat": 2600, "thirst": 0, "hunger": 0, "fear": 0}, "seed": 1}`

test "a night that was saved by an earlier edition is replayed by that one" {
  saved = json.decode<Evening>(old_save)
  expect Night.on_level_sand(saved).unmet_needs().has(:warmth)
    and checksum_of([Night.on_level_sand(saved)]) == 139908709
  expect checksum_of([Night.on_level_sand(Evening { ..saved, edition: :second })]) == 85476367
}

test "a game from before there were sheds has the same trust, verdicts and replays" {
  older = game_before_shedding()
  expect older.trust == 2 and older.replays == 7
  expect older.readings.map(it => it.is_right()) == [false] + List.filled(7, true)
  expect older.readings.map(it => it.trust_earned()) == [0] + List.filled(7, 2)
  expect checksum_of(List.filled_by(older.evenings.size, i => night_of(older, i + 1))) == 598294600
}

test "good care reaches the same second afternoon as it did before tracks could be kept" {
  expect second_afternoon() == json.decode<Game>(before_keeping)
}
