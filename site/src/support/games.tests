// Games that have been played up to some moment, and the days that they are made of.
import ../rules/almanac
import ../rules/game { Game }
import ../rules/layout { Thing }
import ../rules/night { Night }
import ../rules/raking { Stroke }
import ../rules/spot { Spot }
import ../rules/vitals { Need }

pub const mouse = Thing(:mouse, Spot { x: 390, y: 290 })
pub const moss = Thing(:moss, Spot { x: 690, y: 500 })
pub const first_stroke = Stroke { spots: [Spot { x: 1100, y: 700 }, Spot { x: 1200, y: 700 }] }

// What a keeper who has learned the snake's ways sets out, on a given night.
fn good_things(night: Size) -> List<Thing> {
  var things: List<Thing> = [
    Thing(:brush, Spot { x: 300, y: 400 }),
    Thing(:shelter, Spot { x: 520, y: 210 }),
    Thing(:shelter, Spot { x: 560, y: 590 }),
    Thing(:brush, Spot { x: 800, y: 400 }),
    Thing(:stone, Spot { x: 560, y: 400 }),
    Thing(:dish, Spot { x: 340, y: 540 }),
  ]
  if almanac.sky(night).weather == :bitter { things.push(Thing(:stone, Spot { x: 740, y: 230 })) }
  things
}

// Whether the snake will be shedding tonight, if the keeper leaves with this seed.
pub fn will_shed(game: Game, seed: Int) -> Bool {
  game.last_night().snake_next_dusk(seed).shed is not none
}

// A mouse goes out when the snake will be hungry, which is on the third night after a meal or a
// skin.
pub fn care_well(edit game: Game, extras: [Thing] = []) {
  for _ in 0..game.layout.things.size { game.tend(:remove(0)) }
  for thing in good_things(game.evenings.size) + extras { game.tend(:add(thing)) }
  if game.last_night().snake_at_dawn().hunger >= 360 { game.tend(:add(mouse)) }
}

// Writes a guess, unless the morning has one already, and sets out good care.
pub fn read_and_care(edit game: Game, guess: Need? = none, extras: [Thing] = []) {
  game.write(guess, "")
  care_well(edit game, extras: extras)
}

// Goes on to the next morning with good care.
pub fn pass_a_day(
  edit game: Game,
  seed: Int,
  guess: Need? = none,
  extras: [Thing] = [],
  raked: [Stroke] = [],
) {
  read_and_care(edit game, guess: guess, extras: extras)
  for stroke in raked { game.tend(:rake(stroke)) }
  _ = game.leave(seed)
}

// The morning after an afternoon on which the box was ticked.
pub fn kept_overnight(take game: Game, seed: Int = 2) -> Game {
  game.tend(:keep_tracks(true))
  _ = game.leave(seed)
  game
}

// Plays on with good care, and always this guess, to the morning after the first glimpse.
pub fn to_a_glimpse(take game: Game, guess: Need? = none) -> Game {
  while game.replays == 0 { pass_a_day(edit game, game.evenings.size, guess: guess) }
  game
}

// The guess was Nothing, and nothing has been touched.
pub fn first_afternoon() -> Game {
  var game = Game()
  game.write(none, "")
  game
}

// The extras and the strokes are from the first afternoon.
pub fn second_morning(seed: Int = 1, extras: [Thing] = [], raked: [Stroke] = []) -> Game {
  var game = Game()
  pass_a_day(edit game, seed, extras: extras, raked: raked)
  game
}

// Good care is set out for night 3.
pub fn second_afternoon(seed: Int = 1, raked: [Stroke] = []) -> Game {
  var game = second_morning(seed: seed, raked: raked)
  read_and_care(edit game)
  game
}

// The fourth afternoon, after one cold night and three good ones. The third guess was wrong.
pub fn trusting_game() -> Game {
  var game = Game()
  game.write(:warmth, "Three tight coils")
  for seed in 1..=2 { pass_a_day(edit game, seed) }
  pass_a_day(edit game, 3, guess: :water)
  read_and_care(edit game)
  game
}

// The fifth morning of that game.
pub fn after_glimpse() -> Game { to_a_glimpse(trusting_game()) }

// The sixth morning, after the second meal. A shed begins next if the seed is a multiple of three.
pub fn sixth_morning(seed: Int = 0) -> Game {
  var game = Game()
  for day in 1..=5 { pass_a_day(edit game, seed + day) }
  game
}

// The tenth morning, after a shed that began on the seventh night, with this moss on these nights.
pub fn tenth_morning(moss_nights: [Int], laid: Thing = moss, seed: Int = 0) -> Game {
  var game = sixth_morning(seed: seed)
  for night in 7..=10 {
    pass_a_day(
      edit game,
      3 * (seed + night),
      extras: if moss_nights.has(night) { [laid][..] } else { [] },
    )
  }

  game
}

// A game's night, with any kept tracks under it. Nights count from 1, as they do on the page.
pub fn night_of(game: Game, number: Int) -> Night { Night(game.outset(number - 1)) }
