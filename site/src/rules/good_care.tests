import ./almanac
import ./game { Game }
import ./layout { Thing }
import ./night { Night }
import ./spot { Spot }

pub const mouse = Thing(:mouse, Spot { x: 390, y: 290 })
pub const moss = Thing(:moss, Spot { x: 690, y: 500 })

// What a keeper who has learned the snake's ways sets out, on a given night.
fn good_things(night: Size) -> List<Thing> {
  var things: List<Thing> = [
    Thing(:brush, Spot { x: 300, y: 400 }),
    Thing(:shelter, Spot { x: 520, y: 210 }),
    Thing(:shelter, Spot { x: 560, y: 590 }),
    Thing(:brush, Spot { x: 800, y: 400 }),
    Thing(:stone, Spot { x: 560, y: 400 }),
    Thing(:dish, Spot { x: 340, y: 540 }),
  ]
  if almanac.sky(night).weather == :bitter { things.push(Thing(:stone, Spot { x: 740, y: 230 })) }
  things
}

// Whether the snake will be shedding tonight, if the keeper leaves with this seed.
pub fn will_shed(game: Game, seed: Int) -> Bool {
  Night(game.last_evening()).snake_next_dusk(seed).shed is not none
}

// A mouse goes out when the snake will be hungry, which is on the third night after a meal or a
// skin.
pub fn care_well(edit game: Game, extras: [Thing] = []) {
  for _ in 0..game.layout.things.size { game.tend(:remove(0)) }
  for thing in good_things(game.evenings.size) + extras { game.tend(:add(thing)) }
  if Night(game.last_evening()).snake_at_dawn().hunger >= 360 { game.tend(:add(mouse)) }
}

// Reads this morning as Nothing, and goes on to the next with good care.
pub fn pass_a_day(edit game: Game, seed: Int, extras: [Thing] = []) {
  game.write(none, "")
  care_well(edit game, extras: extras)
  _ = game.leave(seed)
}

// The sixth morning, after the second meal. A shed begins next if the seed is a multiple of three.
pub fn sixth_morning(seed: Int = 0) -> Game {
  var game = Game()
  for day in 1..=5 { pass_a_day(edit game, seed + day) }
  game
}

// The tenth morning, after a shed that began on the seventh night, with this moss on these nights.
pub fn tenth_morning(moss_nights: [Int], laid: Thing = moss, seed: Int = 0) -> Game {
  var game = sixth_morning(seed: seed)
  for night in 7..=10 {
    pass_a_day(
      edit game,
      3 * (seed + night),
      extras: if moss_nights.has(night) { [laid][..] } else { [] },
    )
  }

  game
}
