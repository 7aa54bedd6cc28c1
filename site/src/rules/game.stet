// The keeper's days: reading the sand, tending the enclosure, and earning the snake's trust.
import json { Json }
import ./almanac
import ./edition { latest_edition }
import ./entry { Reading }
import ./habitat { Habitat }
import ./layout { Layout, Thing, full_dish }
import ./night { Evening, Night, Outset }
import ./raking { Stroke }
import ./shed { Condition }
import ./spot { Spot }
import ./vitals { Need }

pub const full_trust = 6

pub type Trust = Int where 0 <= it <= full_trust

pub type Chore =
  | add(Thing)
  | move(index: Int, to: Spot)
  | remove(index: Int)
  | refill
  | rake(Stroke)
  | undo_raking
  | keep_tracks(Bool)

pub type Game {
  // Every night so far, and the readings of them, in the same order.
  pub readonly evenings: List<Evening>,
  pub readonly readings: List<Reading> = [],
  // The enclosure as it stands today.
  pub readonly layout: Layout,
  pub readonly raking: List<Stroke> = [],
  pub readonly keeps_tracks: Bool = false,
  pub readonly trust: Trust = 0,
  // How many nights, from the first, can be replayed.
  pub readonly replays: Size = 0,
}
  // Only last night can be unread, and no night is replayed before it has been read.
  claim @evenings.size > 0 and @evenings.size - 1 <= @readings.size <= @evenings.size
  claim @replays <= @readings.size
  // The tracks are kept only from an afternoon, and the sand never holds more than two nights'.
  claim if @keeps_tracks {
    @readings.size == @evenings.size and not @evenings[@evenings.size - 1].keeps_tracks
  }
  claim every index, evening in @evenings {
    if evening.keeps_tracks { index > 0 and not @evenings[index - 1].keeps_tracks }
  }
  // No move, not even one that's added later, rewrites the journal or closes a replay.
  claim every pub method {
    @evenings.size >= old @evenings.size
      and @evenings[..old @evenings.size] == old @evenings
      and @readings.size >= old @readings.size
      and @readings[..old @readings.size] == old @readings
      and @replays >= old @replays
  }

pub Game is Json

pub fn Game.new() -> Game {
  first = almanac.first_evening()
  Game { evenings: [first], layout: layout_after(first) }
}

fn layout_after(evening: Evening) -> Layout {
  night = Night.on_level_sand(evening)
  night.layout_at(night.end())
}

pub fn Game.last_evening(self) -> Evening { @evenings[@evenings.size - 1] }

// What a night is worked out from. The morning, the glimpse and the replays all get theirs here.
pub fn Game.outset(self, index: Int) -> Outset {
  require 0 <= index < @evenings.size
  claim result.evening == @evenings[index]
  claim (result.kept is not none) == @evenings[index].keeps_tracks
  claim if result.kept is some(before) {
    before == @evenings[index - 1] and not before.keeps_tracks
  }

  evening = @evenings[index]
  Outset { evening, kept: if evening.keeps_tracks { @evenings[index - 1] } else { none } }
}

pub fn Game.last_outset(self) -> Outset { @outset(@evenings.size - 1) }

pub fn Game.last_night(self) -> Night {
  claim result.evening == @last_evening() and result.kept == @outset(@evenings.size - 1).kept

  Night(@last_outset())
}

pub fn Game.needs_leveling(self) -> Bool { @last_evening().keeps_tracks }

pub fn Game.has_read(self) -> Bool { @readings.size == @evenings.size }

pub fn Game.was_glimpsed_last_night(self) -> Bool {
  0 < @replays and @replays == @evenings.size - 1
}

pub fn Game.tonight(self) -> Habitat {
  Habitat { layout: @layout, sky: almanac.sky(@evenings.size) }
}

// What to replay a night from, if that has been earned.
pub fn Game.replay(self, index: Int) -> Outset? {
  claim (result is not none) == (0 <= index < @replays)
  claim if result is some(outset) { index < @readings.size and outset == @outset(index) }

  if 0 <= index < @replays { @outset(index) } else { none }
}

// Sealed nights aren't counted, since that would give them away.
pub fn Game.right_guesses(self) -> Int { @readings[..@replays].count(it => it.is_right()) }

// A skin in the collection. Nights count from 1.
pub data Keepsake { night: Int, condition: Condition }

// The skins of all the mornings that have been read, sealed or not, oldest first.
pub fn Game.skins(self) -> List<Keepsake> {
  claim every keepsake in result {
    1 <= keepsake.night <= @readings.size
      and @readings[keepsake.night - 1].skin == keepsake.condition
  }

  claim every index, written in @readings {
    if written.skin is some(condition) { result.has(Keepsake { night: index + 1, condition }) }
  }

  claim every later in 1..result.size { result[later - 1].night < result[later].night }

  var skins = List<Keepsake>()
  for index, written in @readings {
    if written.skin is some(condition) { skins.push(Keepsake { night: index + 1, condition }) }
  }

  skins
}

// A morning gets one entry, which moves trust. entry.stet says what's in it.
pub fn Game.write(edit self, guess: Need?, note: Str) {
  spec written = Reading(old @last_night(), old @layout, guess, note)
  claim identical(self, Game { ..old self, readings: @readings, trust: @trust })
  claim if old @has_read() {
    identical(self, old self)
  } else {
    @readings == old @readings + [written] and @trust == trust_after(old @trust, written)
  }

  if @has_read() { return }
  reading = Reading(@last_night(), @layout, guess, note)
  @trust = (@trust + reading.trust_earned()).clamp(0, full_trust)
  @readings.push(reading)
}

// The rule of trust. It follows the care alone, whatever the guess.
spec fn trust_after(trust: Trust, written: Reading) -> Int {
  match written.unmet.size {
    0 if written.minded_moss => trust
    0 => min(trust + (if written.left_mouse { 1 } else { 2 }), full_trust)
    1 => trust
    else => max(trust - 1, 0)
  }
}

// So a night without want or unwanted moss always brings a glimpse nearer, and no other night does.
pub proof fn only_an_easy_night_earns_trust(trust: Trust, written: Reading) {
  require trust < full_trust
  claim (trust_after(trust, written) > trust)
    == (written.unmet.is_empty() and not written.minded_moss)
}

// Nothing can be touched until the sand has been read.
pub fn Game.tend(edit self, chore: Chore) {
  claim if not old @has_read() { identical(self, old self) }
  claim identical(self, Game {
    ..old self,
    layout: @layout,
    raking: @raking,
    keeps_tracks: @keeps_tracks,
  })

  // The keeper may choose either way all afternoon, unless last night's sand was kept already.
  claim @keeps_tracks == match chore {
    :keep_tracks(is_wanted) => is_wanted and old @has_read() and not @last_evening().keeps_tracks
    else => old @keeps_tracks
  }

  // A new stroke goes on top of the others, and is the first to be undone.
  claim if old @has_read() {
    match chore {
      :rake(stroke) => @raking == old @raking + [stroke]
      :undo_raking => @raking == (old @raking)[..max(old @raking.size - 1, 0)]
      else => @raking == old @raking
    }
  }

  // A chore changes only the thing that it names, and only in the way that it says.
  claim if old @has_read() {
    (was, now) = (old @layout, @layout.things)
    match chore {
      :add(thing) => now
        == if was.spare(thing.kind) > 0 and was.has_room(thing) {
          was.things + [thing]
        } else {
          was.things
        }
      :remove(index) => now
        == if 0 <= index < was.things.size {
          was.things[..index] + was.things[index + 1..]
        } else {
          was.things
        }
      :move(index, to) => now.size == was.things.size and every at, thing in was.things {
        moved = Thing { ..thing, spot: to }
        now[at] == if at == index and was.has_room(moved, except: index) { moved } else { thing }
      }
      :refill => now.size == was.things.size and every at, thing in was.things {
        now[at] == if was.find(:dish) == at { Thing { ..thing, water: full_dish } } else { thing }
      }
      :rake(_) | :undo_raking | :keep_tracks(_) => now == was.things
    }
  }

  if not @has_read() { return }
  match chore {
    :add(thing) => _ = @layout.add(thing)
    :move(index, to) => @layout.move(index, to)
    :remove(index) => @layout.remove(index)
    :refill => @layout.change_water(full_dish)
    :rake(stroke) => @raking.push(stroke)
    :undo_raking => _ = @raking.pop()
    :keep_tracks(is_wanted) => @keeps_tracks = is_wanted and not @needs_leveling()
  }
}

// Lets a night pass, and returns whether the snake showed itself at dusk.
pub fn Game.leave(edit self, seed: Int) -> Bool {
  claim result == (old @has_read() and old @trust == full_trust)
  claim if result {
    @replays == @readings.size and @trust == 0
  } else {
    @replays == old @replays and @trust == old @trust
  }

  claim @readings == old @readings and not @has_read() and not @keeps_tracks
  claim if not old @has_read() { identical(self, old self) }

  // One evening is added. It has today's enclosure, raking and sky, and last night's snake.
  spec nights = old @evenings.size
  claim if old @has_read() {
    added = @evenings[@evenings.size - 1]
    @evenings.size == nights + 1
      and added.habitat.layout == old @layout
      and added.habitat.sky == almanac.sky(nights)
      and added.raking == old @raking
      and added.keeps_tracks == old @keeps_tracks
      and added.snake == Night.on_level_sand(@evenings[nights - 1]).snake_next_dusk(seed)
      and added.seed == seed
      and added.edition == latest_edition
  }

  // It lies on last night's sand if the box was ticked, and on no older night's.
  claim if old @has_read() {
    if old @keeps_tracks {
      @outset(nights).kept == old @last_evening() and @outset(nights - 1).kept is none
    } else {
      @outset(nights).kept is none
    }
  }

  // The morning finds the things as that night's replay leaves them.
  claim if old @has_read() {
    lived = Night.on_level_sand(@evenings[@evenings.size - 1])
    @layout == lived.layout_at(lived.end()) and @raking.is_empty()
  }

  if not @has_read() { return false }
  evening = @next_evening(seed)
  is_glimpse = @trust == full_trust
  if is_glimpse {
    @replays = @readings.size
    @trust = 0
  }

  @layout = layout_after(evening)
  @raking.clear()
  @keeps_tracks = false
  @evenings.push(evening)
  is_glimpse
}

fn Game.next_evening(self, seed: Int) -> Evening {
  snake = Night.on_level_sand(@last_evening()).snake_next_dusk(seed)
  Evening {
    habitat: @tonight(),
    raking: @raking,
    snake,
    seed,
    edition: latest_edition,
    keeps_tracks: @keeps_tracks,
  }
}

// Two games are at the same point, and nothing but their sand and their journals sets them apart.
spec fn are_alike(a: Game, b: Game) -> Bool {
  (ours, theirs) = (a.last_evening(), b.last_evening())
  (a.evenings.size, a.has_read(), a.trust, a.replays)
      == (b.evenings.size, b.has_read(), b.trust, b.replays)
    and identical(a.layout, b.layout)
    and identical(ours, Evening { ..theirs, raking: ours.raking, keeps_tracks: ours.keeps_tracks })
}

// Whoever ticks the box, the games are still alike once the night has passed, and once it has been
// read. So it's never any different for the snake, or for trust, on that night or a later one.
pub proof fn keeping_changes_no_night(a: Game, b: Game, seed: Int, ours: Game, theirs: Game) {
  require are_alike(a, b) and ours == after_leaving(a, seed) and theirs == after_leaving(b, seed)
  claim are_alike(ours, theirs)
}

pub proof fn keeping_changes_no_trust(a: Game, b: Game, guess: Need?, ours: Game, theirs: Game) {
  require are_alike(a, b) and ours == after_writing(a, guess) and theirs == after_writing(b, guess)
  claim are_alike(ours, theirs)
}

fn after_leaving(take game: Game, seed: Int) -> Game {
  _ = game.leave(seed)
  game
}

fn after_writing(take game: Game, guess: Need?) -> Game {
  game.write(guess, "")
  game
}
