// The game that's being played, which is saved after every change.
import storage
import ./housekeeping
import ./rules/game { Chore, Game }
import ./rules/night { Night, Skin }
import ./rules/vitals { Need }

live saved = storage.slot(housekeeping.game_key, Game())

pub live current = @saved.value
pub live is_save_lost = @saved.is_unreadable
pub live day = @current.evenings.size
pub live has_read = @current.has_read()

// Another tab may replace this at any time, and whatever was opened for it then has to close.
pub live last_evening = @current.last_evening()

// This is `Game.last_night` in two steps. Every chore changes the game but not the outset, so the
// night isn't worked out again at each pull of the rake.
live last_outset = @current.last_outset()
pub live last_night = Night(@last_outset)
pub live morning_sand = @last_night.sand_at(@last_night.end())

// Writing the guess takes a skin off the sand.
pub live morning_skin: Skin? = if @has_read { none } else { @last_night.skin() }

// Returns whether it was written.
pub fn write(guess: Need?, note: Str) -> Bool { play(it => it.write(guess, note)) }

pub fn tend(chore: Chore) { _ = play(it => it.tend(chore)) }

// Returns whether the keeper left.
pub fn leave() -> Bool {
  seed = Random.below(1_000_000_000)
  play(it => { _ = it.leave(seed) })
}

// A move is meant for the game that's on the screen. A tab that has slept through another's saves
// only catches up, and returns false.
fn play(move: pure fn(edit Game)) -> Bool {
  seen = @current
  housekeeping.with_room(() => @saved.change(newest => {
    if newest != seen { return false }
    move(edit newest)
    true
  }))
}

// The old texts go first, or the slot would set them aside.
pub fn start_over() {
  housekeeping.erase_all()
  @saved.set(Game())
}
