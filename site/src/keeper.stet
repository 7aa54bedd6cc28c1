// The game that's being played, which is saved after every change.
import json
import storage
import ./rules/game { Chore, Game }
import ./rules/night { Night, Skin }
import ./rules/vitals { Need }

// All that's stored for a game has a key that begins with this, so that starting over finds it.
const game_key = "shy-snake"

live saved = storage.slot(game_key, Game())

// What this tab's last move left in the store.
var own_text: Text? = none

pub live current = @saved.value
pub live is_save_lost = @saved.is_unreadable
pub live day = @current.evenings.size
pub live has_read = @current.has_read()

// Another tab may replace this at any time, and whatever was opened for it then has to close.
pub live last_evening = @current.last_evening()

// This is `Game.last_night` in two steps. Every chore changes the game but not the outset, so the
// night isn't worked out again at each pull of the rake.
live last_outset = @current.last_outset()
pub live last_night = Night(@last_outset)
pub live morning_sand = @last_night.sand_at(@last_night.end())

// Writing the guess takes a skin off the sand.
pub live morning_skin: Skin? = if @has_read { none } else { @last_night.skin() }

// Returns whether it was written.
pub fn write(guess: Need?, note: Str) -> Bool { play(it => it.write(guess, note)) }

pub fn tend(chore: Chore) { _ = play(it => it.tend(chore)) }

// Returns whether the keeper left.
pub fn leave() -> Bool {
  seed = Random.below(1_000_000_000)
  play(it => { _ = it.leave(seed) })
}

// A move is meant for the game that's on the screen. A tab that has slept through another's saves
// only catches up, and returns false.
fn play(move: pure fn(edit Game)) -> Bool {
  seen = @current
  make_room()
  is_played = @saved.change(newest => {
    if newest != seen { return false }
    move(edit newest)
    true
  })

  @own_text = Storage.get(:local, game_key)
  is_played
}

// Before a slot saves, it copies any text that it wouldn't have written the same way, such as an
// older build's. The store has no room for two games, so that text is rewritten first.
fn make_room() {
  drop_copy()
  text = Storage.get(:local, game_key) else return
  if text == @own_text { return }
  stored = json.try_decode<Game>(text) else return
  _ = Storage.set_if_unchanged(:local, game_key, text, json.encode(stored))
}

fn drop_copy() { _ = Storage.set(:local, "{game_key}.replaced", none) }

task drop_an_earlier_builds_copy { drop_copy() }

// The old texts go first, or the slot would set them aside.
pub fn start_over() {
  for key in Storage.keys(:local) {
    if key.starts_with(game_key) { _ = Storage.set(:local, key, none) }
  }

  @saved.set(Game())
}
