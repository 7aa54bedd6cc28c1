// Housekeeping of the browser's store: what the page keeps there, making room, and erasing it all.
import json
import ./rules/game { Game }

pub const game_key = "shy-snake"
pub const draft_key = "shy-snake-draft"

// A slot sets texts aside under keys that begin with its own, such as "shy-snake.unread".
const slot_keys = [game_key, draft_key]

// What this tab's last save left in the store.
var own_text: Text? = none

// Makes room for the game, and then saves it by `save`, whose answer is passed on.
pub fn with_room(save: fn() -> Bool) -> Bool {
  drop_copy()
  rewrite_older_text()
  is_saved = save()
  @own_text = Storage.get(:local, game_key)
  is_saved
}

// Before a slot saves, it copies any text that it wouldn't have written the same way, such as an
// older build's. The store has no room for two games, so that text is rewritten first.
fn rewrite_older_text() {
  text = Storage.get(:local, game_key) else return
  if text == @own_text { return }
  stored = json.try_decode<Game>(text) else return
  _ = Storage.set_if_unchanged(:local, game_key, text, json.encode(stored))
}

fn drop_copy() { _ = Storage.set(:local, "{game_key}.replaced", none) }

task drop_an_earlier_builds_copy { drop_copy() }

// Erases the game, any half written guess, and any save that couldn't be read.
pub fn erase_all() {
  for key in Storage.keys(:local) {
    if slot_keys.any(it => key.starts_with(it)) { _ = Storage.set(:local, key, none) }
  }
}
