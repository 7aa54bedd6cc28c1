// What the keys do in the enclosure.
//
// Escape puts the lens away and lets go of a thing or the rake, wherever the focus is. Only the
// "Start over?" dialog keeps it, as any dialog keeps its keys. The others work on what's held.
import widgets/shortcuts { Command }
import ./activity
import ./hands
import ./reading

const nudge = 20
const rake_nudge = 40

type Key = move(across: Int, down: Int) | pull(across: Int, down: Int) | put_away | cancel

const commands: List<Command<Key>> = [
  Command { id: :move(-1, 0), label: "Move left", keys: "left" },
  Command { id: :move(1, 0), label: "Move right", keys: "right" },
  Command { id: :move(0, -1), label: "Move up", keys: "up" },
  Command { id: :move(0, 1), label: "Move down", keys: "down" },
  Command { id: :pull(-1, 0), label: "Rake left", keys: "shift+left" },
  Command { id: :pull(1, 0), label: "Rake right", keys: "shift+right" },
  Command { id: :pull(0, -1), label: "Rake up", keys: "shift+up" },
  Command { id: :pull(0, 1), label: "Rake down", keys: "shift+down" },
  Command { id: :put_away, label: "Put away", keys: "delete" },
  Command { id: :put_away, label: "Put away", keys: "backspace" },
  Command { id: :cancel, label: "Let go", keys: "escape" },
]

var listener = shortcuts.Listener()

// The page passes on every key that gets to it, even when nothing has the focus.
pub fn press(event: KeyEvent) {
  if is_escape(event) { reading.put_lens_away() }

  // During a replay or the night, what's held can be let go but not used.
  is_heard = is_escape(event) or activity.now == :tending
  is_holding = hands.selected is not none or hands.is_rake_selected
  if is_heard and is_holding and @listener.press(event, commands) is some(key) { act_on(key) }
}

// A part of the page that has its own use for the keys calls this, to stop them getting to `press`.
pub fn stop_all_but_escape(event: KeyEvent) {
  if not is_escape(event) { event.stop_propagation() }
}

fn is_escape(event: KeyEvent) -> Bool { event.key == "Escape" }

fn act_on(key: Key) {
  match key {
    :move(across, down) if hands.is_rake_selected =>
      hands.nudge_rake(across * rake_nudge, down * rake_nudge)
    :move(across, down) => hands.nudge(across * nudge, down * nudge)
    :pull(across, down) => hands.nudge_rake(across * rake_nudge, down * rake_nudge, is_pulled: true)
    :put_away => hands.put_away()
    :cancel => hands.cancel()
  }
}
