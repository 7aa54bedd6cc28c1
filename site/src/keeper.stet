// The game that's being played, which is saved after every change.
import storage
import ./rules/game { Game }
import ./rules/night { Night }

live saved = storage.slot("shy-snake", Game())

pub live current = @saved.value
pub live day = @current.evenings.size

live last_evening = @current.last_evening()
pub live last_night = Night(@last_evening)
