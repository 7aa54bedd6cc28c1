// Saves that earlier builds wrote. They stay as they are, since people's browsers hold their like.
import json
import ../rules/game { Game }

// Verdicts went by the unmet needs alone then. Four hard nights have been read and opened, and a
// fifth is still to be read.
pub const older_journal: Str = embed "../golden/older_journal.json"

// Nine nights, saved before there were sheds. It ate on the third, the sixth and the ninth.
pub const before_shedding: Str = embed "../golden/before_shedding.json"

// The second afternoon of good care, saved before the tracks could be kept.
pub const before_keeping: Str = embed "../golden/before_keeping.json"

// The twelfth afternoon, with 2 trust and eleven replays. A whole skin came off on the tenth night.
pub const with_a_skin: Str = embed "../golden/with_a_skin.json"

// The saves from before tracks could be kept.
pub const older_games: List<Text> = [before_keeping, before_shedding, older_journal]

pub fn game_before_shedding() -> Game { json.decode<Game>(before_shedding) }
