// An entry in the journal: the keeper's guess, the truth of that night, and the verdict.
import json { Json }
import ./clue { Clues }
import ./layout { Layout }
import ./night { Night }
import ./shed { Condition }
import ./vitals { Craving, Need, pressing }

// What the keeper made of a night, and the truth of it. A guess of none is "it needed nothing".
pub data Reading {
  guess: Need?,
  note: Text,
  unmet: List<Need>,
  // Older entries don't record these two, and so they keep the verdicts that they were given.
  hidden: List<Need> = [],
  crowded_out: List<Craving> = [],
  // The needs that weren't unmet, but that the sand showed with the help of kept tracks.
  lingering: List<Need> = [],
  left_mouse: Bool,
  minded_moss: Bool = false,
  was_shedding: Bool = false,
  // The skin that was picked up that morning.
  skin: Condition? = none,
}

pub Reading is Json { omits_defaults = true }

// `things` are as they stand on the morning after the night.
pub fn Reading.new(lived: Night, things: Layout, guess: Need?, note: Str) -> Reading {
  claim result.guess == guess and result.note == note and tells_the_truth(result, lived, things)
  claim result.is_right() == is_well_read(guess, lived)

  Reading {
    guess,
    note,
    unmet: lived.unmet_needs(),
    hidden: clue.hidden_needs(lived),
    crowded_out: lived.crowded_out(),
    lingering: clue.lingering_needs(lived),
    left_mouse: things.find(:mouse) is not none,
    minded_moss: things.find(:moss) is not none and not lived.is_of_a_shed(),
    was_shedding: lived.is_of_a_shed(),
    skin: lived.skin()?.condition,
  }
}

pub fn Reading.is_right(self) -> Bool {
  need = @guess else return @unmet.all(it => @hidden.has(it))
  @unmet.has(need) or @crowded_out.any(it => it.need == need) or @lingering.has(need)
}

pub spec fn Reading.needed_nothing(self) -> Bool {
  @unmet.is_empty() and @hidden.is_empty() and @crowded_out.is_empty()
}

// How a night went for the snake.
pub table Outcome | trust_earned: Int {
  easy            | 2
  left_mouse      | 1
  minded_moss     | 0
  one_need        | 0
  several_needs   | -1
}

// The snake can't read the notebook, so only the care counts.
pub fn Reading.outcome(self) -> Outcome {
  match @unmet.size {
    0 if @minded_moss => :minded_moss
    0 => if @left_mouse { :left_mouse } else { :easy }
    1 => :one_need
    else => :several_needs
  }
}

pub fn Reading.trust_earned(self) -> Int { @outcome().trust_earned }

// The rules. These two spell them out apart from the code, so that a slip in either is caught.

spec fn tells_the_truth(written: Reading, lived: Night, things: Layout) -> Bool {
  written.unmet == lived.unmet_needs()
    and written.hidden == clue.hidden_needs(lived)
    and written.crowded_out == lived.crowded_out()
    and written.lingering == clue.lingering_needs(lived)
    and written.left_mouse == (any thing in things.things { thing.kind == :mouse })
    and written.was_shedding == (lived.evening.snake.shed is not none)
    and written.skin == lived.skin()?.condition
    and written.minded_moss
      == (not written.was_shedding and any thing in things.things { thing.kind == :moss })
}

spec fn is_well_read(guess: Need?, lived: Night) -> Bool {
  match guess {
    some(need) => lived.times(need.sign) >= 2
      or (lived.kept is not none and Clues(lived).times(need.sign) >= 2)
      or (need is :water | :food | :damp
        and every step in lived.steps { step.snake.urgency(need) >= pressing })
    none => every need: Need {
      lived.times(need.sign) < 2 or Clues(lived).fresh_times(need.sign) < 2
    }
  }
}

// What follows from the rules.

// Whoever goes by the lens, as the field guide says to, has read the night well. That's so whether
// they count the kept marks or pass over them.
pub proof fn a_fair_guess_is_well_read(written: Reading, lived: Night, things: Layout) {
  require written == Reading(lived, things, written.guess, written.note)

  spec found = Clues(lived).all
  spec is_fair = match written.guess {
    some(need) => found.count(it => it.act == need.sign) >= 2
      or found.count(it => it.act == need.sign and not it.is_kept) >= 2
    none => (every need: Need { found.count(it => it.act == need.sign) < 2 }) or every need: Need {
      found.count(it => it.act == need.sign and not it.is_kept) < 2
    }
  }

  claim if is_fair { written.is_right() }
}

// A thirst, a hunger or an itch that lasted all night is never denied, and whoever names it is
// right.
pub proof fn a_craving_is_never_denied(written: Reading, lived: Night, things: Layout) {
  require written == Reading(lived, things, written.guess, written.note)

  spec was_thirsty = every step in lived.steps { step.snake.thirst >= pressing }
  spec was_hungry = every step in lived.steps { step.snake.hunger >= pressing }
  spec was_itchy = every step in lived.steps { step.snake.is_itchy() }
  claim if was_thirsty or was_hungry or was_itchy { not written.needed_nothing() }
  claim if was_thirsty and written.guess == :water { written.is_right() }
  claim if was_hungry and written.guess == :food { written.is_right() }
  claim if was_itchy and written.guess == :damp { written.is_right() }
}
