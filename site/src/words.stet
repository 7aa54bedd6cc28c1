// How the page puts things into words.
import ./rules/act { Act }
import ./rules/clue { Clue }
import ./rules/entry { Outcome, Reading }
import ./rules/game { Trust, full_trust }
import ./rules/habitat { is_covered, is_shaded }
import ./rules/layout { Layout, Thing }
import ./rules/shed { Condition }
import ./rules/spot { millimeters_per_grain }
import ./rules/stance { stride_length }
import ./rules/vitals { Craving, Need }

pub table need_name(need: Need?) -> Str {
  some(:warmth)   => "Warmth"
  some(:coolness) => "Cooler sand"
  some(:water)    => "Water"
  some(:food)     => "Food"
  some(:cover)    => "Cover"
  some(:damp)     => "Damp"
  none            => "Nothing"
}

// What a mark is called. The name gives its shape, and leaves its meaning to the keeper.
pub table mark_name(act: Act) -> Str {
  :creep            => "Cramped strides"
  :glide            => "Even strides"
  :dash             => "Flung strides"
  :halt             => "Halting strides"
  :shift            => "Scuff"
  :bask             => "Crescent"
  :lounge           => "Loose S"
  :drink            => "Reach"
  :feed             => "Scuffle"
  :huddle or :sleep => "Tight spiral"
  :trench           => "Trench"
  :search           => "Zigzag"
  :ambush           => "Ring"
  :burrow           => "Burrow"
  :scrape           => "Scrape"
  :soak             => "Curl"
  :slough           => "Imprint"
}

pub table skin_name(condition: Condition) -> Str {
  :whole    => "Whole skin"
  :tattered => "Tattered skin"
}

pub fn clue_name(found: Clue) -> Str {
  if found.skin is some(condition) { skin_name(condition) } else { mark_name(found.act) }
}

table appearance(act: Act) -> Str {
  :creep            => "The tracks crowd together, and hardly slant."
  :glide            => "The tracks are clean and regular, each with its hook."
  :dash             => "The tracks are light, far apart and steeply slanted."
  :halt             => "The tracks are pitted, and come in close pairs."
  :shift            => "The sand is barely brushed."
  :bask             => "The body lay flat and wide, in an open curve."
  :lounge           => "The body lay in two slack bends."
  :drink            => "The body stretched out, with its chin at the dish."
  :feed             => "The sand is kicked up where the mouse lay."
  :huddle or :sleep => "The body was wound so tightly that no gap shows."
  :trench           => "The top sand is plowed aside along the whole body."
  :search           => "The body kinked back and forth beside the glass."
  :ambush           => "The body was sunk in one neat circle, quite still."
  :burrow           => "The sand was thrown out of a round pit in a hurry."
  :scrape           => "The body was bent double and rubbed from side to side, scoring the sand."
  :soak             => "The chin lay against the moss, and the wet body crossed itself in one small loop."
  :slough           => "The snake worked its old skin off here."
}

table how_it_came_off(condition: Condition) -> Str {
  :whole    => "in one piece"
  :tattered => "in dry shreds"
}

pub fn describe(found: Clue) -> Text {
  if found.is_kept { "From the night before last. {details(found)}" } else { details(found) }
}

fn details(found: Clue) -> Text {
  if found.skin is some(condition) {
    return "{appearance(found.act)} It came away {how_it_came_off(condition)}. Write your guess, and it's yours to keep."
  }

  if not found.act.is_travel() {
    return "{appearance(found.act)} It stayed about {found.minutes} minutes."
  }

  strides = (found.last - found.first + 1).with_noun("stride", "strides")
  centimeters = stride_length(found.act) * F64(millimeters_per_grain) / 10.0
  limit = if found.act == :halt { "up to " } else { "" }
  "{appearance(found.act)} {strides} of {limit}{centimeters.to_fixed(0)} cm."
}

// The afternoon's news tells how the night went, but never whether the guess was right.
pub fn news(trust: Trust, outcome: Outcome) -> Str {
  if trust == full_trust {
    return "It's used to you now. Keep still at dusk, and watch the ledge."
  }

  match outcome {
    :easy => "It had an easy night, and trusts you more."
    :left_mouse => "It had an easy night, but the mouse that it left bothered it."
    :minded_moss => "It had an easy night, but the damp moss bothered it."
    :one_need => "Something was amiss, and it's no bolder today."
    :several_needs => "More than one thing was amiss, which makes it wary."
  }
}

pub fn water_left(water: Int) -> Str { ["Dry", "A third full", "Two thirds full", "Full"][water] }

// What a thing is good for, where it stands.
pub fn appraise(thing: Thing, among: Layout) -> Str {
  match thing.kind {
    :stone if is_shaded(among, thing) =>
      "It's shaded by the cover beside it, and will hold little heat."
    :stone => "It gets the sun all day here, and will stay warm all night."
    :shelter => "It gives wide cover, and cool sand on a hot night."
    :brush => "The snake feels safe inside the dotted rings."
    :dish if is_covered(among, thing.spot) => "It's near cover, so the snake can drink in peace."
    :dish => "It's in the open, so a drink will take some nerve."
    :mouse if is_covered(among, thing.spot) =>
      "It's near cover. A snake that's warm and hungry will take it."
    :mouse => "It's in the open, where the snake won't dare to eat."
    :moss if is_covered(among, thing.spot) => "It's near cover. A snake that's shedding will soak here, and one that isn't will be bothered."
    :moss => "It's in the open, where the snake won't dare to soak."
  }
}

pub table doing(act: Act) -> Str {
  :creep  => "Creeping, stiff with cold"
  :glide  => "Traveling easily"
  :dash   => "Hurrying, and nervous"
  :halt   => "Going haltingly, in a tight skin"
  :shift  => "Shifting its coils"
  :bask   => "Basking by a stone"
  :lounge => "Resting"
  :drink  => "Drinking"
  :feed   => "Swallowing the mouse"
  :huddle => "Huddling against the cold"
  :trench => "Digging for cooler sand"
  :search => "Searching the glass for dew"
  :ambush => "Lying in wait for food"
  :burrow => "Hiding under the sand"
  :scrape => "Scraping at its itchy skin"
  :soak   => "Soaking in the moss"
  :slough => "Working its skin off"
  :sleep  => "Asleep under the ledge"
}

// The time of night, which begins at eight in the evening.
pub fn clock(minute: Int) -> Text {
  hour = (20 + minute / 60) % 24
  "{(hour + 11) % 12 + 1}:{(minute % 60).zero_pad(2)} {if hour < 12 { "am" } else { "pm" }}"
}

expect [0, 239, 240, 545].map(clock) == ["8:00 pm", "11:59 pm", "12:00 am", "5:05 am"]

table feeling(craving: Craving) -> Str {
  :thirst => "thirsty"
  :hunger => "hungry"
  :itch   => "itchy"
}

fn needs(listed: [Need]) -> Text {
  names = listed.map(it => need_name(it).lower_ascii())
  if names.size <= 2 { return names.join(" and ") }
  "{names[..names.size - 1].join(", ")} and {names[names.size - 1]}"
}

expect needs([:coolness, :water]) == "cooler sand and water"
expect needs([:warmth, :water, :food, :cover]) == "warmth, water, food and cover"

pub fn truth(written: Reading) -> Text {
  spec is_plain = written.needed_nothing() and written.lingering.is_empty()
  claim result.starts_with("It needed nothing.") == written.needed_nothing()
  claim (result == "It needed nothing.") == (is_plain and not written.was_shedding)
  claim (result == "It needed nothing. It was shedding.") == (is_plain and written.was_shedding)
  claim if written.was_shedding { result.ends_with("It was shedding.") }

  var told = wants(written)
  if not written.lingering.is_empty() {
    told.add(" With the kept tracks, the sand showed signs for {needs(written.lingering)}.")
  }

  if written.was_shedding { told.add(" It was shedding.") }
  told
}

fn wants(written: Reading) -> Text {
  claim (result == "It needed nothing.") == written.needed_nothing()

  // `truth` adds more text, and its proof has to know that this can't complete "It needed nothing."
  // No need's name begins with "no", and the shortest answer, "It needed food.", has 15 bytes. So
  // any other answer has already parted from those words before it ends.
  claim result.size >= 15 and result.starts_with("It needed no") == written.needed_nothing()

  var sentences = List<Text>()
  if not written.unmet.is_empty() { sentences.push("It needed {needs(written.unmet)}.") }
  if not written.hidden.is_empty() {
    sentences.push("Its signs for {needs(written.hidden)} were hidden by morning.")
  }

  if not written.crowded_out.is_empty() {
    felt = written.crowded_out.map(feeling).join(" and ")
    sentences.push("It was {felt} all night, but left too few signs.")
  }

  if sentences.is_empty() { "It needed nothing." } else { sentences.join(" ") }
}
