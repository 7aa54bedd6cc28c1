// How the snake feels, how that changes, and what it wants most.
import json { Json }
import ./act { Act }
import ./habitat { Exposure }
import ./shed { Meals, Segments, Shed, is_last_meal }

pub const too_cold = 2300
pub const easy_heat = 2600
pub const too_hot = 3200

// The snake acts on a need that's at least this urgent.
pub const pressing = 500

const nervous = 300
const panicked = 680

pub table Need | sign: Act {
  warmth       | :huddle
  coolness     | :trench
  water        | :search
  food         | :ambush
  cover        | :burrow
  damp         | :scrape
}

pub Need is Json

// The needs that only a drink, a meal or a soak can ease.
pub table Craving | need: Need {
  thirst          | :water
  hunger          | :food
  itch            | :damp
}

pub Craving is Json

pub type Heat = Int where 0 <= it <= 5000
pub type Level = Int where 0 <= it <= 1000

pub data Vitals {
  heat: Heat = easy_heat,
  thirst: Level = 0,
  hunger: Level = 0,
  fear: Level = 0,
  shed: Shed? = none,
  // These two are as they stood at dusk. Meals count from the last shed.
  meals: Meals = 0,
  segments: Segments = 0,
}

pub Vitals is Json { omits_defaults = true }

fn level(amount: Int) -> Level { amount.clamp(0, 1000) }

pub fn Vitals.urgency(self, need: Need) -> Int {
  match need {
    :warmth => pressing + too_cold - @heat
    :coolness => pressing + @heat - too_hot
    :water => @thirst
    :food => @hunger
    :cover => @fear
    :damp => if @is_itchy() { pressing } else { 0 }
  }
}

pub fn Vitals.is_itchy(self) -> Bool { @shed is some(under_way) and under_way.is_itchy }

// The most urgent need, leaving out the one that the snake has just failed to meet.
pub fn Vitals.urge(self, given_up: Need?) -> Need? {
  claim if result is some(urge) { @urgency(urge) >= pressing and given_up != urge }
  claim every need: Need {
    if given_up != need and @urgency(need) >= pressing {
      result is some(urge) and @urgency(urge) >= @urgency(need)
    }
  }

  // Any other pressing need comes before damp, even one that's no more urgent.
  claim if result == :damp {
    every need: Need {
      need == :damp or given_up == need or @urgency(need) < pressing
    }
  }

  felt = Need.all.filter(it => given_up != it and @urgency(it) >= pressing)
  felt.max_by(it => if it == :damp { 0 } else { @urgency(it) })
}

// Whether it's still in the skin that it's shedding.
pub fn Vitals.is_dull(self) -> Bool { @shed is some(under_way) and under_way.is_skin_on }

pub fn Vitals.gait(self) -> Act {
  if @fear >= nervous { return :dash }
  if @heat <= too_cold { :creep } else if @is_dull() { :halt } else { :glide }
}

pub fn Vitals.is_panicked(self) -> Bool { @fear >= panicked }

// Its shed, once a soak has ended the night's itch.
pub fn Vitals.soaked(self) -> Shed? { Shed { ..try @shed, is_itchy: false } }

// The snake after a minute on sand of this temperature, as exposed as this to the moon's glare.
pub fn Vitals.after_minute(self, act: Act, ground: Int, exposure: Exposure, glare: u8) -> Vitals {
  threat = exposure * Int(glare) / 100
  calm = (100 - exposure) / 4
  fright = if act == :burrow {
    -25
  } else if act.is_pause() {
    threat / 8 - calm
  } else {
    threat - calm
  }

  Vitals {
    ..self,
    heat: (@heat + (ground - @heat) / 24).clamp(0, 5000),
    thirst: level(@thirst + (if act == :drink { -40 } else { 1 })),
    hunger: level(@hunger - (if act == :feed { 40 } else { 0 })),
    fear: level(@fear + fright),
    shed: if act == :soak { @soaked() } else { @shed },
  }
}

// The den keeps an even temperature, so the snake wakes calm and comfortable, but emptier. It gets
// no hungrier for a night of a shed. `seed` is the coming night's.
pub fn Vitals.after_day(self, has_fed: Bool, seed: Int) -> Vitals {
  meals = @meals + (if has_fed { 1 } else { 0 })
  shed = match @shed {
    some(under_way) => under_way.next()
    none => if has_fed and is_last_meal(meals, seed) { Shed {} } else { none }
  }

  Vitals {
    thirst: level(@thirst + 120),
    hunger: if shed is none { level(@hunger + 180) } else { @hunger },
    shed,
    meals: if @shed is none and shed is none { meals } else { 0 },
    segments: @segments,
  }
}
