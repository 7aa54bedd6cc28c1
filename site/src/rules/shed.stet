// When the snake sheds its skin, and how far along it is.
import json { Json }

const shed_nights = 4
const soaks_for_whole_skin = 3
const most_segments = 6

// A shed begins after this many meals since the last one.
const fewest_meals = 2
const most_meals = 4

pub type Meals = Int where 0 <= it < most_meals
pub type ShedNight = Int where 1 <= it <= shed_nights

// The segments that whole skins have added to the rattle.
pub type Segments = Int where 0 <= it <= most_segments

pub type Condition = whole | tattered
pub Condition is Json

// `soaks` counts the earlier nights of this shed on which it soaked. The itch comes back at each
// dusk, and only a soak ends it.
pub data Shed {
  night: ShedNight = 1,
  soaks: Size = 0,
  is_itchy: Bool = true,
  is_skin_on: Bool = true,
} where soaks < night

pub Shed is Json { omits_defaults = true }

// Whether this meal is the last before a shed. It is for one seed in three at the second meal, one
// in two at the third and all at the fourth, which makes the three equally likely.
pub fn is_last_meal(meal: Int, seed: Int) -> Bool {
  meal >= most_meals or (meal >= fewest_meals and seed.floor_mod(most_meals + 1 - meal) == 0)
}

pub fn Shed.is_last_night(self) -> Bool { @night == shed_nights }

fn Shed.soaks_so_far(self) -> Size {
  @soaks + (if @is_itchy { 0 } else { 1 })
}

pub fn Shed.condition(self) -> Condition {
  if @soaks_so_far() >= soaks_for_whole_skin { :whole } else { :tattered }
}

// The same shed at the next dusk, unless it's over.
pub fn Shed.next(self) -> Shed? {
  if @is_last_night() { none } else { Shed { night: @night + 1, soaks: @soaks_so_far() } }
}

// The rattle, once the snake has left a skin in this condition, if any.
pub fn rattle_after(segments: Segments, left: Condition?) -> Segments {
  if left == :whole { min(segments + 1, most_segments) } else { segments }
}
