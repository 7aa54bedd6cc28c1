// One night: what it started from, what the snake did, and the prints that it left.
import json { Json }
import ./act { Act }
import ./edition { Edition }
import ./habitat { Habitat }
import ./layout { Layout }
import ./mark { Mark }
import ./motion { Pose, Print, Steps, is_in_order, is_real, joint_at, joint_count, last_tick }
import ./prowl { befits, has_any, is_same_shed, sloughs_on_time }
import ./raking { Stroke }
import ./sand { Sand, later_marks_cover_earlier }
import ./shed { Condition, Segments, Shed, rattle_after }
import ./spot { Across, Down }
import ./vitals { Craving, Need, Vitals, pressing }

// All that the snake's night depends on, which is what's saved about it.
pub data Evening {
  habitat: Habitat,
  raking: List<Stroke> = [],
  snake: Vitals,
  seed: Int,
  // The oldest saves don't name one.
  edition: Edition = :first,
  // Whether the sand was left as it lay, and not leveled.
  keeps_tracks: Bool = false,
}

pub Evening is Json { omits_defaults = true }

// All that a night is worked out from: its evening, and the one before if those tracks were kept.
pub data Outset { evening: Evening, kept: Evening? }

pub type Night {
  pub readonly evening: Evening,
  pub readonly steps: Steps,
  pub readonly prints: List<Print>,
  // The evening before, if its tracks were kept, and the marks that it left in the sand.
  pub readonly kept: Evening?,
  pub readonly kept_sand: List<Mark>,
}
  claim every print in @prints { is_real(print, @steps) and print.tick <= last_tick(@steps) }
  claim is_in_order(@prints)
  claim @steps[0].act == :sleep
  claim every step in @steps { befits(step.act, @evening.snake) }
  claim is_same_shed(@evening.snake, @steps[@steps.size - 1].snake, has_any(@steps, :soak))
  claim sloughs_on_time(@steps, @evening.snake)

pub fn Night.new(outset: Outset) -> Night {
  spec evening = outset.evening
  claim result.evening == evening and result.kept == outset.kept
  claim if outset.kept is none { result.kept_sand.is_empty() }
  claim result.steps
    == prowl.steps_of(evening.habitat, evening.snake, evening.seed, evening.edition)
  claim result.prints == motion.prints_of(result.steps, evening.habitat.layout)

  night = Night.on_level_sand(outset.evening)
  before = Night.on_level_sand(outset.kept else return night)
  Night { ..night, kept: outset.kept, kept_sand: before.sand_at(before.end()) }
}

// A night with no kept tracks under it. The snake ignores those, so this will do for any question
// that isn't about the sand, and takes half the work.
pub fn Night.on_level_sand(evening: Evening) -> Night {
  steps = prowl.steps_of(evening.habitat, evening.snake, evening.seed, evening.edition)
  prints = motion.prints_of(steps, evening.habitat.layout)
  Night { evening, steps, prints, kept: none, kept_sand: [] }
}

pub fn Night.end(self) -> Size { last_tick(@steps) }

pub fn Night.marks(self) -> List<Mark> { @prints.map(it => it.mark) }

// The marks that the snake had made by a tick.
pub fn Night.marks_by(self, tick: Int) -> List<Mark> {
  claim result.size <= @prints.size and result == @marks()[..result.size]
  claim every index in 0..@prints.size { (index < result.size) == (@prints[index].tick <= tick) }
  claim if tick >= @end() { result == @marks() }

  made = @prints.find_where(it => it.tick > tick) else @prints.size
  @prints[..made].map(it => it.mark)
}

// Any sand that was kept, then the evening's raking, and the snake's marks on top. A replay shows
// this tick by tick, and the morning shows it at the night's end.
pub fn Night.sand_at(self, tick: Int) -> List<Mark> {
  spec raked = raking.marks_of(@evening.raking)
  claim result == @kept_sand + raked + @marks_by(tick)
  claim if tick >= @end() { result == @kept_sand + raked + @marks() }

  @kept_sand + raking.marks_of(@evening.raking) + @marks_by(tick)
}

// A kept night has every mark of the morning before under its raking.
pub proof fn nothing_kept_is_leveled(before: Night, night: Night) {
  require before == Night.on_level_sand(before.evening)
  require night == Night(Outset { evening: night.evening, kept: before.evening })
  claim night.kept_sand == before.sand_at(before.end())
}

// Neither the kept tracks nor the raking changes what the snake does.
pub proof fn the_snake_ignores_the_sand(a: Night, b: Night) {
  require a == Night(Outset { evening: a.evening, kept: a.kept })
  require b == Night(Outset { evening: b.evening, kept: b.kept })
  require identical(a.evening, Evening {
    ..b.evening,
    raking: a.evening.raking,
    keeps_tracks: a.evening.keeps_tracks,
  })

  claim a.steps == b.steps and a.prints == b.prints
}

// At no moment of a replay does a kept mark, the raking or an older print show through the newest.
pub proof fn the_newest_print_is_on_top(
  night: Night,
  tick: Int,
  shown: Sand,
  x: Across,
  y: Down,
  newest: Size,
) {
  require shown.marks == night.sand_at(tick) and x < shown.width and y < shown.rows.size
  require newest < night.prints.size and night.prints[newest].tick <= tick
  require night.prints[newest].mark.covers(x, y)
  require every later in newest + 1..night.prints.size {
    night.prints[later].tick > tick or not night.prints[later].mark.covers(x, y)
  }

  claim shown.rows[y][x] == night.prints[newest].mark.height_at(x, y)

  spec at_dusk = night.kept_sand.size + raking.marks_of(night.evening.raking).size
  later_marks_cover_earlier(shown, x, y, at_dusk + newest)
}

// As a replay goes on, marks are only added on top. None is taken away, or slipped underneath.
pub proof fn the_sand_only_gains_marks(night: Night, earlier: Int, later: Int) {
  require earlier <= later

  spec before = night.sand_at(earlier)
  spec after = night.sand_at(later)
  claim before.size <= after.size and after[..before.size] == before
}

// How many times the snake set about this.
pub fn Night.times(self, act: Act) -> Int {
  claim result == range_list(1, @steps.size)
    .count(step => @steps[step].act == act and @steps[step - 1].act != act)

  var times = 0
  for step in 1..@steps.size {
    if @steps[step].act == act and @steps[step - 1].act != act { times += 1 }
  }

  times
}

// One sign is a passing mood, but two of a kind are a need that went unmet.
pub fn Night.unmet_needs(self) -> List<Need> {
  claim every need: Need { result.has(need) == (@times(need.sign) >= 2) }

  Need.all.filter(it => @times(it.sign) >= 2)
}

// Worse needs can fill a night, so that one which never let up makes too few signs to be unmet.
pub fn Night.crowded_out(self) -> List<Craving> {
  claim result.has(:thirst)
    == (@times(:search) < 2 and every step in @steps { step.snake.thirst >= pressing })
  claim result.has(:hunger)
    == (@times(:ambush) < 2 and every step in @steps { step.snake.hunger >= pressing })
  claim result.has(:itch)
    == (@times(:scrape) < 2 and every step in @steps { step.snake.is_itchy() })
  claim every craving: Craving {
    result.has(craving)
      == (@times(craving.need.sign) < 2
        and every step in @steps { step.snake.urgency(craving.need) >= pressing })
  }

  unmet = @unmet_needs()
  Craving.all.filter(it => not unmet.has(it.need) and @was_always_pressing(it.need))
}

fn Night.was_always_pressing(self, need: Need) -> Bool {
  @steps.all(it => it.snake.urgency(need) >= pressing)
}

// The things as they stood at a tick. The mouse goes when it's eaten, and the water with the night.
pub fn Night.layout_at(self, tick: Size) -> Layout {
  spec dusk = @evening.habitat.layout
  spec dried = if tick < @end() { 0 } else { Int(@evening.habitat.sky.weather.evaporation) }
  spec eaten = if @has_fed_by(tick) { dusk.find(:mouse) } else { none }
  claim result.things.size == dusk.things.size - (if eaten is none { 0 } else { 1 })
  claim every index in 0..result.things.size {
    place = if eaten is some(mouse) and index >= mouse { index + 1 } else { index }
    (was, now) = (dusk.things[place], result.things[index])
    now.kind == was.kind
      and now.spot == was.spot
      and now.water == if dusk.find(:dish) == place { max(was.water - dried, 0) } else { was.water }
  }

  // Nothing vanishes until the head has come down to feed.
  claim if result.things.size < dusk.things.size {
    any step in 0..=joint_at(@steps, tick, 0).step { @steps[step].act == :feed }
  }

  var layout = @evening.habitat.layout
  if tick >= @end() {
    layout.change_water(-@evening.habitat.sky.weather.evaporation)
  }

  if @steps.find_where(it => it.act == :feed) is some(meal) and layout.find(:mouse) is some(mouse) {
    if tick > (meal + 1) * motion.ticks_per_step { layout.remove(mouse) }
  }

  layout
}

// Swallowing takes one whole step.
spec fn Night.has_fed_by(self, tick: Int) -> Bool {
  any step in 0..@steps.size {
    @steps[step].act == :feed and tick - step * motion.ticks_per_step > motion.ticks_per_step
  }
}

pub fn Night.snake_at_dawn(self) -> Vitals { @steps[@steps.size - 1].snake }

pub fn Night.is_of_a_shed(self) -> Bool { @evening.snake.shed is not none }

// A cast skin, which lies in this pose from this tick on.
pub data Skin { condition: Condition, pose: Pose, tick: Size }

// The skin comes off at the last beat of its pause, by when the tail has settled too.
pub fn Night.skin(self) -> Skin? {
  claim (result is not none) == (@evening.snake.shed?.night == 4)
  claim if result is some(cast) {
    cast.tick <= @end() and every joint in 0..joint_count {
      lying = joint_at(@steps, cast.tick, joint)
      lying.lies_at(cast.pose[joint]) and @steps[lying.step].act == :slough
    }
  }

  last = try @steps.find_last_where(it => it.act == :slough)
  ending = try @snake_at_dawn().shed
  Skin {
    condition: ending.condition(),
    pose: @steps[last].pose,
    tick: last * motion.ticks_per_step,
  }
}

pub fn Night.skin_at(self, tick: Int) -> Skin? {
  claim if tick >= @end() { result == @skin() }

  cast = try @skin()
  if tick >= cast.tick { cast } else { none }
}

pub fn Night.is_dull_at(self, tick: Int) -> Bool { @is_of_a_shed() and @skin_at(tick) is none }

pub fn Night.segments_at(self, tick: Int) -> Segments {
  rattle_after(@evening.snake.segments, @skin_at(tick)?.condition)
}

// The snake as it wakes for the next night, which has this seed.
pub fn Night.snake_next_dusk(self, seed: Int) -> Vitals {
  spec dusk = @evening.snake
  spec has_eaten = @evening.edition is not :first | :second and @times(:feed) > 0
  spec meals = dusk.meals + (if has_eaten { 1 } else { 0 })

  // A shed begins only after a second, third or fourth meal, and the count then starts again.
  claim if dusk.shed is none {
    if result.shed is none {
      result.meals == meals and meals < 4
    } else {
      has_eaten and 2 <= meals <= 4 and result.shed == Shed {}
    }
  } else {
    result.meals == 0
  }

  claim if result.shed is not none { result.hunger == @snake_at_dawn().hunger }
  claim result.segments
    == min(dusk.segments + (if @skin()?.condition == :whole { 1 } else { 0 }), 6)

  has_fed = @evening.edition.counts_meals and @times(:feed) > 0
  Vitals { ..@snake_at_dawn().after_day(has_fed, seed), segments: @segments_at(@end()) }
}

// This is how `Game.leave` makes each night follow from the last.
spec fn follows(next: Night, last: Night) -> Bool {
  next.evening.snake == last.snake_next_dusk(next.evening.seed)
}

// Whatever the keeper does meanwhile, a shed lasts four nights on a full stomach, and leaves one
// skin. That's whole exactly when the snake soaked on three of them or more.
pub proof fn a_shed_leaves_one_skin(
  eve: Night,
  a: Night,
  b: Night,
  c: Night,
  d: Night,
  next: Night,
) {
  require follows(a, eve) and follows(b, a) and follows(c, b) and follows(d, c) and follows(next, d)
  require not eve.is_of_a_shed() and a.is_of_a_shed()
  claim b.is_of_a_shed() and c.is_of_a_shed() and d.is_of_a_shed() and not next.is_of_a_shed()
  claim d.snake_at_dawn().hunger == eve.snake_at_dawn().hunger
  claim a.skin() is none and b.skin() is none and c.skin() is none and next.skin() is none

  spec soaks = soaks_in(a) + soaks_in(b) + soaks_in(c) + soaks_in(d)
  claim d.skin()?.condition == (if soaks >= 3 { Condition.whole } else { :tattered })
}

spec fn soaks_in(night: Night) -> Int {
  if has_any(night.steps, :soak) { 1 } else { 0 }
}
