// What the keeper can make out in the morning's sand. Whatever has been covered over is no clue.
import ./act { Act }
import ./layout { Layout, den, den_radius }
import ./mark { Mark }
import ./motion { joint_count }
import ./night { Night, Skin }
import ./raking
import ./shed { Condition }
import ./spot { Spot }
import ./vitals { Need }

// A mark can be read if at least this many of its joints' prints still show.
const fewest_prints = 10

// How far from a mark the keeper may point, and still mean it.
const pointing_reach = 40

const strip_width = 16

// A run of steps with one act, which is a pause or a stretch of trail.
data Run { act: Act, first: Size, last: Size, minutes: Int } where first <= last

// A run that the lens finds, at `spot`.
pub data Clue {
  act: Act,
  first: Size,
  last: Size,
  minutes: Int,
  spot: Spot,
  // The skin that lies there, if any.
  skin: Condition? = none,
  // Whether it's from the night before last, whose steps these then are.
  is_kept: Bool = false,
}

// Where a print lies, and whether something has covered it.
data Trace { spot: Spot, step: Size, is_covered: Bool, is_kept: Bool = false }

// The clues, in the order in which they were made, and the prints that can be pointed at.
pub type Clues { pub readonly all: List<Clue>, showing: List<Trace> }

pub fn Clues.new(night: Night) -> Clues {
  // The lens never gives last night a sign more often than the snake made it then.
  claim every need: Need { result.fresh_times(need.sign) <= night.times(need.sign) }
  claim every need: Need { result.fresh_times(need.sign) <= result.times(need.sign) }
  claim if night.kept is none {
    every clue in result.all { not clue.is_kept }
  }

  // The trail takes the marks in the order in which they were made, the older night's first.
  claim every later in 1..result.all.size {
    (a, b) = (result.all[later - 1], result.all[later])
    if a.is_kept == b.is_kept { a.last < b.first } else { a.is_kept }
  }

  // It never offers a skin that has been collected.
  claim every clue in result.all { not clue.is_kept or clue.skin is none }

  // It names only strides and pauses, which are what the field guide has entries for.
  claim every clue in result.all { clue.act.is_travel() or clue.act.is_pause() }

  (kept, fresh) = (kept_clues(night), fresh_clues(night))
  Clues { all: kept.all + fresh.all, showing: kept.showing + fresh.showing }
}

// The marks of the night before last, which lie under today's raking and the new tracks. Any skin
// has been collected, so its place is a mark like any other.
fn kept_clues(night: Night) -> Clues {
  claim every clue in result.all { clue.is_kept and clue.skin is none }
  claim is_a_trail(result.all)

  before = Night.on_level_sand(night.kept else return Clues { all: [], showing: [] })
  on_top = raking.marks_of(night.evening.raking) + night.marks()
  showing = traces_of(before, night.layout_at(night.end()), on_top).filter(it => not it.is_covered)
  found = runs_of(before).filter_map(it => clue_of(it, showing))
  Clues {
    all: found.map(it => Clue { ..it, is_kept: true }),
    showing: showing.map(it => Trace { ..it, is_kept: true }),
  }
}

// Last night's marks. A skin lies on top of the sand, so it's found whatever has crossed its place.
fn fresh_clues(night: Night) -> Clues {
  claim every clue in result.all { not clue.is_kept }
  claim every need: Need { result.times(need.sign) <= night.times(need.sign) }
  claim is_a_trail(result.all)

  showing = traces_of(night, night.layout_at(night.end()), [])
    .filter(it => not it.is_covered or night.steps[it.step].act == :slough)
  runs = runs_of(night)
  var all = List<Clue>()
  for at, run in runs {
    invariant if all.last() is some(clue) { at > 0 and clue.last <= runs[at - 1].last }
    invariant every need: Need {
      all.count(it => it.act == need.sign) <= runs[..at].count(it => it.act == need.sign)
    }

    found = if run.act == :slough { run.skin_clue(night.skin()) } else { clue_of(run, showing) }
    if found is some(clue) { all.push(clue) }
  }

  Clues { all, showing }
}

// Strides and pauses of one night, in order.
spec fn is_a_trail(clues: [Clue]) -> Bool {
  (every clue in clues { clue.act.is_travel() or clue.act.is_pause() })
    and every later in 1..clues.size { clues[later - 1].last < clues[later].first }
}

// A night's strides and pauses, in order.
fn runs_of(night: Night) -> List<Run> {
  claim every need: Need {
    result.count(it => it.act == need.sign) <= night.times(need.sign)
  }

  claim every run in result { run.act.is_travel() or run.act.is_pause() }
  claim every later in 0..result.size {
    every earlier in 0..later { result[earlier].last < result[later].first }
  }

  var runs = List<Run>(), first = 1
  for last in 1..night.steps.size - 1 {
    invariant 1 <= first <= last and every run in runs { run.last < first }
    invariant first == 1 or night.steps[first].act != night.steps[first - 1].act
    invariant every need: Need {
      runs.count(it => it.act == need.sign) <= range_list(1, first).count(
        step => night.steps[step].act == need.sign and night.steps[step - 1].act != need.sign
      )
    }

    if night.steps[last + 1].act == night.steps[last].act { continue }
    act = night.steps[first].act
    minutes = night.steps[last].minute - night.steps[first - 1].minute
    if act is not :shift | :sleep { runs.push(Run { act, first, last, minutes }) }
    first = last + 1
  }

  runs
}

// A run is a clue if enough of its prints show.
fn clue_of(run: Run, showing: [Trace]) -> Clue? {
  own = showing.filter(it => run.first <= it.step <= run.last)
  if own.size < fewest_prints { return none }

  // A trail may curve, so it's pointed out by one track from its middle.
  middle = own.filter(it => it.step == own[own.size / 2].step).map(it => it.spot)
  (x, y) = (middle.sum(it => Int(it.x)), middle.sum(it => Int(it.y)))
  run.found_at(Spot.nearest(x / middle.size, y / middle.size))
}

fn Run.skin_clue(self, skin: Skin?) -> Clue? {
  cast = try skin
  Clue { ..@found_at(cast.pose[joint_count / 2]), skin: cast.condition }
}

fn Run.found_at(self, place: Spot) -> Clue {
  Clue { act: @act, first: @first, last: @last, minutes: @minutes, spot: place }
}

pub fn Clues.times(self, act: Act) -> Int { @all.count(it => it.act == act) }

// This counts only what was made last night.
pub fn Clues.fresh_times(self, act: Act) -> Int {
  @all.count(it => it.act == act and not it.is_kept)
}

// The unmet needs that last night's own marks no longer show twice.
pub fn hidden_needs(night: Night) -> List<Need> {
  claim every need: Need {
    result.has(need) == (night.times(need.sign) >= 2 and Clues(night).fresh_times(need.sign) < 2)
  }

  clues = Clues(night)
  night.unmet_needs().filter(it => clues.fresh_times(it.sign) < 2)
}

// The needs that weren't unmet, but whose sign the sand shows twice with the kept tracks' help.
pub fn lingering_needs(night: Night) -> List<Need> {
  claim every need: Need {
    result.has(need) == (night.times(need.sign) < 2 and Clues(night).times(need.sign) >= 2)
  }

  claim if night.kept is none { result.is_empty() }

  clues = Clues(night)
  Need.all.filter(it => night.times(it.sign) < 2 and clues.times(it.sign) >= 2)
}

// A mark that may cover a print. It has a step only if it's from the same night.
data Layer { mark: Mark, step: Size? = none }

// Each of a night's prints, among the things as they stand this morning and under any later marks.
// This works back from dawn, and files the marks by strip so that few have to be tried.
fn traces_of(night: Night, morning: Layout, on_top: [Mark]) -> List<Trace> {
  var traces = List<Trace>(), strips = Map<Int, List<Layer>>()
  for mark in reverse on_top { file(edit strips, Layer { mark }) }
  for print in reverse night.prints {
    place = print.mark.to
    is_marked_over = strips.get(place.x / strip_width) is some(later)
      and later.first_where(it => it.mark.covers(place.x, place.y)) is some(top)
      and top.step != print.step

    is_covered = is_marked_over or is_under_something(morning, place)
    traces.push(Trace { spot: place, step: print.step, is_covered })
    file(edit strips, Layer { mark: print.mark, step: print.step })
  }

  traces.reversed()
}

fn file(edit strips: Map<Int, List<Layer>>, layer: Layer) {
  area = layer.mark.area()
  for strip in area.left / strip_width..=area.right / strip_width {
    strips.get_or_insert(strip, []).push(layer)
  }
}

fn is_under_something(things: Layout, place: Spot) -> Bool {
  place.is_within(den_radius, den) or things.index_at(place) is not none
}

// The position in `all` of the clue that's nearest to a place.
pub fn Clues.index_at(self, place: Spot) -> Int? {
  near =
    @showing.filter(it => it.spot.is_within(pointing_reach, place) and @index_of(it) is not none)
  @index_of(try near.min_by(it => it.spot.distance_squared(place)))
}

fn Clues.index_of(self, trace: Trace) -> Int? {
  @all.find_where(it => it.is_kept == trace.is_kept and it.first <= trace.step <= it.last)
}
