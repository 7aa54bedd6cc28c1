// What the keeper can make out in the morning's sand. Whatever has been covered over is no clue.
import ./act { Act }
import ./layout { Layout, den, den_radius }
import ./mark { Mark }
import ./motion { Print, joint_count }
import ./night { Night }
import ./raking
import ./shed { Condition }
import ./spot { Spot }
import ./vitals { Need }

// A mark can be read if at least this many of its joints' prints still show.
const fewest_prints = 10

// How far from a mark the keeper may point, and still mean it.
const pointing_reach = 40

const strip_width = 16

// A run of steps with one act, which is a pause or a stretch of trail. `spot` is where it shows.
// The pause in which a skin came off is known by that skin. A kept clue is from the night before
// last, and its steps are that night's.
pub data Clue {
  act: Act,
  first: Size,
  last: Size,
  minutes: Int,
  spot: Spot,
  skin: Condition? = none,
  is_kept: Bool = false,
}

// A print that nothing has covered.
data Trace { spot: Spot, step: Size, is_kept: Bool }

// The clues, in the order in which they were made, and the prints that nothing has covered.
pub type Clues { pub readonly all: List<Clue>, showing: List<Trace> }

pub fn Clues.new(night: Night) -> Clues {
  // The lens never gives last night a sign more often than the snake made it then.
  claim every need: Need { result.fresh_times(need.sign) <= night.times(need.sign) }
  claim every need: Need { result.fresh_times(need.sign) <= result.times(need.sign) }
  claim if night.kept is none {
    every clue in result.all { not clue.is_kept }
  }

  // The trail takes the marks in the order in which they were made, the older night's first.
  claim every later in 1..result.all.size {
    (a, b) = (result.all[later - 1], result.all[later])
    if a.is_kept == b.is_kept { a.last < b.first } else { a.is_kept }
  }

  // It never offers a skin that has been collected.
  claim every clue in result.all { not clue.is_kept or clue.skin is none }

  // It names only strides and pauses, which are what the field guide has entries for.
  claim every clue in result.all { clue.act.is_travel() or clue.act.is_pause() }

  morning = night.layout_at(night.end())
  fresh = clues_in(night, morning)
  before = night.kept else return fresh
  on_top = raking.marks_of(night.evening.raking) + night.marks()
  kept = clues_in(Night(before), morning, on_top: on_top, is_kept: true)
  Clues { all: kept.all + fresh.all, showing: kept.showing + fresh.showing }
}

// One night's clues, among the things as they stand this morning and under any later marks.
fn clues_in(night: Night, morning: Layout, on_top: [Mark] = [], is_kept: Bool = false) -> Clues {
  claim every need: Need { result.times(need.sign) <= night.times(need.sign) }
  claim every clue in result.all {
    clue.is_kept == is_kept and (not is_kept or clue.skin is none)
  }

  claim every clue in result.all { clue.act.is_travel() or clue.act.is_pause() }
  claim every later in 1..result.all.size { result.all[later - 1].last < result.all[later].first }

  showing = showing_prints(night, morning, on_top: on_top, is_kept: is_kept)
  var all = List<Clue>(), first = 1
  for last in 1..night.steps.size - 1 {
    invariant 1 <= first <= last and every clue in all { clue.last < first }
    invariant first == 1 or night.steps[first].act != night.steps[first - 1].act
    invariant every need: Need {
      all.count(it => it.act == need.sign) <= range_list(1, first).count(
        step => night.steps[step].act == need.sign and night.steps[step - 1].act != need.sign
      )
    }

    if night.steps[last + 1].act == night.steps[last].act { continue }
    if clue_of(night, showing, first, last, is_kept: is_kept) is some(clue) { all.push(clue) }
    first = last + 1
  }

  Clues { all, showing: showing.map(it => Trace { spot: it.mark.to, step: it.step, is_kept }) }
}

pub fn Clues.times(self, act: Act) -> Int { @all.count(it => it.act == act) }

// This counts only what was made last night.
pub fn Clues.fresh_times(self, act: Act) -> Int {
  @all.count(it => it.act == act and not it.is_kept)
}

// The unmet needs that last night's own marks no longer show twice.
pub fn hidden_needs(night: Night) -> List<Need> {
  claim every need: Need {
    result.has(need) == (night.times(need.sign) >= 2 and Clues(night).fresh_times(need.sign) < 2)
  }

  clues = Clues(night)
  night.unmet_needs().filter(it => clues.fresh_times(it.sign) < 2)
}

// The needs that weren't unmet, but whose sign the sand shows twice with the kept tracks' help.
pub fn lingering_needs(night: Night) -> List<Need> {
  claim every need: Need {
    result.has(need) == (night.times(need.sign) < 2 and Clues(night).times(need.sign) >= 2)
  }

  claim if night.kept is none { result.is_empty() }

  clues = Clues(night)
  Need.all.filter(it => night.times(it.sign) < 2 and clues.times(it.sign) >= 2)
}

// A mark that may cover a print. It has a step only if it's from the same night.
data Layer { mark: Mark, step: Size? = none }

// This works back from dawn, and files the later marks by strip so that few have to be tried.
fn showing_prints(
  night: Night,
  morning: Layout,
  on_top: [Mark] = [],
  is_kept: Bool = false,
) -> List<Print> {
  var showing = List<Print>(), strips = Map<Int, List<Layer>>()
  for mark in reverse on_top { file(edit strips, Layer { mark }) }
  for print in reverse night.prints {
    place = print.mark.to
    is_covered = strips.get(place.x / strip_width) is some(later)
      and later.first_where(it => it.mark.covers(place.x, place.y)) is some(top)
      and top.step != print.step

    // A skin lies on top of the sand for one morning, so no track covers the place where it came
    // off.
    is_skin = not is_kept and night.steps[print.step].act == :slough
    if is_skin or (not is_covered and not is_under_something(morning, place)) {
      showing.push(print)
    }

    file(edit strips, Layer { mark: print.mark, step: print.step })
  }

  showing.reversed()
}

fn file(edit strips: Map<Int, List<Layer>>, layer: Layer) {
  area = layer.mark.area()
  for strip in area.left / strip_width..=area.right / strip_width {
    strips.get_or_insert(strip, []).push(layer)
  }
}

fn is_under_something(things: Layout, place: Spot) -> Bool {
  place.is_within(den_radius, den) or things.index_at(place) is not none
}

fn clue_of(
  night: Night,
  showing: [Print],
  first: Size,
  last: Size,
  is_kept: Bool = false,
) -> Clue? {
  act = night.steps[first].act
  minutes = night.steps[last].minute - night.steps[first - 1].minute
  if act == :slough and not is_kept and night.skin() is some(cast) {
    return Clue {
      act,
      first,
      last,
      minutes,
      spot: cast.pose[joint_count / 2],
      skin: cast.condition,
    }
  }

  own = showing.filter(it => first <= it.step <= last)
  if act is :shift | :sleep or own.size < fewest_prints { return none }

  // A trail may curve, so it's pointed out by one track from its middle.
  middle = own.filter(it => it.step == own[own.size / 2].step).map(it => it.mark.to)
  place = Spot.nearest(
    middle.sum(it => Int(it.x)) / middle.size,
    middle.sum(it => Int(it.y)) / middle.size,
  )
  Clue { act, first, last, minutes, spot: place, is_kept }
}

// The position in `all` of the clue that's nearest to a place.
pub fn Clues.index_at(self, place: Spot) -> Int? {
  near =
    @showing.filter(it => it.spot.is_within(pointing_reach, place) and @index_of(it) is not none)
  @index_of(try near.min_by(it => it.spot.distance_squared(place)))
}

fn Clues.index_of(self, trace: Trace) -> Int? {
  @all.find_where(it => it.is_kept == trace.is_kept and it.first <= trace.step <= it.last)
}
