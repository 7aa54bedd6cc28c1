// What the keeper is doing in the enclosure. Nothing is saved until a gesture ends.
import ./keeper
import ./rules/layout { Kind, Layout, Thing }
import ./rules/mark { Mark }
import ./rules/raking { Stroke, mark_between }
import ./rules/spot { Point, Spot }

// `grip` is the way from the pointer to the thing's middle, and `to` the last place where it fit.
type Hand = empty | carrying(index: Int, grip: Point, to: Spot) | raking(Stroke)

// What the arrow keys move. A thing is known by where it stands, since another tab can change its
// index. The rake faces the way that it last went.
type Selection = nothing | thing(Spot) | rake(from: Spot, to: Spot)

var hand = Hand.empty
var pointer = 0
var selection = Selection.nothing

live selected_index = keeper.current.layout.things.find_where(it => @selection == :thing(it.spot))

// The enclosure as it would be if the keeper let go now.
pub live arranged = with_carried(keeper.current.layout, @hand)

pub live selected: Thing? = if @selected_index is some(index) {
  @arranged.things.get(index)
} else {
  none
}

// The marks of the stroke that's being raked.
live raked: List<Mark> = if @hand is :raking(stroke) { stroke.marks() } else { [] }

// The sand with all of today's raking on it.
pub live sand = keeper.morning_sand + raking.marks_of(keeper.current.raking) + @raked

pub live is_rake_selected = @selection is :rake(_, _)

// The last pull of the rake, if that's out.
pub live rake: Mark? = if @selection is :rake(from, to) {
  mark_between(from, to)
} else {
  @raked.last()
}

fn with_carried(take things: Layout, held: Hand) -> Layout {
  if held is :carrying(index, _, to) { things.move(index, to) }
  things
}

// If the things change under the keeper's hand, as by a key or another tab, its index is stale.
task drop_what_changed {
  restart on keeper.current.layout, keeper.last_evening, keeper.has_read

  @hand = :empty
}

task begin_each_day_afresh {
  restart on keeper.last_evening, keeper.has_read

  @selection = :nothing
}

pub fn press(place: Spot, pointer_id: Int) {
  if @hand != :empty and pointer_id != @pointer { return }
  standing = keeper.current.layout
  @pointer = pointer_id
  if standing.index_near(place) is some(index) {
    middle = standing.things[index].spot
    @selection = :thing(middle)
    @hand = :carrying(index, middle.point() - place.point(), middle)
  } else {
    @selection = :nothing
    @hand = :raking(Stroke { spots: [place] })
  }
}

pub fn drag(place: Spot, pointer_id: Int) {
  if pointer_id != @pointer { return }
  if edit @hand is :raking(stroke) { stroke.pull(place) }
  if @hand is :carrying(index, grip, _) {
    to = layout.off_the_walls(Spot.at(place.point() + grip))
    moved = Thing { ..@arranged.things[index], spot: to }
    if @arranged.has_room(moved, except: index) { @hand = :carrying(index, grip, to) }
  }
}

pub fn release(pointer_id: Int) {
  if pointer_id != @pointer { return }
  if @hand is :carrying(index, _, to) { move(index, to) }
  if @hand is :raking(stroke) and stroke.spots.size > 1 { keeper.tend(:rake(stroke)) }
  @hand = :empty
}

pub fn cancel() {
  @hand = :empty
  @selection = :nothing
}

pub fn add(kind: Kind) {
  place = keeper.current.layout.free_spot(kind) else return
  keeper.tend(:add(Thing(kind, place)))
  @selection = :thing(place)
}

pub fn put_away() {
  if @selected_index is some(index) { keeper.tend(:remove(index)) }
  cancel()
}

pub fn select_next() {
  things = keeper.current.layout.things
  if things.size > 0 {
    @selection = :thing(things[((@selected_index else -1) + 1) % things.size].spot)
  }
}

pub fn nudge(across: Int, down: Int) {
  if @selected_index is some(index) and @selected is some(thing) {
    move(index, Spot.nearest(thing.spot.x + across, thing.spot.y + down))
  }
}

pub fn take_or_leave_rake() {
  @selection = if @is_rake_selected {
    :nothing
  } else {
    :rake(Spot { x: 600, y: 400 }, Spot { x: 640, y: 400 })
  }
}

// Each pull is saved as it's made, so there's never an unfinished stroke to lose.
pub fn nudge_rake(across: Int, down: Int, is_pulled: Bool = false) {
  :rake(_, from) = copy @selection else return
  to = Spot.nearest(from.x + across, from.y + down)
  if to == from { return }
  @selection = :rake(from, to)
  if is_pulled { keeper.tend(:rake(Stroke { spots: [from, to] })) }
}

// The selection goes with the thing, if there was room for it.
fn move(index: Int, to: Spot) {
  keeper.tend(:move(index, to))
  if keeper.current.layout.things.get(index)?.spot == to { @selection = :thing(to) }
}
