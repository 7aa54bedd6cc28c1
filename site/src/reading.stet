// Going over the morning's marks with a hand lens.
import icons { Icon }
import ./keeper
import ./paint/lens
import ./paint/scene { Scene }
import ./rules/clue { Clue, Clues }
import ./rules/spot { Spot }
import ./words

// Which of the clues is under the lens.
var position: Int? = none

live clues = Clues(keeper.last_night)
live examined: Clue? = if @position is some(index) { @clues.all.get(index) } else { none }

task begin_each_morning_afresh {
  restart on keeper.last_evening, keeper.has_read

  put_lens_away()
}

// Pointing at the mark that's already under the lens puts the lens away.
pub fn examine(place: Spot) {
  pointed = if @examined is some(found) { lens.seen_at(found.spot, place) } else { place }
  index = @clues.index_at(pointed)
  @position = if index == @position { none } else { index }
}

pub fn put_lens_away() { @position = none }

fn follow(by: Int) {
  if @clues.all.is_empty() { return }
  from = @position else (if by > 0 { -1 } else { 0 })
  @position = (from + by).floor_mod(@clues.all.size)
}

// The enclosure as the snake left it, which is also what the dawn comes up on.
pub fn morning() -> Scene {
  Scene { marks: keeper.morning_sand, layout: keeper.current.layout, skin: keeper.morning_skin }
}

pub fn picture() -> Scene { Scene { ..morning(), lens: @examined?.spot } }

pub view ClueBar() {
  <div class="bar">
    <div class="caption" role="status">
      if @examined is some(found) and @position is some(index) {
        <h2>
          {words.clue_name(found)} " " <small>"mark {index + 1} of {@clues.all.size}"</small>
        </h2>
        <p>{words.describe(found)}</p>
      } else {
        <h2>"It came out in the night"</h2>
        <p>
          "Now it's asleep under the ledge. Pick any mark for a closer look, or follow the trail."
        </p>
      }
    </div>
    <div class="row">
      <button class="icon" aria-label="Previous mark" on.click={follow(-1)}>
        <Icon name={icons.chevron_left}/>
      </button>
      <button on.click={follow(1)}>"Follow the trail" <Icon name={icons.chevron_right}/></button>
    </div>
  </div>
}
