// The passage from one day to the next, and the glimpse that may come with it. The night is
// already saved by then, so all of this is for show.
import ./frames
import ./hands
import ./keeper
import ./paint/film
import ./paint/light
import ./paint/scene { Scene, Sweep }
import ./reading
import ./rules/glimpse
import ./rules/mark { Mark }
import ./rules/night { Evening }

const glimpse_ticks_per_second = 13.0
const glimpse_zoom = 3.2

// How long the keeper watches the ledge before anything stirs.
const hush_seconds = 2.0

pub type Hour = day | sweeping | glimpse | dusk | dawn

pub var hour = Hour.day

// The night that's passing.
var passing: Evening? = none

// The sand as the keeper left it, for the board to level.
var afternoon_sand: List<Mark> = []

// How far through the hour it is, from 0 to 1.
var progress = 0.0

// How many seconds of the glimpse have been seen, if there's one tonight.
var watched: F64? = none

live last_tick = F64(glimpse.last_tick(keeper.last_night.steps))
live tick = (((@watched else 0.0) - hush_seconds) * glimpse_ticks_per_second).clamp(0.0, @last_tick)

pub live is_glimpse_night = @hour != :day and keeper.current.was_glimpsed_last_night()

pub action leave() {
  skip if running

  @afternoon_sand = hands.sand
  if not keeper.leave() { return }
  @passing = keeper.last_evening
  Window.focus("sand")
  await pass(:sweeping, 1.5)
  if keeper.current.was_glimpsed_last_night() { await watch() }
  await sleep_until_morning()
}

pub action recall_glimpse() {
  skip if running

  @passing = keeper.last_evening
  Window.focus("sand")
  await watch()
  await sleep_until_morning()
}

task wake_when_another_tab_moves_on {
  run while @hour != :day and @passing != keeper.last_evening

  leave.stop()
  recall_glimpse.stop()
  @progress = 0.0
  @watched = none
  @hour = :day
}

fn watch() {
  @hour = :glimpse
  @watched = 0.0
  await frames.animate(seconds => {
    @watched = (@watched else 0.0) + seconds
    @hour == :glimpse
  })
}

fn sleep_until_morning() {
  await pass(:dusk, 1.2)
  @watched = none
  await pass(:dawn, 1.4)
  @hour = :day
}

fn pass(next: Hour, duration: F64) {
  @hour = next
  @progress = 0.0
  await frames.animate(seconds => {
    @progress = min(@progress + seconds / duration, 1.0)
    @progress < 1.0
  })

  @progress = 0.0
}

pub fn picture() -> Scene {
  match @hour {
    :sweeping => Scene {
      ..evening(),
      sweep: if keeper.last_evening.keeps_tracks {
        none
      } else {
        Sweep { share: @progress, ahead: @afternoon_sand }
      },
      tint: light.noon.mix(light.sunset, @progress),
    }
    :glimpse | :dusk => Scene { ..evening(), tint: light.sunset.mix(light.pitch_dark, @progress) }
    :dawn | :day => Scene { ..reading.morning(), tint: light.daybreak(@progress) }
  }
}

fn evening() -> Scene {
  seconds = @watched else 0.0
  closeness = 1.0 - (1.0 - min(seconds / hush_seconds, 1.0)).powi(2)
  shown = film.frame(keeper.last_night, @tick, tongue: film.tongue_at(seconds))
  Scene { ..shown, gloom: 0.7 * closeness, zoom: 1.0 + (glimpse_zoom - 1.0) * closeness }
}

pub view NightBar() {
  <div class="bar">
    <div class="caption" role="status">
      if @hour != :glimpse {
        <h2>"Lights out"</h2>
        <p>"You close the door softly, and leave the sand to the snake."</p>
      } else if @tick < 20.0 {
        <h2>"Keep still"</h2>
        <p>"Something is moving under the ledge."</p>
      } else if @tick < @last_tick {
        <h2>"There it is"</h2>
        <p>"It knows that you're here, and it has come out anyway."</p>
      } else {
        <h2>"It settles in front of you"</h2>
        <p>"Stay as long as you like. You'll find these very tracks in the morning."</p>
      }
    </div>
    if @hour == :glimpse { <button on.click={@hour = :dusk}>"Slip away"</button> }
  </div>
}
