// The passage from one day to the next. The night is already saved, so this is only for show.
import ./keeper
import ./paint/light
import ./paint/scene { Scene }

pub type Hour = day | sweeping | dusk | dawn

pub var hour = Hour.day

// How far through the hour it is, from 0 to 1.
var progress = 0.0

pub action leave() {
  skip if running

  _ = keeper.leave()
  await pass(:sweeping, 1.5)
  await pass(:dusk, 1.2)
  await pass(:dawn, 1.4)
  @hour = :day
}

fn pass(next: Hour, seconds: F64) {
  @hour = next
  @progress = 0.0
  var last_frame = await Window.next_frame()
  while @progress < 1.0 {
    now = await Window.next_frame()

    // A hidden tab gets no frames, so a long gap counts as a short one.
    @progress = min(@progress + min(now - last_frame, 500.0) / 1000.0 / seconds, 1.0)
    last_frame = now
  }
}

pub fn picture() -> Scene {
  night = keeper.last_night
  tick = if @hour == :dawn { night.end() } else { 0 }
  still = Scene { marks: night.sand_at(tick), things: night.layout_at(tick) }
  match @hour {
    :sweeping => Scene { ..still, swept: @progress, tint: light.noon.mix(light.sunset, @progress) }
    :dusk => Scene { ..still, tint: light.sunset.mix(light.pitch_dark, @progress) }
    :dawn | :day => Scene { ..still, tint: light.daybreak(@progress) }
  }
}

pub view NightBar() {
  <div class="bar">
    <div class="caption" role="status">
      <h2>"Night {keeper.day}"</h2>
      <p>"You level the last of the tracks, and leave it the dark."</p>
    </div>
  </div>
}
