// Watching a past night again.
import icons { Icon }
import ./frames
import ./keeper
import ./paint/film
import ./paint/light
import ./paint/scene { Scene }
import ./rules/motion { Step, joint_at }
import ./rules/night { Night }
import ./words

const ticks_per_second = 26.0
const fast_forward = 3.0
const close_zoom = 2.4

// The light comes up over this many ticks at the end, to show the sand as the keeper found it.
const dawn_ticks = 40.0

// The position of the night in the journal.
pub var chosen: Int? = none

var time = 0.0
var is_playing = false
var is_fast = false
var is_close = false

// The outset has its own step, so that the night is worked out again only when that changes.
live outset = if @chosen is some(index) { keeper.current.replay(index) } else { none }
pub live watched: Night? = @outset.map(it => Night(it))
live end = F64(@watched?.end() else 0)
live tick = @time.floor().to_int_clamped(0, 1_000_000)

pub fn open(index: Int) {
  @chosen = index
  @time = 0.0
  @is_playing = true
  Window.focus("sand")
}

pub fn close() { @chosen = none }

task close_with_its_game {
  restart on keeper.last_evening

  close()
}

task play {
  run while @is_playing and @watched is not none

  await frames.animate(seconds => {
    @time =
      min(@time + seconds * ticks_per_second * (if @is_fast { fast_forward } else { 1.0 }), @end)
    @time < @end
  })

  @is_playing = false
}

fn play_or_pause() {
  if @time >= @end { @time = 0.0 }
  @is_playing = not @is_playing
}

fn wind_to(target: Int) {
  @time = F64(target)
  @is_playing = false
}

pub fn picture() -> Scene {
  lived = @watched else panic("a replay is open")
  dawn = (1.0 - (@end - @time) / dawn_ticks).clamp(0.0, 1.0)
  Scene {
    ..film.frame(lived, @time, tongue: film.tongue_at(@time / ticks_per_second)),
    tint: light.moonlight(lived.evening.habitat.sky.moon).mix(light.noon, dawn),
    gloom: 1.0 - dawn,
    zoom: if @is_close { close_zoom + (1.0 - close_zoom) * dawn } else { 1.0 },
  }
}

pub view ReplayBar(lived: Night) {
  live now = lived.steps[joint_at(lived.steps, @tick, 0).step]

  <div class="bar replay">
    <div class="row transport">
      <button
        class="icon"
        aria-label={if @is_playing { "Pause" } else { "Play" }}
        on.click={play_or_pause()}
      >
        <Icon name={if @is_playing { icons.pause } else { icons.play }}/>
      </button>
      <input
        type="range"
        aria-label="Time"
        min="0"
        max={lived.end()}
        value={@tick}
        on.input={wind_to(value)}
      />
      <button aria-pressed={@is_fast} on.click={@is_fast = not @is_fast}>"Faster"</button>
      <button aria-pressed={@is_close} on.click={@is_close = not @is_close}>"Closer"</button>
      <button on.click={close()}>"Done"</button>
    </div>
    <div class="caption">
      <h2>"Night {(@chosen else 0) + 1} " <small>{words.clock(@now.minute)}</small></h2>
      <p>{words.doing(@now.act)}</p>
    </div>
    <Gauges step={@now}/>
  </div>
}

view Gauges(step: Step) {
  <dl class="gauges">
    <div><dt>"Body"</dt><dd>"{(F64(step.snake.heat) / 100.0).to_fixed(1)} °C"</dd></div>
    <Gauge name="Thirst" level={step.snake.thirst}/>
    <Gauge name="Hunger" level={step.snake.hunger}/>
    <Gauge name="Fear" level={step.snake.fear}/>
  </dl>
}

view Gauge(name: Str, level: Int) {
  <div>
    <dt>{name}</dt>
    <dd>"{level / 10}%" <i><b style.width="{level / 10}%"></b></i></dd>
  </div>
}
