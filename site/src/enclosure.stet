// The canvas. It shows whatever the keeper is doing, and passes the pointer on to that.
import browser
import ./activity
import ./hands
import ./nightfall
import ./paint/scene { Painter }
import ./reading
import ./replay
import ./rules/spot { Spot }
import ./tending

// A page that's been pinched larger may be all sand, so two fingers then have to move the page.
var is_zoomed = false

task follow_the_zoom {
  in_view = window.visual_viewport else return
  loop {
    @is_zoomed = in_view.scale > 1.0
    _ = await in_view.next_resize()
  }
}

live shown = match activity.now {
  :reading => reading.picture()
  :tending => tending.picture()
  :leaving => nightfall.picture()
  :replaying => replay.picture()
}

// Gives the canvas as many pixels as the screen can show, and returns how many there are to a
// grain.
fn fit_to_screen(canvas: HTMLCanvasElement) -> F64 {
  sharpness =
    (F64(canvas.client_width) * window.device_pixel_ratio / F64(spot.width)).clamp(1.0, 2.0)
  canvas.width = (F64(spot.width) * sharpness).to_int_clamped()
  canvas.height = (F64(spot.height) * sharpness).to_int_clamped()
  sharpness
}

// A restart of the browser's graphics wipes the canvas, resets its pen and spoils the painter, so
// the painting then begins again.
fn run_canvas(canvas: HTMLCanvasElement) {
  sharpness = fit_to_screen(canvas)
  pen = canvas.get_context("2d") else return
  loop {
    pen.scale(sharpness, sharpness)
    await race(
      () => await paint_each_scene(Painter(pen)),
      () => _ = await canvas.next_contextrestored(),
    )
  }
}

fn paint_each_scene(take painter: Painter) {
  loop {
    painted = @shown
    painter.paint(painted)
    await until @shown != painted
  }
}

fn place_of(event: PointerEvent) -> Spot {
  Spot.at(spot.point(event.x, event.y) * F64(spot.width) / event.width)
}

fn release(event: PointerEvent) {
  hands.release(event.id)
  if activity.now == :reading and event.button == 0 { reading.examine(place_of(event)) }
}

pub view Enclosure() {
  <div class="enclosure">
    <canvas
      id="sand"
      role="img"
      tabindex="-1"
      class="{activity.now.name}"
      class.zoomed={@is_zoomed}
      aria-label="The enclosure"
      on.mount={await run_canvas(element)}
      on.pointerdown={
        if activity.now == :tending and event.button == 0 { hands.press(place_of(event), event.id) }
      }
      on.pointermove={hands.drag(place_of(event), event.id)}
      on.pointerup={release(event)}
      on.pointercancel={hands.cancel()}
    ></canvas>
  </div>
}
