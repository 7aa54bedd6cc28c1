import browser
import ./paint/scene { Painter, Scene }
import ./rules/almanac
import ./rules/night { Night }
import ./rules/spot

fn paint(canvas: HTMLCanvasElement) {
  pen = canvas.get_context("2d") else return
  var painter = Painter(pen)
  first = Night(almanac.first_evening())
  painter.paint(Scene { marks: first.marks(), things: first.layout_at(first.end()).things })
}

view Page() {
  <canvas
    width={spot.width}
    height={spot.height}
    role="img"
    aria-label="The enclosure"
    on.mount={paint(element)}
  ></canvas>
}
