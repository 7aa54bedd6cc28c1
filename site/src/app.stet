import browser
import ./paint/relief { Relief }
import ./rules/almanac
import ./rules/night { Night }
import ./rules/spot

fn paint(canvas: HTMLCanvasElement) {
  pen = canvas.get_context("2d") else return
  var sand = Relief(spot.width, spot.height)
  sand.show(Night(almanac.first_evening(1)).marks())
  pen.draw_image(sand.picture, 0, 0)
}

view Page() {
  <canvas
    width={spot.width}
    height={spot.height}
    role="img"
    aria-label="The enclosure"
    on.mount={paint(element)}
  ></canvas>
}
