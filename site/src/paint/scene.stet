// All that's to be seen in the enclosure at one moment, and the painter that draws it.
import browser
import ../rules/layout { Layout, Thing }
import ../rules/mark { Mark }
import ../rules/night { Skin }
import ../rules/spot { Point, Spot, height, point, width }
import ./shapes { Pen }
import ./lens
import ./light { Tint }
import ./plan
import ./rake
import ./relief { Relief }
import ./skin
import ./snake { Snake }
import ./sprites { Sprites }

pub data Scene {
  marks: List<Mark>,
  layout: Layout,
  tint: Tint = light.noon,
  gloom: F64 = 0.0,
  snake: Snake? = none,
  skin: Skin? = none,
  // Above 1, the view closes in on the snake.
  zoom: F64 = 1.0,
  lens: Spot? = none,
  has_tags: Bool = false,
  selected: Thing? = none,
  // The mark that the rake is making.
  rake: Mark? = none,
  sweep: Sweep? = none,
}

// The board that levels the sand: how far it has come, from 0 to 1, and the marks ahead of it.
pub data Sweep { share: F64, ahead: List<Mark> }

// A scene says all that's to be drawn. The painter holds pictures only to save work, and `unswept`
// is that of the sand ahead of the board.
pub type Painter { pen: Pen, sand: Relief, sprites: Sprites, unswept: HTMLCanvasElement? = none }

pub fn Painter.new(pen: Pen) -> Painter {
  Painter { pen, sand: Relief(width, height), sprites: Sprites() }
}

pub fn Painter.paint(edit self, scene: Scene) {
  if scene.sweep is some(sweep) {
    if @unswept is none { @unswept = @picture_of(sweep.ahead) }
  } else {
    @unswept = none
  }

  @sand.show(scene.marks)
  @pen.save()
  if scene.snake is some(body) { @close_in(body.middle(), scene.zoom) }
  @paint_world(scene)
  light.shine(@pen, scene.tint)
  if scene.gloom > 0.0 and scene.snake is some(body) {
    light.gloom(@pen, body.middle(), scene.gloom)
  }

  @paint_tools(scene)
  @pen.restore()
}

fn Painter.picture_of(edit self, marks: [Mark]) -> HTMLCanvasElement {
  @sand.show(marks)
  copier = shapes.spare(width, height)
  copier.draw_image(@sand.picture, 0, 0)
  copier.canvas
}

// Centers the view on a place, as nearly as it can without looking past the walls.
fn Painter.close_in(self, place: Point, zoom: F64) {
  whole = point(F64(width), F64(height))
  corner = (place - whole / zoom / 2.0).max(point(0.0, 0.0)).min(whole - whole / zoom)
  @pen.scale(zoom, zoom)
  @pen.translate(-corner.x, -corner.y)
}

fn Painter.paint_world(self, scene: Scene) {
  @pen.draw_image(@sand.picture, 0, 0)
  if scene.sweep is some(sweep) { @paint_sweep(sweep.share * F64(width + 40)) }
  if scene.selected is not none { plan.draw_reaches(@pen, scene.layout) }
  for thing in scene.layout.things.filter(it => it.kind.cover == 0) { @sprites.draw(@pen, thing) }
  if scene.skin is some(cast) { skin.draw(@pen, cast.condition, cast.pose) }
  if scene.snake is some(body) { body.draw(@pen) }
  for thing in scene.layout.things.filter(it => it.kind.cover > 0) {
    @pen.global_alpha = opacity(thing, scene.snake)
    @sprites.draw(@pen, thing)
  }

  @pen.global_alpha = 1
  @sprites.draw_den(@pen)
}

// Cover fades while the snake passes under it.
fn opacity(cover: Thing, passing: Snake?) -> F64 {
  body = passing else return 1.0
  ((body.middle() - cover.spot.point()).length() / 110.0).clamp(0.45, 1.0)
}

fn Painter.paint_sweep(self, x: F64) {
  before = @unswept else return
  rest = F64(width) - x
  if rest > 0.0 {
    @pen.draw_image(before, x, 0, rest, height, x, 0, rest, height)
  }

  rake.draw_board(@pen, x)
}

fn Painter.paint_tools(self, scene: Scene) {
  if scene.has_tags { plan.draw_tags(@pen, scene.layout) }
  if scene.selected is some(thing) { plan.draw_selection(@pen, thing) }
  if scene.rake is some(pull) { rake.draw(@pen, pull) }
  if scene.lens is some(place) { lens.draw(@pen, place, () => @paint_world(scene)) }
}
