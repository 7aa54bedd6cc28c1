// All that's to be seen in the enclosure at one moment, and the painter that draws it.
import browser
import ../rules/layout { Layout, Thing }
import ../rules/mark { Mark }
import ../rules/spot { Spot, height, width }
import ./shapes { Pen }
import ./lens
import ./light
import ./plan
import ./relief { Relief }
import ./sprites { Sprites }

pub data Scene {
  marks: List<Mark>,
  things: Layout,
  lens: Spot? = none,
  has_tags: Bool = false,
  selected: Thing? = none,
}

pub type Painter { pen: Pen, sand: Relief, sprites: Sprites }

pub fn Painter.new(pen: Pen) -> Painter {
  Painter { pen, sand: Relief(width, height), sprites: Sprites() }
}

pub fn Painter.paint(edit self, scene: Scene) {
  @sand.show(scene.marks)
  @paint_world(scene)
  light.sunshine(@pen)
  if scene.has_tags { plan.draw_tags(@pen, scene.things) }
  if scene.selected is some(thing) { plan.draw_selection(@pen, thing) }
  if scene.lens is some(place) { lens.draw(@pen, place, () => @paint_world(scene)) }
}

fn Painter.paint_world(self, scene: Scene) {
  @pen.draw_image(@sand.picture, 0, 0)
  if scene.selected is not none { plan.draw_reaches(@pen, scene.things) }
  for thing in scene.things.things { @sprites.draw(@pen, thing) }
  @sprites.draw_den(@pen)
}
