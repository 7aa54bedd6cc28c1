// The field guide. Its pictures are pressed by the same body, in the same sand, as the real marks.
import browser
import ./paint/relief { Relief }
import ./paint/shapes { Pen, keep_painted }
import ./rules/act { Act }
import ./rules/layout { Layout }
import ./rules/mark { Mark }
import ./rules/motion { Step }
import ./rules/spot { point }
import ./rules/stance { Stance }
import ./words

// How many grains across a mark's picture is.
table side(act: Act) -> Int {
  :huddle or :ambush or :soak            => 100
  :search or :burrow or :bask or :lounge => 124
  :slough                                => 140
  else                                   => 190
}

table meaning(act: Act) -> Str {
  :huddle          => "Cold, with nowhere to warm up. A stone right beside brush or bark is shaded, and stays cool. A bitter night takes two in the sun."
  :trench          => "Too hot, and digging for cool sand. Every stone heats the whole enclosure. Bark and water give some relief."
  :search          => "Thirsty, and nosing along the glass for dew. A dish lasts three nights, or less in the heat."
  :ambush          => "Hungry, and lying in wait. It takes a mouse every few nights, if it's warm and near cover. One that it doesn't want bothers it."
  :burrow          => "It lost its nerve in the open, and buried itself. Join up the cover, above all under a full moon."
  :scrape          => "Itchy in its old skin, with nowhere damp to soak. Put out the moss, near cover."
  :soak            => "A soak in the moss, which eases a shedding snake for the night."
  :bask            => "Basking by a stone that's warm enough."
  :lounge          => "Resting between errands. It does this on good nights and bad."
  :drink           => "A long drink."
  :feed            => "A meal."
  :creep           => "A cold body can't throw itself far."
  :glide           => "Unhurried. Each hook points the way that it went."
  :dash            => "Nervous, and hurrying over open ground."
  :halt            => "Pitted, and in pairs. It's shedding, and its tight old skin checks every other throw."
  :slough          => "Where a skin came off. It shows on kept sand, once you've picked the skin up."
  :shift or :sleep => "Settling down."
}

pub view FieldGuide() {
  <h2>"Signs of want"</h2>
  <p>"One is a passing mood. Two of a kind are a need."</p>
  <Entries acts={[:huddle, :trench, :search, :ambush, :burrow, :scrape]}/>
  <h2>"Everyday marks"</h2>
  <Entries acts={[:bask, :lounge, :drink, :feed, :soak]}/>
  <h2>"Strides"</h2>
  <p>"Where two trails cross, the unbroken one came later."</p>
  <Entries acts={[:creep, :glide, :dash, :halt]}/>
  <h2>"Shedding"</h2>
  <p>
    "After every two to four meals, the snake sheds. That takes four nights, and only the sand will tell you: look for halting strides. It won't eat meanwhile, and each night it needs to soak."
  </p>
  <p>
    "It soaks in the damp moss, if that's near cover. The moss never dries, but at any other time it bothers the snake, so put it away afterward."
  </p>
  <p>
    "The skin comes off on the fourth night, and you can keep it. It's whole if the snake soaked on three nights or more, and otherwise tattered."
  </p>
  <Entries acts={[:slough]}/>
}

view Entries(acts: [Act]) {
  <ul class="guide">
    for kind in acts {
      <li>
        <Specimen act={kind}/>
        <div><h3>{words.mark_name(kind)}</h3><p>{meaning(kind)}</p></div>
      </li>
    }
  </ul>
}

view Specimen(act: Act) {
  <canvas
    class="specimen"
    width={side(act)}
    height={side(act)}
    aria-hidden="true"
    on.mount={await keep_painted(element, pen => paint(pen, act))}
  ></canvas>
}

fn paint(pen: Pen, act: Act) {
  var sand = Relief(side(act), side(act))
  sand.show(marks_of(act))
  pen.draw_image(sand.picture, 0, 0)
}

fn marks_of(act: Act) -> List<Mark> {
  middle = point(0.5, 0.5) * F64(side(act))
  var body = Stance { middle: point(0.0, middle.y), axis: -1.0, curl: 0.0 }
  var steps: List<Step> = [Step { pose: body.pose(), act }]
  if act.is_travel() {
    while body.middle.x < 115.0 {
      body = body.stride(point(1000.0, middle.y), act)
      steps.push(Step { pose: body.pose(), act })
    }
  } else {
    steps.push(Step { pose: Stance { middle, axis: -0.7, posture: act }.pose(), act })
  }

  motion.prints_of(steps, Layout([])).map(it => it.mark)
}
