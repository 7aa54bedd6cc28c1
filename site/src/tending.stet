// The afternoon's page of the notebook, and the controls under the enclosure.
import icons { Icon }
import ./hands
import ./keeper
import ./nightfall
import ./paint/scene { Scene }
import ./rules/layout { Kind, full_dish }
import ./sky { SkyLine }
import ./words

pub fn picture() -> Scene {
  Scene {
    marks: hands.sand,
    rake: hands.rake,
    layout: hands.arranged,
    has_tags: true,
    selected: hands.selected,
  }
}

pub view Chores() {
  <h2>"Afternoon {keeper.day}"</h2>
  <SkyLine when="Tonight" sky={keeper.current.tonight().sky}/>
  if keeper.current.readings.last() is some(written) {
    <p class="written" role="status">
      "You wrote: " <b>{words.need_name(written.guess)}</b>
      ". {words.news(keeper.current.trust, written.outcome())}"
    </p>
  }
  <ul class="stock">
    for kind in Kind.all { <Stock kind={kind}/> }
  </ul>
  <p>
    "Rake any pattern that you like. It'll lie under tonight's tracks, and "
    if keeper.current.keeps_tracks { "nothing" } else { "the rest" }
    " is leveled as you go."
  </p>
  <div class="keep">
    <label>
      <input
        type="checkbox"
        checked={keeper.current.keeps_tracks}
        disabled={keeper.current.needs_leveling()}
        aria-describedby={if keeper.current.needs_leveling() { "leveling" } else { none }}
        on.change={keeper.tend(:keep_tracks(checked))}
      />
      "Keep these tracks tonight"
    </label>
    if keeper.current.needs_leveling() {
      <small id="leveling">"The sand needs leveling tonight."</small>
    }
  </div>
  <button class="primary" on.click={nightfall.leave()}>
    <Icon name={icons.moon}/>"Leave for the night"
  </button>
}

table icon_of(kind: Kind) -> icons.Drawing {
  :stone   => icons.sun
  :shelter => icons.tent
  :brush   => icons.shrub
  :dish    => icons.droplets
  :mouse   => icons.rat
  :moss    => icons.sprout
}

view Stock(kind: Kind) {
  live spare = keeper.current.layout.spare(kind)

  <li>
    <Icon name={icon_of(kind)}/>
    if kind == :dish and keeper.current.layout.first(:dish) is some(dish) {
      <div><b>{kind.label}</b> " " <small>{words.water_left(dish.water)}</small></div>
      <button disabled={dish.water == full_dish} on.click={keeper.tend(:refill)}>
        <Icon name={icons.droplet}/>"Fill"
      </button>
    } else {
      <div><b>{kind.label}</b> " " <small>"{kind.stock - @spare} out, {@spare} spare"</small></div>
      <button
        aria-label="Add {kind.label.lower_ascii()}"
        disabled={@spare <= 0}
        on.click={
          hands.add(kind)
          Window.focus("sand")
        }
      >
        <Icon name={icons.plus}/>"Add"
      </button>
    }
  </li>
}

pub view TendingBar() {
  <div class="bar">
    <div class="caption" role="status">
      if hands.selected is some(thing) {
        <h2>{thing.kind.label}</h2>
        <p>{words.appraise(thing, hands.arranged)}</p>
      } else if hands.is_rake_selected {
        <h2>"The rake"</h2>
        <p>"Drag over the sand, or move it with the arrow keys and hold Shift to pull it."</p>
      } else {
        <h2>"Make ready for tonight"</h2>
        <p>
          "Drag a thing to move it, or select it and use the arrow keys. Drag over the sand to rake it."
        </p>
      }
    </div>
    <div class="row">
      if hands.selected is none {
        <button disabled={keeper.current.raking.is_empty()} on.click={keeper.tend(:undo_raking)}>
          "Undo raking"
        </button>
      } else {
        <button on.click={hands.put_away()}>"Put away"</button>
      }
      <button aria-pressed={hands.is_rake_selected} on.click={hands.take_or_leave_rake()}>
        "Rake"
      </button>
      <button on.click={hands.select_next()}>"Select next"</button>
    </div>
  </div>
}
