// The notebook beside the enclosure, and its tabs.
import widgets/tabs
import ./guessing { GuessForm }
import ./guide { FieldGuide }
import ./journal { Journal }
import ./keeper
import ./keys
import ./nightfall
import ./replay
import ./sky { SkyLine }
import ./tending { Chores }

table Section | title: Str {
  today       | "Today"
  guide       | "Field guide"
  journal     | "Journal"
}

pub view Notebook() {
  var open = Section.today

  fn turn_to(section: Section) {
    @open = section
    if section == :today { replay.close() }
  }

  // The tabs, the field guide and the journal keep their own keys.
  <aside
    class="notebook light"
    aria-label="Notebook"
    tabindex="-1"
    on.keydown={if @open != :today { keys.stop_all_but_escape(event) }}
  >
    <tabs.Tabs
      id="notebook"
      aria-label="Sections"
      items={Section.all}
      selected={@open}
      on.select={turn_to(value)}
      on.keydown={keys.stop_all_but_escape(event)}
    >
      view label(section) { {section.title} }
    </tabs.Tabs>
    <tabs.Panel id="notebook" key={@open}>
      match @open {
        :today if nightfall.hour != :day => <Tonight/>
        :today => if keeper.has_read {
          <Chores/>
        } else {
          <GuessForm on.consult={turn_to(:guide)} on.review={turn_to(:journal)}/>
        }
        :guide => <FieldGuide/>
        :journal => <Journal on.restart={turn_to(:today)}/>
      }
    </tabs.Panel>
  </aside>
}

view Tonight() {
  <h2>"Night {keeper.day}"</h2>
  <SkyLine when="Tonight" sky={keeper.last_night.evening.habitat.sky}/>
  if nightfall.hour == :glimpse {
    <p class="written">
      <i>"Crotalus cerastes."</i>
      " About as long as my arm, and the color of the sand, with a small horn over each eye. It never slides. It lifts itself from one track and lays itself down in the next."
    </p>
  }
}
