// The notebook beside the enclosure, and its tabs.
import widgets/tabs
import ./guessing { GuessForm }
import ./guide { FieldGuide }
import ./keeper
import ./nightfall
import ./tending { Chores }

table Section | title: Str {
  today       | "Today"
  guide       | "Field guide"
}

pub view Notebook() {
  var open = Section.today

  <aside class="notebook light" aria-label="Notebook">
    <tabs.Tabs
      id="notebook"
      aria-label="Sections"
      items={Section.all}
      selected={@open}
      on.select={@open = value}
    >
      view label(section) { {section.title} }
    </tabs.Tabs>
    <tabs.Panel id="notebook" key={@open}>
      match @open {
        :today if nightfall.hour != :day => <h2>"Night {keeper.day}"</h2>
        :today => if keeper.has_read { <Chores/> } else { <GuessForm on.consult={@open = :guide}/> }
        :guide => <FieldGuide/>
      }
    </tabs.Panel>
  </aside>
}
