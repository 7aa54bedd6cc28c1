// Tracks of a Shy Snake. The rules are in rules/, and the drawing is in paint/.
import ./enclosure { Enclosure }
import ./keeper
import ./reading { ClueBar }

view Page() {
  <main class="dark">
    <header>
      <h1>"Tracks of a Shy Snake"</h1>
    </header>
    <section class="stage" aria-label="The sand">
      <Enclosure/>
      <ClueBar/>
    </section>
    <aside class="notebook light">
      <h2>"Morning {keeper.day}"</h2>
    </aside>
  </main>
}
