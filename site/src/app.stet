// Tracks of a Shy Snake. The rules are in rules/, and the drawing is in paint/.
import widgets/dialog
import ./activity
import ./enclosure { Enclosure }
import ./housekeeping
import ./keeper
import ./keys
import ./nightfall { NightBar }
import ./notebook { Notebook }
import ./reading { ClueBar }
import ./replay { ReplayBar }
import ./rules/game { full_trust }
import ./tending { TendingBar }

// Starting over erases the journal, so no handler may do that without asking.
claim before keeper.start_over() { dialog.confirm returned true }
claim before housekeeping.erase_all() { dialog.confirm returned true }

view Page() {
  <main class="dark" on.keydown={keys.press(event)}>
    <header>
      <h1>"Tracks of a Shy Snake"</h1>
      <TrustMeter/>
    </header>
    <section class="stage" aria-label="The sand" tabindex="-1">
      <Enclosure/>
      match activity.now {
        :reading => <ClueBar/>
        :tending => <TendingBar/>
        :leaving => <NightBar/>
        :replaying => if replay.watched is some(lived) { <ReplayBar lived={lived}/> }
      }
    </section>
    <Notebook/>
    <dialog.ConfirmDialog/>
  </main>
}

// Trust grows as a rattle does, a segment at a time.
view TrustMeter() {
  live trust: Int = if nightfall.is_glimpse_night { full_trust } else { keeper.current.trust }

  <p class="trust">
    "Trust {@trust} of {full_trust}"
    <span class="rattle" aria-hidden="true">
      for segment in 0..full_trust { <i class.earned={segment < @trust}></i> }
    </span>
  </p>
}
