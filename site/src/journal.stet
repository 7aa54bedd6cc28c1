// The keeper's past guesses. A glimpse opens them, to show what each night really held.
import icons { Icon }
import widgets/dialog
import ./collection { Collection }
import ./keeper
import ./nightfall
import ./replay
import ./rules/entry { Reading }
import ./sky { SkyLine }
import ./words

pub view Journal(on.restart) {
  live opened = keeper.current.replays

  <h2>"Journal"</h2>
  <Collection/>
  if keeper.current.readings.is_empty() {
    <p>"Nothing yet. Each morning's guess will be kept here."</p>
  } else {
    <p class="written">
      if @opened == 0 {
        "Earn a glimpse, and you can replay these nights to see whether you read them right."
      } else {
        "You read {keeper.current.right_guesses()} of {@opened} nights right. Each glimpse opens more."
      }
    </p>
    <ul class="journal">
      for index, written in reverse keeper.current.readings key index {
        <Entry index={index} written={written} is_open={index < @opened}/>
      }
    </ul>
    <button
      class="ghost small"
      disabled={nightfall.hour != :day}
      on.click={
        if await dialog.confirm(
          "Start over?",
          detail: "The journal, any skins and the snake's trust will be lost.",
          accept: "Erase it all",
          is_destructive: true,
        ) {
          keeper.start_over()
          await on.restart()
        }
      }
    >
      "Start over"
    </button>
  }
}

view Entry(index: Int, written: Reading, is_open: Bool) {
  <li class.playing={replay.chosen == index}>
    <SkyLine when="Night {index + 1}" sky={keeper.current.evenings[index].habitat.sky}/>
    <p>"You wrote: " <b>{words.need_name(written.guess)}</b></p>
    if not written.note.is_empty() { <q>{written.note}</q> }
    if is_open {
      <p class="verdict" class.right={written.is_right()}>
        if written.is_right() { "Well read. " } else { "Misread. " }
        {words.truth(written)}
      </p>
      <button
        class="icon"
        aria-label="Replay night {index + 1}"
        disabled={nightfall.hour != :day}
        on.click={replay.open(index)}
      >
        <Icon name={icons.play}/>
      </button>
    } else {
      <p class="verdict sealed"><Icon name={icons.lock}/>" Sealed until a glimpse"</p>
    }
  </li>
}
