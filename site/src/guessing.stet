// The morning's page of the notebook, where the keeper writes down a guess.
import json { Json }
import storage
import ./housekeeping
import ./keeper
import ./nightfall
import ./rules/vitals { Need }
import ./sky { SkyLine }
import ./words

// A guess may be that nothing was needed, which isn't the same as not having guessed.
type Guess = blank | guessed(Need?)
Guess is Json

// What the keeper has written so far, on the morning of `day`.
data Draft { day: Int, guess: Guess = :blank, note: Text = "" }
Draft is Json

live saved = storage.slot(housekeeping.draft_key, Draft { day: 0 })
live draft = if @saved.value.day == keeper.day { @saved.value } else { Draft { day: keeper.day } }

fn write_down() {
  :guessed(guess) = @draft.guess else return
  if keeper.write(guess, @draft.note.trim()) { @saved.set(Draft { day: 0 }) }
}

pub view GuessForm(on.consult, on.review) {
  <h2>"Morning {keeper.day}"</h2>
  <SkyLine when="Last night" sky={keeper.last_night.evening.habitat.sky}/>
  if keeper.is_save_lost {
    <p class="written" role="alert">"Your saved game couldn't be read, so this is a new one."</p>
  }
  if keeper.current.was_glimpsed_last_night() {
    <p class="written">
      "You saw it at dusk, and now you can "
      <button class="link" on.click={on.review()}>"replay the nights"</button>
      " that you've read, or "
      <button class="link" on.click={nightfall.recall_glimpse()}>"see the glimpse again"</button>
      "."
    </p>
  }
  <p>
    if keeper.day == 1 {
      "A sidewinder lives here, though you've never seen it. Care for it well, and you may. "
    }
    "Match its marks with the "
    <button class="link" on.click={on.consult()}>"field guide"</button>
    ", and look for a sign that repeats."
  </p>
  <form on.submit={write_down()}>
    <fieldset class="guesses">
      <legend>"I think it needs…"</legend>
      for need in Need.all { <Choice guess={need}/> }
      <Choice guess={none}/>
    </fieldset>
    <label>
      "Because…"
      <textarea
        rows="2"
        placeholder="What did you notice? (optional)"
        value={@draft.note}
        on.input={@saved.set(Draft { ..@draft, note: value })}
      ></textarea>
    </label>
    <button class="primary" disabled={@draft.guess == :blank}>"Write it down"</button>
  </form>
}

view Choice(guess: Need?) {
  <label>
    <input
      type="radio"
      name="guess"
      checked={@draft.guess == :guessed(guess)}
      on.change={@saved.set(Draft { ..@draft, guess: :guessed(guess) })}
    />
    {words.need_name(guess)}
  </label>
}
