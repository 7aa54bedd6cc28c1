// The journal's entries, and the verdicts that a glimpse opens.
import test_tabs { BrowserTab, css, open_tab }
import ./rules/game { Game }
import ./rules/night { Evening }
import ./rules/vitals { Need }
import ./support/games {
  after_glimpse, first_afternoon, kept_overnight, read_and_care, to_a_glimpse, trusting_game,
}
import ./support/hard_nights {
  bare_shed_night, cold_lost_burrow_night, hungry_night, lost_burrow_night, morning_after,
  thirsty_night, wretched_night,
}
import ./support/page { guess }
import ./support/pinned { older_journal }
import ./support/store { open_game, open_save, saved_game }

with test_tabs

// Plays on to the first glimpse, and misreads every night on the way.
fn open_journal(played: Game) -> BrowserTab {
  tab = open_game(to_a_glimpse(played, guess: :coolness))
  tab.click("Journal")
  tab
}

fn first_verdict(tab: BrowserTab) -> Text {
  tab.texts(css(".verdict")).last() else panic("the journal has an entry")
}

fn verdict_on(dusk: Evening, written: Need?) -> Text {
  var played = morning_after(dusk)
  played.write(written, "")
  first_verdict(open_journal(played))
}

test "a new journal is empty, and its first entry is sealed and brings Start over" {
  set_time_limit(2m)
  tab = open_tab("/")
  tab.click("Journal")
  expect tab.is_visible("Nothing yet. Each morning's guess will be kept here.")
  expect not tab.is_visible("Start over")

  tab.click("Today")
  guess(tab, "Warmth")
  tab.click("Journal")
  expect tab.texts(css(".written"))
    == ["Earn a glimpse, and you can replay these nights to see whether you read them right."]
  expect tab.texts(css(".verdict")) == ["Sealed until a glimpse"]
  tops = [css(".written"), css(".journal li"), "Start over"].map(it => tab.bounding_box(it).y)
  expect tops[0] < tops[1] < tops[2]
}

test "an entry tells of a thirst or a hunger that was crowded out" {
  set_time_limit(2m)
  expect verdict_on(thirsty_night, :water)
    == "Well read. It needed warmth and food. It was thirsty all night, but left too few signs."
  expect verdict_on(hungry_night, :water)
    == "Misread. It was hungry all night, but left too few signs."
}

test "an entry tells of an itch that was crowded out, even on the night that the skin came off" {
  set_time_limit(2m)
  expect verdict_on(bare_shed_night, :damp)
    == "Well read. It needed warmth and water. It was itchy all night, but left too few signs. "
      + "It was shedding."
}

test "an entry tells of signs that were hidden" {
  set_time_limit(2m)
  expect verdict_on(lost_burrow_night, none)
    == "Well read. It needed cover. Its signs for cover were hidden by morning."
  expect verdict_on(cold_lost_burrow_night, none)
    == "Misread. It needed warmth and cover. Its signs for cover were hidden by morning."
}

test "an entry tells of signs that the kept tracks showed, and a guess that went by them is well read" {
  set_time_limit(2m)
  var played = Game()
  read_and_care(edit played, guess: :coolness)
  played = kept_overnight(played)
  played.write(:warmth, "")
  tab = open_journal(played)
  expect tab.texts(css(".verdict.right"))
    == ["Well read. It needed nothing. With the kept tracks, the sand showed signs for warmth."]
  expect tab.texts(css(".written")) == ["You read 1 of 4 nights right. Each glimpse opens more."]
}

test "three needs are listed with a comma" {
  set_time_limit(2m)
  expect verdict_on(wretched_night, :food) == "Well read. It needed warmth, water and food."
}

test "a fair reading of a hard night is counted, and gives nothing away until then" {
  set_time_limit(2m)
  (dusk, written, news) = each(
    (hungry_night, "Food", "It had an easy night, and trusts you more."),
    (lost_burrow_night, "Nothing", "Something was amiss, and it's no bolder today."),
  )
  sealed = open_game(morning_after(dusk))
  guess(sealed, written)
  expect sealed.texts(css(".written")) == ["You wrote: {written}. {news}"]
  sealed.click("Journal")
  expect sealed.texts(css(".verdict")) == ["Sealed until a glimpse"]
  expect sealed.count(css(".verdict.right")) == 0
  played = saved_game(sealed)
  sealed.close()

  opened = open_journal(played)
  expect opened.count(css(".verdict.right")) == 1
  expect opened.texts(css(".written"))[0].starts_with("You read 1 of ")
}

test "Nothing is a misreading of the first night, and isn't counted" {
  set_time_limit(2m)
  tab = open_journal(first_afternoon())
  expect first_verdict(tab) == "Misread. It needed warmth."
  expect tab.texts(css(".written")) == ["You read 0 of 4 nights right. Each glimpse opens more."]
}

test "an older game keeps its trust, its verdicts and its count, even once it's saved again" {
  set_time_limit(2m)
  tab = open_save(older_journal)
  expect tab.texts(css(".trust")) == ["Trust 2 of 6"]
  guess(tab, "Nothing")
  tab.reload()
  tab.click("Journal")
  expect tab.texts(css(".trust")) == ["Trust 2 of 6"]
  expect tab.texts(css(".written")) == ["You read 1 of 4 nights right. Each glimpse opens more."]
  expect tab.texts(css(".verdict")) == [
    "Sealed until a glimpse",
    "Well read. It needed warmth and cover.",
    "Misread. It needed cover.",
    "Misread. It needed nothing.",
    "Misread. It needed warmth and food.",
  ]
}

test "before a glimpse, the journal gives nothing away" {
  set_time_limit(2m)
  tab = open_game(trusting_game())
  tab.click("Journal")
  expect tab.texts(css(".verdict")) == List.filled(4, "Sealed until a glimpse")
  expect tab.count(css(".journal button")) == 0
}

test "a glimpse opens the nights before it, and no later one" {
  set_time_limit(2m)
  tab = open_game(after_glimpse())
  guess(tab, "Nothing")
  tab.click("Journal")
  expect tab.texts(css(".written")) == ["You read 3 of 4 nights right. Each glimpse opens more."]
  expect tab.texts(css(".journal li")) == [
    "Night 5: Hot, 31 °C Full moon You wrote: Nothing Sealed until a glimpse",
    "Night 4: Mild, 24 °C Half moon You wrote: Nothing Well read. It needed nothing.",
    "Night 3: Cool, 20 °C Half moon You wrote: Water Misread. It needed nothing.",
    "Night 2: Cool, 20 °C No moon You wrote: Nothing Well read. It needed nothing.",
    "Night 1: Cool, 20 °C No moon You wrote: Warmth Three tight coils Well read. It needed warmth.",
  ]
  expect tab.count(css(".journal button")) == 4
}
