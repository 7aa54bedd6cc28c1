// The verdicts and the words that a glimpse opens.
import test_tabs { BrowserTab, css }
import ./helpers { open_game }
import ./rules/game { Game }
import ./rules/good_care { care_well }

with test_tabs

// Plays on to the first glimpse, and misreads every night on the way.
fn open_journal(take played: Game) -> BrowserTab {
  while played.replays == 0 {
    played.write(:coolness, "")
    care_well(edit played)
    _ = played.leave(played.evenings.size)
  }

  tab = open_game(played)
  tab.click("Journal")
  tab
}

fn first_verdict(tab: BrowserTab) -> Text {
  tab.texts(css(".verdict")).last() else panic("the journal has an entry")
}

test "Nothing is a misreading of the first night, and isn't counted" {
  set_time_limit(2m)
  var played = Game()
  played.write(none, "")
  tab = open_journal(played)
  expect first_verdict(tab) == "Misread. It needed warmth."
  expect tab.texts(css(".written")) == ["You read 0 of 4 nights right. Each glimpse opens more."]
}
