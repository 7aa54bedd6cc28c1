import ./rules/spot { Spot }

test "an entry gives every sentence that applies, in order" {
  written = Reading {
    guess: none,
    note: "",
    unmet: [:warmth, :coolness, :cover],
    hidden: [:warmth, :coolness, :cover],
    crowded_out: [:thirst, :hunger],
    left_mouse: false,
  }

  expect truth(written)
    == "It needed warmth, cooler sand and cover. "
      + "Its signs for warmth, cooler sand and cover were hidden by morning. "
      + "It was thirsty and hungry all night, but left too few signs."
}

test "an entry for a night of a shed ends by saying so" {
  written = Reading { guess: none, note: "", unmet: [], left_mouse: false, was_shedding: true }
  expect truth(written) == "It needed nothing. It was shedding."
  expect truth(Reading { ..written, unmet: [:water] }) == "It needed water. It was shedding."
  expect truth(Reading { ..written, unmet: [:cover, :damp], hidden: [:damp] })
    == "It needed cover and damp. Its signs for damp were hidden by morning. It was shedding."
  expect truth(Reading { ..written, crowded_out: [:thirst, :itch] })
    == "It was thirsty and itchy all night, but left too few signs. It was shedding."
}

test "an entry tells what the kept tracks showed, after what the snake needed" {
  written = Reading { guess: none, note: "", unmet: [], lingering: [:warmth], left_mouse: false }
  expect truth(written)
    == "It needed nothing. With the kept tracks, the sand showed signs for warmth."
  expect truth(Reading {
    ..written,
    unmet: [:damp],
    lingering: [:warmth, :cover],
    was_shedding: true,
  })
    == "It needed damp. With the kept tracks, the sand showed signs for warmth and cover. "
      + "It was shedding."
}

test "a kept mark says which night made it, and a collected skin isn't offered again" {
  found = Clue {
    act: :slough,
    first: 5,
    last: 9,
    minutes: 50,
    spot: Spot { x: 0, y: 0 },
    is_kept: true,
  }

  expect clue_name(found) == "Imprint"
  expect describe(found)
    == "From the night before last. The snake worked its old skin off here. It stayed about 50 minutes."
}
