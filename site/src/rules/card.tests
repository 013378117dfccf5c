import ./plans { Stay, forecast }
import ./timetable { next_bag }
import ./towns { Town }

// The card is due on day 4. It's in Brine on day 2, at sea on day 3, and in Eider from day 4.
fn card_to_eider() -> Card {
  note = Note { message: "", signed: "", reply: "" }
  var card = Card(Postcard { to: :odile, note, posted: 1, due: 4 })
  for (from, to, day) in [(Town.farthing, Town.brine, 1), (:brine, :eider, 2)] {
    card.obey(:book(next_bag(from, to, day) else panic("there's no such line")), 1)
  }

  card
}

test "a card isn't handed over in another town, or while it's at sea" {
  var card = card_to_eider()
  card.meet(Stop { town: :eider, day: 2 })
  card.meet(Stop { town: :brine, day: 3 })
  card.meet(Stop { town: :eider, day: 3 })
  expect card.is_open() and card.stars() == 0
}

test "a card that meets its traveler on the way goes no further" {
  var card = card_to_eider()
  card.meet(Stop { town: :brine, day: 2 })
  expect card.delivered == Stop { town: :brine, day: 2 }
  expect card.journey.postmarks(9).map(stop => stop.town) == [Town.farthing, Town.brine]
}

fn stars_for(day: Day, asks_clerk: Bool) -> Int {
  var card = card_to_eider()
  if asks_clerk { card.obey(:ask_clerk, 1) }
  card.meet(Stop { town: :eider, day })
  card.stars()
}

expect stars_for(4, false) == 3 and stars_for(5, false) == 2
expect stars_for(4, true) == 2 and stars_for(5, true) == 1

test "a forecast gives the first day on which the card and the plans agree" {
  journey = card_to_eider().journey
  expect forecast(journey, [Stay { place: :named(:eider), from: 6, to: 8 }], 1, 9)
    == :meets(Stop { town: :eider, day: 6 })
  expect forecast(journey, [Stay { place: :somewhere_with(:castle), from: 2, to: 4 }], 1, 9)
    == :may_meet(Stop { town: :eider, day: 4 })
  expect forecast(journey, [Stay { place: :named(:eider), from: 1, to: 3 }], 1, 9) == :misses
  expect forecast(journey, [Stay { place: :named(:brine), from: 1, to: 5 }], 3, 9) == :misses
}

test "a card that waits in the wrong one of a hint's towns is no longer said to have a chance" {
  journey = card_to_eider().journey
  castle = Stay { place: :somewhere_with(:castle), from: 4, to: 6 }
  expect forecast(journey, [castle], 3, 9) == :may_meet(Stop { town: :eider, day: 4 })
  expect forecast(journey, [castle], 4, 9) == :misses
}
