import ../seasons/thaw { thaw }
import ./timetable { next_bag }
import ./towns { Town }

// A card that's booked to each of these towns, by the bag that leaves on that day.
fn booked(legs: [(Town, Day)]) -> Card {
  var card = Card(thaw().postcards[0])
  for (town, day) in legs {
    bag = next_bag(card.journey.end().town, town, day) else panic("there's no such line")
    expect bag.leaves == day
    card.obey(:book(bag), 1)
  }

  expect card.journey.bags.size == legs.size
  card
}

// The days on which the card's bags leave once it's put off, in a season of 12 days.
fn days_after(
  card: Card,
  today: Day = 1,
  rivals: [Card] = [],
  is_rush: Bool = false,
) -> List<Day>? {
  office = Office { today, last_day: 12, cards: [card] + rivals, telegrams: [], is_rush }
  journey = try put_off(office, card)
  expect journey.bags.map(bag => bag.to) == card.journey.bags.map(bag => bag.to)
  journey.bags.map(bag => bag.leaves)
}

test "an onward bag is kept if the card can still catch it, even if there's an earlier one" {
  expect days_after(booked([(:brine, 1), (:amble, 3)])) == [2, 3]
  expect days_after(booked([(:brine, 1), (:amble, 7)])) == [2, 7]
}

test "a missed connection moves to the next on its line, as far along as the delay reaches" {
  expect days_after(booked([(:inkle, 1), (:eider, 2), (:gannet, 3)])) == [3, 5, 6]
  expect days_after(booked([(:inkle, 1), (:eider, 2), (:gannet, 9)])) == [3, 5, 9]
}

test "bags that have left stay, so a card at sea is put off at its next port" {
  card = booked([(:brine, 1), (:eider, 2), (:gannet, 4)])
  expect days_after(card, today: 2) == [1, 4, 6]
  expect days_after(card, today: each(3, 4)) == [1, 2, 5]
  expect days_after(card, today: 5) is none
}

test "a card isn't put off unless all of its way fits in the season" {
  expect days_after(booked([])) is none
  expect days_after(booked([(:brine, 10)])) == [11]
  expect days_after(booked([(:brine, 11)])) is none
  expect days_after(booked([(:brine, 10), (:farthing, 11)])) is none

  // Thursday's ship leaves within the season, but takes two nights.
  expect days_after(booked([(:brine, 1), (:eider, 9)]), today: 2) is none
}

test "a full bag is passed over, whether it's the first or an onward one, but only in a rush" {
  card = booked([(:inkle, 1), (:jetsam, 2)])
  (wednesdays, thursdays) = (booked([(:inkle, 3)]), booked([(:inkle, 1), (:jetsam, 4)]))
  also_thursdays = booked([(:inkle, 3), (:jetsam, 4)])
  expect days_after(card, rivals: [wednesdays, wednesdays]) == [3, 4]
  expect days_after(card, rivals: [wednesdays], is_rush: true) == [3, 4]
  expect days_after(card, rivals: [wednesdays, wednesdays], is_rush: true) == [5, 6]
  expect days_after(card, rivals: [thursdays, also_thursdays], is_rush: true) == [3, 6]
}

test "a card isn't put off if every later bag is full" {
  last = booked([(:inkle, 10)])
  expect days_after(booked([(:inkle, 8)]), rivals: [last, last], is_rush: true) is none
}

test "a card that goes the same way twice can use its own place in a full bag" {
  card = booked([(:inkle, 1), (:farthing, 2), (:inkle, 3)])
  expect days_after(card, rivals: [booked([(:inkle, 3)])], is_rush: true) == [3, 4, 5]
}
