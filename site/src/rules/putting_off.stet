// Putting a card off: the same way, from a later bag.
import ./calendar { Day }
import ./card { Card }
import ./journey { Journey }
import ./office { Office }
import ./timetable { Bag }

// The card's journey once it has been put off, or none if it can't be.
pub fn put_off(office: Office, card: Card) -> Journey? {
  slip = card.journey.slip(office.today)
  if not card.is_open() or slip.is_empty() { return none }
  var journey = card.journey
  journey.hold(office.today)
  for place, booked in slip {
    ready = if place == 0 { booked.leaves + 1 } else { max(booked.leaves, journey.end().day) }
    _ = journey.book(try same_way_from(office, card, booked, ready), office.today)
  }

  journey
}

// The first bag with room that goes the same way from this evening on, within the season.
fn same_way_from(office: Office, card: Card, booked: Bag, ready: Day) -> Bag? {
  full = office.full_for(card)
  for evening in ready..office.last_day {
    bag = booked.on_evening(evening) else continue
    if bag.arrives <= office.last_day and not full.has(bag) { return bag }
  }

  none
}
