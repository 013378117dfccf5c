// Putting a card off: the same way, from a later bag.
import ./calendar { Day }
import ./card { Card }
import ./journey { Journey, carries_on }
import ./office { Office, has_room }
import ./timetable { Bag, go_same_way }

// The card's journey once it has been put off, or none if it can't be.
pub fn put_off(office: Office, card: Card) -> Journey? {
  claim if result is some(journey) { is_put_off(office, card, journey) }

  // If there's any way to put it off, this finds one, and none of its bags is later than it need
  // be.
  claim every other: Journey {
    if is_put_off(office, card, other) { result is some(journey) and keeps_up(journey, other) }
  }

  // The player never has a town to book again.
  claim if result is some(journey) {
    journey.bags.map(bag => bag.to) == card.journey.bags.map(bag => bag.to)
  }

  slip = card.journey.slip(office.today)
  if not card.is_open() or slip.is_empty() { return none }
  var journey = card.journey
  journey.hold(office.today)
  spec gone = card.journey.departed(office.today)
  for place, booked in slip {
    invariant carries_on(journey, card.journey, office.today) and journey.bags.size == gone + place
    invariant every i in gone..gone + place { can_replace(office, card, i, journey.bags[i]) }
    invariant every other: Journey {
      if is_put_off(office, card, other) { keeps_up(journey, other) }
    }

    ready = if place == 0 { booked.leaves + 1 } else { max(booked.leaves, journey.end().day) }
    _ = journey.book(try same_way_from(office, card, booked, ready), office.today)
  }

  journey
}

// The card is undelivered and has a bag that's yet to leave. This journey keeps those that have
// left, and has one in place of each of the others.
spec fn is_put_off(office: Office, card: Card, journey: Journey) -> Bool {
  gone = card.journey.departed(office.today)
  card.is_open()
    and gone < card.journey.bags.size == journey.bags.size
    and carries_on(journey, card.journey, office.today)
    and every i in gone..journey.bags.size { can_replace(office, card, i, journey.bags[i]) }
}

// It goes the same way as the card's bag in this place, has room, and arrives within the season.
// It's no earlier, and for the first that hasn't left, it's later.
spec fn can_replace(office: Office, card: Card, place: Int, bag: Bag) -> Bool {
  card.journey.bags.get(place) is some(booked)
    and go_same_way(bag, booked)
    and has_room(office, card, bag)
    and bag.arrives <= office.last_day
    and bag.leaves >= booked.leaves
    and (place != card.journey.departed(office.today) or bag.leaves > booked.leaves)
}

spec fn keeps_up(journey: Journey, other: Journey) -> Bool {
  journey.bags.size <= other.bags.size
    and every i, bag in journey.bags { bag.leaves <= other.bags[i].leaves }
}

// The first bag with room that goes the same way from this evening on, within the season.
fn same_way_from(office: Office, card: Card, booked: Bag, ready: Day) -> Bag? {
  claim if result is some(bag) {
    go_same_way(bag, booked)
      and bag.leaves >= ready
      and bag.arrives <= office.last_day
      and has_room(office, card, bag)
  }

  claim every other: Bag {
    if go_same_way(other, booked)
        and other.leaves >= ready
        and other.arrives <= office.last_day
        and has_room(office, card, other) {
      result is some(bag) and bag.leaves <= other.leaves
    }
  }

  full = office.full_for(card)
  for evening in ready..office.last_day {
    bag = booked.on_evening(evening) else continue
    if bag.arrives <= office.last_day and not full.has(bag) { return bag }
  }

  none
}
