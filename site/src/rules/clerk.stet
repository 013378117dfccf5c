// The clerk suggests routes. He's given only an Office, so he can't know more than it was told, and
// he never guesses at a hint.
import ./calendar { Day }
import ./card { Card, Order }
import ./journey { Journey, Stop, arrival }
import ./office { Office }
import ./plans { Stay }
import ./timetable { Bag, next_bags }

pub data Route { journey: Journey, meeting: Stop }

// The route that meets the traveler soonest, whatever is on the card's slip now.
pub fn suggest(office: Office, card: Card) -> Route? {
  // The route brings the card to a town that the traveler's latest plans name, on one of its days.
  claim if result is some(route) {
    route.meeting.day >= office.today
      and route.journey.town_on(route.meeting.day) == route.meeting.town
      and any stay in office.plans_of(card.postcard.to) {
        stay.place == :named(route.meeting.town) and stay.from <= route.meeting.day <= stay.to
      }
  }

  // It's a route for this card: it keeps the bags that have left, and adds none that has.
  claim if result is some(route) {
    card.is_open() and carries_on(route.journey, card.journey, office.today)
  }

  // If any other slip would meet those plans, he finds a route, and his meets them no later.
  claim every other: Journey {
    every meeting: Stop {
      if card.is_open()
          and carries_on(other, card.journey, office.today)
          and meeting.day >= office.today
          and other.town_on(meeting.day) == meeting.town
          and is_planned(office.plans_of(card.postcard.to), meeting) {
        result is some(route) and route.meeting.day <= meeting.day
      }
    }
  }

  if not card.is_open() { return none }
  var held = card.journey
  held.hold(office.today)
  stays = office.plans_of(card.postcard.to)
  journeys = fastest_journeys(held, office.today)
  routes = journeys.filter_map(it => route_to(it, stays, office.today))
  prove every other: Journey {
    every meeting: Stop {
      if carries_on(other, card.journey, office.today)
          and meeting.day >= office.today
          and other.town_on(meeting.day) == meeting.town
          and is_planned(stays, meeting) {
        any route in routes { route.meeting.day <= meeting.day }
      }
    }
  } by {
    nothing_is_faster(journeys, held, other, office.today, other.departed(meeting.day))
    prove reaches(journeys, meeting)
  }

  routes.min_by(route => (route.meeting.day, route.journey.bags.size))
}

// Whether two journeys have the same past, and differ only in their slips.
spec fn carries_on(journey: Journey, from: Journey, today: Day) -> Bool {
  journey.start == from.start
    and journey.bags[..journey.departed(today)] == from.bags[..from.departed(today)]
}

spec fn is_planned(stays: [Stay], stop: Stop) -> Bool {
  any stay in stays {
    stay.place == :named(stop.town) and stay.from <= stop.day <= stay.to
  }
}

// The first meeting that a card gets by waiting at the end of this journey.
fn route_to(journey: Journey, stays: [Stay], today: Day) -> Route? {
  claim every meeting: Stop {
    if ends_by(journey, meeting) and meeting.day >= today and is_planned(stays, meeting) {
      result is some(route) and route.meeting.day <= meeting.day
    }
  }

  end = journey.end()
  ready = max(end.day, today)
  stay = try stays
    .filter(it => it.place == :named(end.town) and it.covers(max(ready, it.from)))
    .min_by(it => it.from)
  Route { journey, meeting: Stop { town: end.town, day: max(ready, stay.from) } }
}

// The way to reach each town soonest, by Dijkstra's search. A card can always wait, so a later
// arrival is never more useful.
fn fastest_journeys(start: Journey, today: Day) -> List<Journey> {
  claim every journey in result { carries_on(journey, start, today) }
  claim reaches(result, start.end()) and is_explored(result, result, [], today)

  var fastest = List<Journey>(), open: List<Journey> = [start]
  while open.min_by(it => (it.end().day, it.bags.size)) is some(nearest) {
    invariant every it in fastest { carries_on(it, start, today) }
    invariant every it in open { carries_on(it, start, today) }
    invariant every done in fastest {
      every it in open { done.end().day <= it.end().day }
    }

    invariant reaches(fastest, start.end()) or reaches(open, start.end())
    invariant is_explored(fastest, fastest, open, today)

    journey = copy nearest
    end = journey.end()
    spec before = open
    open.retain(other => other.end().town != end.town)
    prove every stop: Stop {
      if reaches(before, stop) { ends_by(journey, stop) or reaches(open, stop) }
    }

    spec kept = open
    bags = next_bags(end.town, max(end.day, today))
    for tried, bag in bags {
      invariant every it in open { carries_on(it, start, today) and it.end().day >= end.day }
      invariant every stop: Stop {
        if reaches(kept, stop) { reaches(open, stop) }
      }

      invariant every it in bags[..tried] {
        reaches(fastest, arrival(it)) or reaches(open, arrival(it))
      }

      if fastest.any(other => other.end().town == bag.to) { continue }
      var longer = journey
      if longer.book(bag, today) { open.push(longer) }
    }

    prove is_explored([journey], fastest, open, today)
    fastest.push(journey)
  }

  fastest
}

spec fn ends_by(journey: Journey, stop: Stop) -> Bool {
  journey.end().town == stop.town and journey.end().day <= stop.day
}

spec fn reaches(journeys: [Journey], stop: Stop) -> Bool {
  any journey in journeys { ends_by(journey, stop) }
}

// Wherever one more bag could take one of these journeys, `fastest` or `open` gets there as soon.
spec fn is_explored(journeys: [Journey], fastest: [Journey], open: [Journey], today: Day) -> Bool {
  every journey in journeys {
    every bag: Bag {
      if bag.from == journey.end().town and bag.leaves >= max(journey.end().day, today) {
        reaches(fastest, arrival(bag)) or reaches(open, arrival(bag))
      }
    }
  }
}

// The search keeps up with any other journey, bag by bag.
proof fn nothing_is_faster(
  fastest: [Journey],
  held: Journey,
  other: Journey,
  today: Day,
  count: Int,
) {
  require held.departed(today) == held.bags.size, carries_on(other, held, today)
  require reaches(fastest, held.end()), is_explored(fastest, fastest, [], today)
  require held.bags.size <= count <= other.bags.size
  claim reaches(fastest, if count == 0 { other.start } else { arrival(other.bags[count - 1]) })

  if count > held.bags.size { nothing_is_faster(fastest, held, other, today, count - 1) }
}

// The orders that put a card on this route.
pub fn Route.orders(self, today: Day) -> List<Order> {
  [Order.hold] + @journey.slip(today).map(bag => Order.book(bag))
}

// "Do that" gives the route's orders one by one, and that leaves the card on just that route. This
// is here for its claim, and the page doesn't call it.
pub fn can_follow_advice(office: Office, take card: Card) -> Bool {
  claim result

  route = suggest(office, card) else return true
  spec gone = route.journey.departed(office.today)
  for given, order in route.orders(office.today) {
    invariant card.is_open() and carries_on(route.journey, card.journey, office.today)
    invariant given == 0 or card.journey.bags == route.journey.bags[..gone + given - 1]

    card.obey(order, office.today)
  }

  card.journey == route.journey
}
