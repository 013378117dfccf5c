// The clerk suggests routes. He's given only an Office, so he can't know more than it was told, and
// he never guesses at a hint.
import ./calendar { Day }
import ./card { Card, Order }
import ./journey { Journey, Stop }
import ./office { Office }
import ./plans { Stay }
import ./timetable { next_bags }

pub data Route { journey: Journey, meeting: Stop }

// The route that meets the traveler soonest, whatever is on the card's slip now.
pub fn suggest(office: Office, card: Card) -> Route? {
  // The route brings the card to a town that the traveler's latest plans name, on one of its days.
  claim if result is some(route) {
    route.meeting.day >= office.today
      and route.journey.town_on(route.meeting.day) == route.meeting.town
      and any stay in office.plans_of(card.postcard.to) {
        stay.place == :named(route.meeting.town) and stay.from <= route.meeting.day <= stay.to
      }
  }

  // It's a route for this card: it keeps the bags that have left, and adds none that has.
  claim if result is some(route) {
    card.is_open() and carries_on(route.journey, card.journey, office.today)
  }

  if not card.is_open() { return none }
  var held = card.journey
  held.hold(office.today)
  stays = office.plans_of(card.postcard.to)
  routes = fastest_journeys(held, office.today).filter_map(it => route_to(it, stays, office.today))
  routes.min_by(route => (route.meeting.day, route.journey.bags.size))
}

// Whether two journeys have the same past, and differ only in their slips.
pub spec fn carries_on(journey: Journey, from: Journey, today: Day) -> Bool {
  journey.start == from.start
    and journey.bags[..journey.departed(today)] == from.bags[..from.departed(today)]
}

// The first meeting that a card gets by waiting at the end of this journey.
fn route_to(journey: Journey, stays: [Stay], today: Day) -> Route? {
  end = journey.end()
  ready = max(end.day, today)
  stay = try stays
    .filter(it => it.place == :named(end.town) and it.covers(max(ready, it.from)))
    .min_by(it => it.from)
  Route { journey, meeting: Stop { town: end.town, day: max(ready, stay.from) } }
}

// The way to reach each town soonest, by Dijkstra's search. A card can always wait, so a later
// arrival is never more useful.
fn fastest_journeys(start: Journey, today: Day) -> List<Journey> {
  claim every journey in result { carries_on(journey, start, today) }

  var fastest = List<Journey>(), open: List<Journey> = [start]
  while open.min_by(it => (it.end().day, it.bags.size)) is some(nearest) {
    invariant every it in fastest { carries_on(it, start, today) }
    invariant every it in open { carries_on(it, start, today) }

    journey = copy nearest
    end = journey.end()
    open.retain(other => other.end().town != end.town)
    for bag in next_bags(end.town, max(end.day, today)) {
      invariant every it in open { carries_on(it, start, today) }

      if fastest.any(other => other.end().town == bag.to) { continue }
      var longer = journey
      if longer.book(bag, today) { open.push(longer) }
    }

    fastest.push(journey)
  }

  fastest
}

// The orders that put a card on this route.
pub fn Route.orders(self, today: Day) -> List<Order> {
  [Order.hold] + @journey.slip(today).map(bag => Order.book(bag))
}

// "Do that" gives the route's orders one by one, and that leaves the card on just that route. This
// is here for its claim, and the page doesn't call it.
pub fn can_follow_advice(office: Office, take card: Card) -> Bool {
  claim result

  route = suggest(office, card) else return true
  spec gone = route.journey.departed(office.today)
  for given, order in route.orders(office.today) {
    invariant card.is_open() and carries_on(route.journey, card.journey, office.today)
    invariant given == 0 or card.journey.bags == route.journey.bags[..gone + given - 1]

    card.obey(order, office.today)
  }

  card.journey == route.journey
}
