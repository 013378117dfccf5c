// The clerk suggests routes. He's given only an Office, so he can't know more than it was told, and
// he never guesses at a hint.
import ./calendar { Day }
import ./card { Card }
import ./journey { Journey, Stop, carries_on }
import ./office { Office, has_room }
import ./plans { Stay }
import ./search { ends_by, fastest_journeys, nothing_is_faster }

pub data Route { journey: Journey, meeting: Stop }

// The route by bags with room that meets the traveler soonest, whatever is on the card's slip now.
pub fn suggest(office: Office, card: Card) -> Route? {
  claim if result is some(route) { could_meet(office, card, route.journey, route.meeting) }

  // It has no bag beyond the meeting, and so none that the season would turn away.
  claim if result is some(route) {
    every bag in route.journey.bags { bag.arrives <= route.meeting.day }
  }

  // If any other slip would meet those plans, he finds a route, and his meets them no later.
  claim every other: Journey {
    every meeting: Stop {
      if could_meet(office, card, other, meeting) {
        result is some(route) and route.meeting.day <= meeting.day
      }
    }
  }

  if not card.is_open() { return none }
  var held = card.journey
  held.hold(office.today)
  stays = office.plans_of(card.postcard.to)
  full = office.full_for(card)
  journeys = fastest_journeys(held, office.today, full)
  routes = journeys.filter_map(it => route_to(it, stays, office.today, office.last_day))
  prove every other: Journey {
    every meeting: Stop {
      if could_meet(office, card, other, meeting) {
        any route in routes { route.meeting.day <= meeting.day }
      }
    }
  } by {
    nothing_is_faster(journeys, held, other, office.today, full, other.departed(meeting.day))
  }

  routes.min_by(route => (route.meeting.day, route.journey.bags.size))
}

// Whether it's only full bags that keep him from a route.
pub fn is_crowded_out(office: Office, card: Card) -> Bool {
  claim result
    == (suggest(office, card) is none and any journey: Journey {
      any meeting: Stop { would_meet(office, card, journey, meeting) }
    })

  claim office.is_rush or not result

  suggest(office, card) is none and suggest(Office { ..office, is_rush: false }, card) is not none
}

spec fn could_meet(office: Office, card: Card, journey: Journey, meeting: Stop) -> Bool {
  would_meet(office, card, journey, meeting)
    and every bag in journey.bags { has_room(office, card, bag) }
}

// The card is undelivered, and this journey keeps the bags that have left and adds none that has.
// It brings the card to a town that the traveler's latest plans name, on one of its days that's
// within the season.
spec fn would_meet(office: Office, card: Card, journey: Journey, meeting: Stop) -> Bool {
  card.is_open()
    and carries_on(journey, card.journey, office.today)
    and office.today <= meeting.day <= office.last_day
    and journey.town_on(meeting.day) == meeting.town
    and is_planned(office.plans_of(card.postcard.to), meeting)
}

spec fn is_planned(stays: [Stay], stop: Stop) -> Bool {
  any stay in stays {
    stay.place == :named(stop.town) and stay.from <= stop.day <= stay.to
  }
}

// The first meeting that a card gets by waiting at the end of this journey.
fn route_to(journey: Journey, stays: [Stay], today: Day, last_day: Day) -> Route? {
  claim if result is some(route) {
    route.journey == journey
      and today <= route.meeting.day <= last_day
      and journey.town_on(route.meeting.day) == route.meeting.town
      and is_planned(stays, route.meeting)
      and every bag in journey.bags { bag.arrives <= route.meeting.day }
  }

  claim every meeting: Stop {
    if ends_by(journey, meeting)
        and today <= meeting.day <= last_day
        and is_planned(stays, meeting) {
      result is some(route) and route.meeting.day <= meeting.day
    }
  }

  end = journey.end()
  ready = max(end.day, today)
  stay = try stays
    .filter(it => it.place == :named(end.town) and it.covers(max(ready, it.from)))
    .min_by(it => it.from)
  day = max(ready, stay.from)
  if day > last_day { return none }
  Route { journey, meeting: Stop { town: end.town, day } }
}

// A card's due date was set by someone who knew the telegrams to come, so it could give them away.
// Nothing sways the clerk but the calendar, the card's journey, its traveler's latest plans and, in
// a rush, which bags are full.
pub proof fn advice_is_only_from_plans(office: Office, card: Card, elsewhere: Office, twin: Card) {
  require office.today == elsewhere.today, office.last_day == elsewhere.last_day
  require card.journey == twin.journey, card.is_open() == twin.is_open()
  require office.plans_of(card.postcard.to) == elsewhere.plans_of(twin.postcard.to)
  require office.full_for(card) == elsewhere.full_for(twin)

  claim suggest(office, card) == suggest(elsewhere, twin)
}
