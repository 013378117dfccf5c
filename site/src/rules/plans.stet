// What travelers tell the office. It may be vague, incomplete or out of date.
import ./calendar { Day }
import ./journey { Journey, Stop }
import ./towns { Sight, Town }
import ./travelers { Traveler }

pub type Place = named(Town) | somewhere_with(Sight)

pub fn Place.could_be(self, town: Town) -> Bool {
  match self {
    :named(named) => named == town
    :somewhere_with(sight) => town.sight == sight
  }
}

// From the dawn of `from` to the dusk of `to`.
pub data Stay { place: Place, from: Day, to: Day }

pub fn Stay.covers(self, day: Day) -> Bool { @from <= day <= @to }

// `stays` is the sender's whole itinerary, and replaces the one before. The itinerary that someone
// left at the counter before setting out counts as a telegram of day 0.
pub data Telegram { day: Day, sender: Traveler, text: Text, stays: List<Stay> }

pub spec fn are_in_order(telegrams: [Telegram]) -> Bool {
  every later in 0..telegrams.size {
    every earlier in 0..later { telegrams[earlier].day <= telegrams[later].day }
  }
}

pub type Forecast = meets(Stop) | may_meet(Stop) | misses

// The first day, from today on, when a card on this journey would be where these plans put its
// traveler.
pub fn forecast(journey: Journey, stays: [Stay], today: Day, last_day: Day) -> Forecast {
  claim is_founded(result, journey, stays, today, last_day)
  claim misses_nothing(result, journey, stays, today, last_day)

  for day in today..=last_day {
    town = journey.town_on(day) else continue
    stay = stays.first_where(stay => stay.covers(day) and stay.place.could_be(town)) else continue

    // If the traveler were here, the card would have been handed over this morning.
    if stay.covers(today) and journey.town_on(today) == town { continue }
    return match stay.place {
      :named(_) => :meets(Stop { town, day })
      :somewhere_with(_) => :may_meet(Stop { town, day })
    }
  }

  :misses
}

// "Meets" is only said of a town that the plans name, and "may meet" of one that they hint at.
pub spec fn is_founded(
  forecast: Forecast,
  journey: Journey,
  stays: [Stay],
  today: Day,
  last_day: Day,
) -> Bool {
  if forecast is :meets(stop) | :may_meet(stop) {
    today <= stop.day <= last_day and journey.town_on(stop.day) == stop.town and any stay in stays {
      allows(stay, stop)
        and not is_ruled_out(stay, stop.town, journey, today)
        and (stay.place is :named(_)) == (forecast is :meets(_))
    }
  } else {
    true
  }
}

// No meeting is passed over, unless it's in a stay that has been ruled out.
pub spec fn misses_nothing(
  forecast: Forecast,
  journey: Journey,
  stays: [Stay],
  today: Day,
  last_day: Day,
) -> Bool {
  every day in today..=last_day {
    if journey.town_on(day) is some(town)
        and any stay in stays { allows(stay, Stop { town, day }) }
        and every stay in stays {
          not (allows(stay, Stop { town, day }) and is_ruled_out(stay, town, journey, today))
        } {
      forecast is :meets(stop) | :may_meet(stop) and stop.day <= day
    }
  }
}

// The stay has begun, and the card is in this town today without having met its traveler.
spec fn is_ruled_out(stay: Stay, town: Town, journey: Journey, today: Day) -> Bool {
  stay.from <= today and journey.town_on(today) == town
}

// This doesn't call `covers` or `could_be`, so that a slip in them breaks the forecast's claims.
spec fn allows(stay: Stay, stop: Stop) -> Bool {
  stay.from <= stop.day <= stay.to and match stay.place {
    :named(town) => town == stop.town
    :somewhere_with(sight) => stop.town.sight == sight
  }
}

// A card's own itinerary. It waits in its last town until the season ends.
pub fn layovers(journey: Journey, last_day: Day) -> List<Stay> {
  var stays = List<Stay>()
  for i, stop in journey.stops() {
    to = journey.bags.get(i)?.leaves else last_day
    stays.push(Stay { place: :named(stop.town), from: stop.day, to })
  }

  stays
}

// What's left of these stays, from today on.
pub fn remaining(stays: [Stay], today: Day) -> List<Stay> {
  stays.filter(stay => stay.to >= today).map(stay => Stay { ..stay, from: max(stay.from, today) })
}

pub fn Forecast.stop(self) -> Stop? {
  match self {
    :meets(stop) | :may_meet(stop) => stop
    :misses => none
  }
}
