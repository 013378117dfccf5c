// How the page describes a card.
import ./rules/calendar { Day, date }
import ./rules/card { Card }
import ./rules/office { Office }
import ./rules/plans { Place, Stay }
import ./rules/towns { office_town }
import ./rules/travelers { Traveler }

pub fn whereabouts(card: Card, today: Day) -> Text {
  if card.journey.aboard(today) is some(bag) { return "At sea, bound for {bag.to.title}" }
  town = card.journey.town_on(today) else office_town
  if town == office_town { "At the office" } else { "In {town.title}" }
}

pub type Mood = good | unsure | bad

// How a card's prospects look, going by the plans that the office has been told.
pub data Outlook { mood: Mood, text: Text }

pub fn outlook(office: Office, card: Card) -> Outlook {
  name = card.postcard.to.short
  if office.today >= office.last_day { return Outlook { mood: :bad, text: "Never met {name}" } }
  forecast = office.forecast_for(card)
  stop = forecast.stop() else {
    text = if card.journey.bags.is_empty() { "Needs a bag" } else { "Not yet set to meet {name}" }
    return Outlook { mood: :bad, text }
  }

  (is_sure, is_late) = (forecast is :meets(_), stop.day > card.postcard.due)
  verb = if is_sure { "Meets" } else { "May meet" }
  Outlook {
    mood: if is_sure and not is_late { :good } else { :unsure },
    text: "{verb} {name}{if is_late { " late" } else { "" }} in {stop.town.title}, {date(stop.day)}",
  }
}

// Who a traveler is. While their plans name no town, it adds the last one that they did, since a
// hint is worked out from there.
pub fn introduction(office: Office, traveler: Traveler) -> Text {
  named =
    office.plans_of(traveler).filter(stay => stay.place is :named(_) and stay.from <= office.today)
  match named.last() {
    some(stay) if stay.to < office.today => "{traveler.calling}, last in {place_name(stay.place)}"
    else => traveler.calling
  }
}

pub fn evening(day: Day, today: Day) -> Text {
  if day == today { "tonight" } else { date(day) }
}

pub fn place_name(place: Place) -> Text {
  match place {
    :named(town) => town.title
    :somewhere_with(sight) => "by {sight.title}"
  }
}

pub fn dates(stay: Stay) -> Text {
  if stay.from == stay.to { date(stay.from) } else { "{date(stay.from)} to {date(stay.to)}" }
}

pub fn telegraphese(text: Str) -> Text { text.replace(",", "").replace(".", " stop").upper_ascii() }

expect telegraphese("Well, no. Going.") == "WELL NO STOP GOING STOP"
