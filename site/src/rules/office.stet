// All that the forwarding office knows on one day. The page and the clerk work from this, and
// there's nothing in it about where travelers really are, or about telegrams that are yet to come.
import ./calendar { Day }
import ./card { Card }
import ./plans { Forecast, Stay, Telegram, forecast }
import ./timetable { Bag, next_bags }
import ./travelers { Traveler }

// A card's number is its place in `cards`.
pub data Office { today: Day, last_day: Day, cards: List<Card>, telegrams: List<Telegram> }

pub fn Office.telegrams_from(self, traveler: Traveler) -> List<Telegram> {
  @telegrams.filter(telegram => telegram.sender == traveler)
}

// The latest plans that the office has been told.
pub fn Office.plans_of(self, traveler: Traveler) -> List<Stay> {
  @telegrams.last_where(telegram => telegram.sender == traveler)?.stays else []
}

pub fn Office.forecast_for(self, card: Card) -> Forecast {
  forecast(card.journey, @plans_of(card.postcard.to), @today, @last_day)
}

// The next bag on each line from where the card's slip ends, if it arrives before the season does.
pub fn Office.bags_for(self, card: Card) -> List<Bag> {
  if not card.is_open() { return [] }
  end = card.journey.end()
  next_bags(end.town, max(end.day, @today)).filter(bag => bag.arrives <= @last_day)
}

pub fn Office.stars(self) -> Int { @cards.sum(card => card.stars()) }

// Whether, as far as the office knows, this card won't be delivered unless something is done.
pub fn Office.is_astray(self, card: Card) -> Bool {
  card.is_open() and @forecast_for(card) == :misses
}
