// All that the forwarding office knows on one day. The page and the clerk work from this, and
// there's nothing in it about where travelers really are, or about telegrams that are yet to come.
import ./calendar { Day }
import ./card { Card }
import ./plans { Forecast, Stay, Telegram, forecast, is_founded, misses_nothing }
import ./timetable { Bag, go_same_way, has_bag_by, next_bags }
import ./travelers { Traveler }

// In a rush, that is. Otherwise a bag has no limit.
pub const places_in_a_bag = 2

// A card's number is its place in `cards`.
pub data Office {
  today: Day,
  last_day: Day,
  cards: List<Card>,
  telegrams: List<Telegram>,
  is_rush: Bool = false,
}

pub fn Office.telegrams_from(self, traveler: Traveler) -> List<Telegram> {
  @telegrams.filter(telegram => telegram.sender == traveler)
}

// The latest plans that the office has been told.
pub fn Office.plans_of(self, traveler: Traveler) -> List<Stay> {
  claim every i, telegram in @telegrams {
    if is_latest(@telegrams, i, traveler) { result == telegram.stays }
  }

  claim if @telegrams.all(telegram => telegram.sender != traveler) { result.is_empty() }

  @telegrams.last_where(telegram => telegram.sender == traveler)?.stays else []
}

spec fn is_latest(telegrams: [Telegram], i: Int, sender: Traveler) -> Bool {
  0 <= i < telegrams.size
    and telegrams[i].sender == sender
    and every later in i + 1..telegrams.size { telegrams[later].sender != sender }
}

pub fn Office.forecast_for(self, card: Card) -> Forecast {
  spec plans = @plans_of(card.postcard.to)
  claim is_founded(result, card.journey, plans, @today, @last_day)
  claim misses_nothing(result, card.journey, plans, @today, @last_day)

  forecast(card.journey, @plans_of(card.postcard.to), @today, @last_day)
}

// The next bag on each line from where the card's slip ends, if it arrives before the season does.
pub fn Office.bags_for(self, card: Card) -> List<Bag> {
  // The card can catch every bag that's offered, and no line that it could catch is left out.
  claim every bag in result { is_catchable(self, card, bag) }
  claim every bag: Bag {
    if is_catchable(self, card, bag) { has_bag_by(result, bag.line, bag.leaves) }
  }

  if not card.is_open() { return [] }
  end = card.journey.end()
  next_bags(end.town, max(end.day, @today)).filter(bag => bag.arrives <= @last_day)
}

// The next bag after this one that goes the same way, of those that the card can catch.
pub fn Office.later_bag(self, card: Card, shown: Bag) -> Bag? {
  claim if result is some(bag) {
    is_catchable(self, card, bag) and go_same_way(bag, shown) and bag.leaves > shown.leaves
  }

  claim every other: Bag {
    if is_catchable(self, card, other)
        and go_same_way(other, shown)
        and other.leaves > shown.leaves {
      result is some(bag) and bag.leaves <= other.leaves
    }
  }

  for evening in shown.leaves + 1..@last_day {
    if shown.on_evening(evening) is some(bag) and @can_catch(card, bag) { return bag }
  }

  none
}

// The last bag before this one that goes the same way, of those that the card can catch.
pub fn Office.earlier_bag(self, card: Card, shown: Bag) -> Bag? {
  claim if result is some(bag) {
    is_catchable(self, card, bag) and go_same_way(bag, shown) and bag.leaves < shown.leaves
  }

  claim every other: Bag {
    if is_catchable(self, card, other)
        and go_same_way(other, shown)
        and other.leaves < shown.leaves {
      result is some(bag) and bag.leaves >= other.leaves
    }
  }

  for evening in reverse @today..shown.leaves {
    if shown.on_evening(evening) is some(bag) and @can_catch(card, bag) { return bag }
  }

  none
}

pub fn Office.can_catch(self, card: Card, bag: Bag) -> Bool {
  claim result == is_catchable(self, card, bag)

  end = card.journey.end()
  if not card.is_open() or bag.from != end.town { return false }
  end.day <= bag.leaves and @today <= bag.leaves and bag.arrives <= @last_day
}

pub spec fn is_catchable(office: Office, card: Card, bag: Bag) -> Bool {
  end = card.journey.end()
  card.is_open()
    and bag.from == end.town
    and bag.leaves >= max(end.day, office.today)
    and bag.arrives <= office.last_day
}

// A card's places are just the bags of its journey, so there's no other list to keep in step.
pub fn Office.cards_in(self, bag: Bag) -> List<Card> {
  @cards.filter(card => card.journey.bags.has(bag))
}

pub fn Office.is_full(self, bag: Bag) -> Bool {
  claim result == (@is_rush and load(@cards, bag) >= 2)

  @is_rush and @cards.count(card => card.journey.bags.has(bag)) >= places_in_a_bag
}

// The bags that have no room for this card. Its own places count as free.
pub fn Office.full_for(self, card: Card) -> List<Bag> {
  claim every bag: Bag { result.has(bag) == not has_room(self, card, bag) }

  if not @is_rush { return [] }
  booked = @cards.flat_map(it => copy it.journey.bags)
  booked.filter(bag => @is_full(bag) and not card.journey.bags.has(bag))
}

pub spec fn has_room(office: Office, card: Card, bag: Bag) -> Bool {
  not office.is_rush or load(office.cards, bag) < 2 or card.journey.bags.has(bag)
}

// How many of these cards are booked into this bag, or have traveled in it.
pub spec fn load(cards: [Card], bag: Bag) -> Int { cards.count(card => card.journey.bags.has(bag)) }

pub fn Office.stars(self) -> Int { @cards.sum(card => card.stars()) }

// Whether, as far as the office knows, this card won't be delivered unless something is done.
pub fn Office.is_astray(self, card: Card) -> Bool {
  card.is_open() and @forecast_for(card) == :misses
}
