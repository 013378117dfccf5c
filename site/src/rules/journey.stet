// Where one card has been, and where it's booked to go.
//
// A journey is only a starting point and a list of bags. Where the card is on any day, and which
// postmarks it has, are both worked out from that list, so they can't drift apart.
import ./calendar { Day }
import ./timetable { Bag }
import ./towns { Town }

// A town, and the morning on which someone or something is there.
pub data Stop { town: Town, day: Day }

pub fn arrival(bag: Bag) -> Stop { Stop { town: bag.to, day: bag.arrives } }

// Bags that left before today are the card's past, and the rest are its routing slip.
pub type Journey { pub readonly start: Stop, pub readonly bags: List<Bag> }
  // Each bag leaves from the town that the card last came to, and only after it came.
  claim if @bags.size > 0 {
    @bags[0].from == @start.town and @bags[0].leaves >= @start.day
  }
  claim every i in 1..@bags.size { @bags[i].from == @bags[i - 1].to }
  claim every later in 0..@bags.size {
    @bags[later].leaves >= @start.day
      and every earlier in 0..later { @bags[later].leaves >= @bags[earlier].arrives }
  }

pub fn Journey.new(start: Stop) -> Journey { Journey { start, bags: [] } }

// Where the card will wait once it has been in all of its bags.
pub fn Journey.end(self) -> Stop {
  claim comes_to(self, result)
  claim every day: Day { day < result.day or @town_on(day) == result.town }

  if @bags.last() is some(bag) { arrival(bag) } else { @start }
}

// Returns false if the card can't catch this bag.
pub fn Journey.book(edit self, bag: Bag, today: Day) -> Bool {
  spec end = old @end()
  claim result == (bag.from == end.town and bag.leaves >= end.day and bag.leaves >= today)
  claim @start == old @start
  claim @bags == if result { old @bags + [bag] } else { old @bags }

  if bag.from != @end().town or bag.leaves < max(@end().day, today) { return false }
  @bags.push(bag)
  true
}

// How many of the bags have already left.
pub fn Journey.departed(self, today: Day) -> Size {
  claim result <= @bags.size
  claim every i in 0..@bags.size { (i < result) == (@bags[i].leaves < today) }

  @bags.find_where(bag => bag.leaves >= today) else @bags.size
}

// The bags that the card is booked into, and that haven't left yet.
pub fn Journey.slip(self, today: Day) -> [Bag] {
  claim every bag: Bag { result.has(bag) == (@bags.has(bag) and bag.leaves >= today) }

  @bags[@departed(today)..]
}

// Gives up the bags that leave on this day or later. From today, that's the whole slip, and a card
// that's under way carries on to its next port and waits there.
pub fn Journey.hold(edit self, from: Day) {
  claim @start == old @start
  claim @bags == (old @bags)[..old @departed(from)]

  @bags.truncate(@departed(from))
}

// The town that the card is in, or else the one that it's bound for.
pub fn Journey.next_port(self, today: Day) -> Town {
  claim if @town_on(today) is some(town) { result == town }
  claim if @aboard(today) is some(bag) { result == bag.to }

  @bags[..@departed(today)].last()?.to else @start.town
}

// Takes the card out of the last bag on its slip.
pub fn Journey.take_back(edit self, today: Day) {
  spec has_slip = (old @bags).any(bag => bag.leaves >= today)
  claim @start == old @start
  claim @bags == if has_slip { (old @bags)[..old @bags.size - 1] } else { old @bags }

  if @departed(today) < @bags.size { @bags.truncate(@bags.size - 1) }
}

// The bag that the card is traveling in, on a day between two ports.
pub fn Journey.aboard(self, day: Day) -> Bag? {
  claim if result is some(bag) { @bags.has(bag) and bag.leaves < day < bag.arrives }

  // A card is always in either a town or a bag.
  claim if day >= @start.day { (result is none) == (@town_on(day) is not none) }

  @bags.first_where(bag => bag.leaves < day < bag.arrives)
}

// The town that the card spends this day in. It's none at sea, and before the card was written.
pub fn Journey.town_on(self, day: Day) -> Town? {
  // A card is at each stop from the day that it comes until its next bag leaves, and it's in no
  // town while a bag is carrying it.
  claim if @start.day <= day and (@bags.is_empty() or day <= @bags[0].leaves) {
    result == @start.town
  }

  claim every i, bag in @bags {
    if bag.arrives <= day and (i + 1 == @bags.size or day <= @bags[i + 1].leaves) {
      result == bag.to
    }
  }

  claim if day < @start.day or @bags.any(bag => bag.leaves < day < bag.arrives) { result is none }

  if day < @start.day { return none }
  count = @departed(day)
  if count == 0 { return @start.town }
  bag = @bags[count - 1]
  if bag.arrives <= day { bag.to } else { none }
}

// Every stop of the journey, both past and planned.
pub fn Journey.stops(self) -> List<Stop> { [@start] + @bags.map(arrival) }

pub fn Journey.postmarks(self, today: Day) -> List<Stop> {
  // There's a postmark for just those mornings when the card is in a town that it wasn't in the
  // day before. They're in order, and none is there twice.
  claim every stop: Stop {
    result.has(stop) == (stop.day <= today and comes_to(self, stop))
  }

  claim every i in 1..result.size { result[i - 1].day < result[i].day }

  @stops().filter(stop => stop.day <= today)
}

spec fn comes_to(journey: Journey, stop: Stop) -> Bool {
  journey.town_on(stop.day) == stop.town
    and (stop.day <= journey.start.day or journey.town_on(stop.day - 1) != stop.town)
}

// Whether two journeys have the same past, and differ only in their slips.
pub spec fn carries_on(journey: Journey, from: Journey, today: Day) -> Bool {
  journey.start == from.start
    and journey.bags[..journey.departed(today)] == from.bags[..from.departed(today)]
}
