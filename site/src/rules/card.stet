// A postcard in the office's care.
import json { Json }
import ./calendar { Day }
import ./journey { Journey, Stop }
import ./timetable { Bag }
import ./towns { office_town }
import ./travelers { Traveler }

// `reply` is what the traveler says on reading it.
pub data Note { message: Text, signed: Text, reply: Text }

// It reaches the office on the morning of `posted`, and is on time if it's delivered by `due`.
pub data Postcard { to: Traveler, note: Note, posted: Day, due: Day }

pub type Card {
  pub readonly postcard: Postcard,
  pub readonly journey: Journey,
  pub readonly delivered: Stop? = none,
  pub readonly is_advised: Bool = false,
}
  claim @journey.start == Stop { town: office_town, day: @postcard.posted }
  // A card is delivered in the town where it is, and never travels again.
  claim if @delivered is some(stop) {
    @journey.town_on(stop.day) == stop.town and @journey.departed(stop.day) == @journey.bags.size
  }

pub fn Card.new(take postcard: Postcard) -> Card {
  claim result.postcard == postcard and result.journey.bags.is_empty()
  claim result.delivered is none and not result.is_advised

  journey = Journey(Stop { town: office_town, day: postcard.posted })
  Card { postcard, journey }
}

pub fn Card.is_open(self) -> Bool { @delivered is none }

pub type Order = book(Bag) | hold | take_back | ask_clerk
pub Order is Json

// The orders that replace a card's slip with this journey's.
pub fn orders_for(journey: Journey, today: Day) -> List<Order> {
  [Order.hold] + journey.slip(today).map(bag => Order.book(bag))
}

// An order that can't be carried out changes nothing.
pub fn Card.obey(edit self, order: Order, today: Day) {
  // No order delivers a card, or rewrites where it has been.
  claim @postcard == old @postcard and @delivered == old @delivered
  claim if old @delivered is not none { identical(self, old self) }
  claim every day: Day {
    if day <= today { @journey.town_on(day) == old @journey.town_on(day) }
  }

  // Each order does just what it says to the bags, and only asking the clerk costs a star.
  claim if old @delivered is none {
    @journey.bags == bags_after(old @journey, order, today)
      and @is_advised == (old @is_advised or order == :ask_clerk)
  }

  if not @is_open() { return }
  match order {
    :book(bag) => _ = @journey.book(bag, today)
    :hold => @journey.hold(today)
    :take_back => @journey.take_back(today)
    :ask_clerk => @is_advised = true
  }
}

// The card as this order would leave it.
pub spec fn Card.obeying(self, order: Order, today: Day) -> Card {
  var card = self
  card.obey(order, today)
  card
}

spec fn bags_after(journey: Journey, order: Order, today: Day) -> [Bag] {
  (bags, end, gone) = (journey.bags, journey.end(), journey.departed(today))
  match order {
    :book(bag) if bag.from == end.town and bag.leaves >= max(end.day, today) => bags + [bag]
    :hold => bags[..gone]
    :take_back if gone < bags.size => bags[..bags.size - 1]
    else => bags
  }
}

// Takes the card out of a bag that hasn't left, and out of all that it had booked after it.
pub fn Card.take_out_of(edit self, bag: Bag, today: Day) {
  proved require @journey.bags.has(bag), bag.leaves >= today, @is_open()
  claim is_cut_short(old self, self, bag)
  claim every day: Day {
    if day <= today { @journey.town_on(day) == old @journey.town_on(day) }
  }

  // Holding it from today would cost it the earlier bags that are still to leave, too.
  @journey.hold(bag.leaves)
}

// The card has just the bags that it had before this one, and is otherwise the same.
pub spec fn is_cut_short(before: Card, after: Card, bag: Bag) -> Bool {
  after.postcard == before.postcard
    and after.delivered == before.delivered
    and after.is_advised == before.is_advised
    and before.journey.bags.get(after.journey.bags.size) == bag
    and after.journey.bags == before.journey.bags[..after.journey.bags.size]
}

// Hands the card over, if it's in the town where its traveler is.
pub fn Card.meet(edit self, traveler: Stop) {
  spec is_met = old @is_open() and old @journey.town_on(traveler.day) == traveler.town
  claim if is_met { @delivered == traveler } else { identical(self, old self) }
  claim @postcard == old @postcard and @is_advised == old @is_advised
  claim every day: Day {
    if day <= traveler.day { @journey.town_on(day) == old @journey.town_on(day) }
  }

  if @is_open() and @journey.town_on(traveler.day) == traveler.town {
    @journey.hold(traveler.day)
    @delivered = traveler
  }
}

pub fn Card.is_on_time(self) -> Bool { @delivered is some(stop) and stop.day <= @postcard.due }

pub const stars_a_card = 3

// A delivery earns one star, another for being on time, and a third if the clerk wasn't asked.
pub fn Card.stars(self) -> Int {
  claim 0 <= result <= stars_a_card and (result == 0) == (@delivered is none)
  claim if @delivered is some(stop) {
    result == stars_a_card - [stop.day > @postcard.due, @is_advised].count(is_lost => is_lost)
  }

  if @is_open() { return 0 }
  1 + (if @is_on_time() { 1 } else { 0 }) + (if @is_advised { 0 } else { 1 })
}
