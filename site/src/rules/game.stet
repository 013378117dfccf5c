// A season in play. This is the only file that sees both the office and the truth.
import json { Json }
import ./calendar { Day }
import ./card { Card, Order, Postcard, is_cut_short }
import ./journey { Stop }
import ./office { Office, is_catchable, load }
import ./plans { Telegram }
import ./season { Season }
import ./timetable { Bag }

// `end_day` names its day, so that sending it twice can't end two. `take_place` puts a card in a
// full bag, in place of the `other`. It's one move, so that neither half can happen alone.
pub type Move =
  | order(card: Int, order: Order)
  | end_day(Day)
  | take_place(card: Int, bag: Bag, other: Int)

pub Move is Json

pub type Game { season: Season, pub readonly office: Office }
  // The office has every telegram that has been sent so far, and no other.
  claim @office.telegrams == @season.telegrams.filter(telegram => telegram.day <= @office.today)
  claim @office.last_day == @season.last_day and 1 <= @office.today <= max(@season.last_day, 1)
  // It has each card that has been posted so far, once, and no other.
  claim is_permutation(postcards_of(@office.cards), posted_by(@season.postcards, @office.today))
  claim every card in @office.cards { is_settled(card, @season, @office.today) }
  // No card is still on its way when the season ends.
  claim every card in @office.cards {
    every bag in card.journey.bags { bag.arrives <= @season.last_day }
  }
  // In a rush, no bag ever has more than two cards.
  claim if @office.is_rush {
    every bag: Bag { load(@office.cards, bag) <= 2 }
  }

spec fn postcards_of(cards: [Card]) -> [Postcard] { cards.map(card => card.postcard) }

spec fn posted_by(postcards: [Postcard], day: Day) -> [Postcard] {
  postcards.filter(postcard => 1 <= postcard.posted <= day)
}

// The plans that the office goes by are those of the traveler's newest telegram so far.
pub proof fn plans_are_the_newest(game: Game, telegram: Telegram) {
  require game.season.telegrams.has(telegram), telegram.day <= game.office.today

  claim any newest in game.season.telegrams {
    newest.sender == telegram.sender
      and telegram.day <= newest.day <= game.office.today
      and game.office.plans_of(telegram.sender) == newest.stays
  }
}

// A card is delivered on the first day when it and its traveler are in the same town, and not
// before.
spec fn is_settled(card: Card, season: Season, today: Day) -> Bool {
  match card.delivered {
    some(stop) => stop.day <= today
      and card.journey.town_on(stop.day) == stop.town
      and season.town_of(card.postcard.to, stop.day) == stop.town
      and every day: Day { day >= stop.day or are_apart(card, season, day) }
    none => every day: Day { day > today or are_apart(card, season, day) }
  }
}

spec fn are_apart(card: Card, season: Season, day: Day) -> Bool {
  card.journey.town_on(day) is none
    or card.journey.town_on(day) != season.town_of(card.postcard.to, day)
}

pub fn Game.new(take season: Season, is_rush: Bool = false) -> Game {
  claim result.season == season and result.office.today == 1 and result.office.is_rush == is_rush
  claim every card in result.office.cards { is_untouched(card) }

  office = open_office(season, 1, [], is_rush)
  Game { season, office }
}

// At dawn the telegrams and the new cards come in, and then the deliveries are made.
fn open_office(season: Season, today: Day, cards: [Card], is_rush: Bool) -> Office {
  claim postcards_of(result.cards)
    == postcards_of(cards) + season.postcards.filter(postcard => postcard.posted == today)
  claim every bag: Bag { load(result.cards, bag) <= load(cards, bag) }

  fresh = season.postcards.filter(postcard => postcard.posted == today).map(it => Card(it))
  before = cards + fresh
  after = before.map(card => delivered_if_met(card, season, today))
  prove every bag: Bag { load(after, bag) <= load(cards, bag) } by {
    prove load(before, bag) == load(cards, bag)
    is_no_fuller(before, after, bag)
  }

  Office {
    today,
    last_day: season.last_day,
    cards: after,
    telegrams: season.telegrams.filter(telegram => telegram.day <= today),
    is_rush,
  }
}

proof fn is_no_fuller(before: [Card], after: [Card], bag: Bag) {
  require before.size == after.size
  require every i, card in after {
    before[i].journey.bags.has(bag) or not card.journey.bags.has(bag)
  }

  claim load(after, bag) <= load(before, bag)

  if before.size > 0 { is_no_fuller(before[1..], after[1..], bag) }
}

// The card, once its traveler has called at the post office of the town that they're in.
fn delivered_if_met(take card: Card, season: Season, today: Day) -> Card {
  claim every bag in result.journey.bags { (old card).journey.bags.has(bag) }

  if season.town_of(card.postcard.to, today) is some(town) { card.meet(Stop { town, day: today }) }
  card
}

// How many cards the season has, counting those that haven't come in yet.
pub fn Game.card_count(self) -> Size { @season.postcards.size }

pub fn Game.delivered_count(self) -> Size { @office.cards.count(card => not card.is_open()) }

pub fn Game.is_over(self) -> Bool {
  claim result
    == (@office.today >= @season.last_day
      or (@office.cards.size == @season.postcards.size
        and every card in @office.cards { card.delivered is not none }))

  @office.today >= @office.last_day or @delivered_count() == @card_count()
}

// A move that doesn't apply changes nothing.
pub fn Game.play(edit self, move: Move) {
  spec today = old @office.today
  spec cards = old @office.cards
  claim @season == old @season and @office.is_rush == old @office.is_rush
  claim if old @is_over() { identical(self, old self) }

  // A night takes exactly one day. It delivers cards and brings new ones, and alters no other.
  claim if not old @is_over() and move is :end_day(day) {
    if day != today {
      identical(self, old self)
    } else {
      @office.today == today + 1 and every number, card in @office.cards {
        if number >= cards.size {
          is_untouched(card)
        } else {
          card.is_advised == cards[number].is_advised
            and (card == cards[number] or card.delivered?.day == today + 1)
        }
      }
    }
  }

  // An order goes to the card that it names, and changes nothing else. Only a bag that would arrive
  // after the season, or that has two cards in a rush, is turned away first.
  claim if not old @is_over() and move is :order(named, order) {
    is_refused = order is :book(bag)
      and (bag.arrives > @season.last_day or (@office.is_rush and load(cards, bag) >= 2))
    @office.today == today and @office.cards.size == cards.size and every number, card in cards {
      @office.cards[number]
        == if number == named and not is_refused { card.obeying(order, today) } else { card }
    }
  }

  // A place is taken exactly when the card can catch the bag, which is full and has the other card.
  // Then the one gains that bag, the other is cut short at it, and nothing else changes.
  claim if not old @is_over() and move is :take_place(named, bag, other) {
    if 0 <= named < cards.size
        and 0 <= other < cards.size
        and @office.is_rush
        and load(cards, bag) == 2
        and is_catchable(old @office, cards[named], bag)
        and cards[other].journey.bags.has(bag) {
      @office.today == today
        and @office.cards.size == cards.size
        and @office.cards[named].journey.bags == cards[named].journey.bags + [bag]
        and @office.cards[named] == cards[named].obeying(:book(bag), today)
        and is_cut_short(cards[other], @office.cards[other], bag)
        and every number, card in cards {
          number == named or number == other or @office.cards[number] == card
        }
    } else {
      identical(self, old self)
    }
  }

  // A card loses a place only by a move that names it, or by its delivery.
  claim every number, before in cards {
    every bag in before.journey.bags {
      @office.cards[number].journey.bags.has(bag) or match move {
        :order(named, order) => named == number and order is :hold | :take_back
        :take_place(_, _, other) => other == number
        :end_day(_) => @office.cards[number].delivered?.day == today + 1
      }
    }
  }

  // No card is ever lost, taken back from its traveler, or given a different past.
  claim @office.cards.size >= old @office.cards.size
  claim every number, before in old @office.cards {
    has_same_past(before, @office.cards[number], old @office.today)
  }

  if @is_over() { return }
  match move {
    :order(_, :book(bag)) if bag.arrives > @office.last_day or @office.is_full(bag) => {}
    :order(number, order) => if 0 <= number < @office.cards.size {
      @office.cards[number].obey(order, @office.today)
    }
    :take_place(number, bag, other) => if can_take_place(@office, number, bag, other) {
      @office.cards[other].take_out_of(bag, @office.today)
      @office.cards[number].obey(:book(bag), @office.today)
    }
    :end_day(day) => if day == @office.today {
      proof one_more_day(@season.postcards, day)
      @office = open_office(@season, day + 1, @office.cards, @office.is_rush)
    }
  }
}

fn can_take_place(office: Office, number: Int, bag: Bag, other: Int) -> Bool {
  card = office.cards.get(number) else return false
  holder = office.cards.get(other) else return false
  office.is_full(bag) and office.can_catch(card, bag) and holder.journey.bags.has(bag)
}

proof fn one_more_day(postcards: [Postcard], day: Day) {
  require day >= 0

  claim is_permutation(
    posted_by(postcards, day) + postcards.filter(postcard => postcard.posted == day + 1),
    posted_by(postcards, day + 1),
  )
}

spec fn is_untouched(card: Card) -> Bool { card.journey.bags.is_empty() and not card.is_advised }

spec fn has_same_past(before: Card, after: Card, today: Day) -> Bool {
  after.postcard == before.postcard
    and (before.is_open() or after.delivered == before.delivered)
    and every day: Day {
      day > today or after.journey.town_on(day) == before.journey.town_on(day)
    }
}

pub fn replay(take season: Season, moves: [Move], is_rush: Bool = false) -> Game {
  claim result.office.is_rush == is_rush

  var game = Game(season, is_rush: is_rush)
  for move in moves { game.play(move) }

  game
}
