// The proof that a game lets a card follow the clerk's advice, or be put off, though it turns some
// bags away. It's apart from clerk.stet, which never sees a Game.
import ./card { Card, Order, orders_for }
import ./clerk { suggest }
import ./game { Game }
import ./journey { Journey, carries_on }
import ./office { has_room, load }
import ./putting_off { put_off }
import ./timetable { Bag }

// "Do that" books all of the route, in a rush too, and changes no other card. This is here for its
// claim, and the page doesn't call it.
pub fn books_all_advice(take game: Game, number: Size) -> Bool {
  require number < game.office.cards.size, not game.is_over()
  claim result

  route = suggest(game.office, game.office.cards[number]) else return true
  books_all(game, number, route.journey)
}

// So does "Put it off". The page doesn't call this either.
pub fn books_all_put_off(take game: Game, number: Size) -> Bool {
  require number < game.office.cards.size, not game.is_over()
  claim result

  journey = put_off(game.office, game.office.cards[number]) else return true
  books_all(game, number, journey)
}

// Whether a journey's orders put the card on just that journey, cost it no star, and change no
// other card.
fn books_all(take game: Game, number: Size, journey: Journey) -> Bool {
  proved require number < game.office.cards.size, game.office.cards[number].is_open()
  proved require game.office.today < game.office.last_day
  proved require carries_on(journey, game.office.cards[number].journey, game.office.today)
  proved require every bag in journey.bags {
    bag.arrives <= game.office.last_day and has_room(game.office, game.office.cards[number], bag)
  }

  claim result

  office = copy game.office
  var card = copy office.cards[number]
  prove every bag in journey.bags { not office.is_rush or rivals(office.cards, number, bag) < 2 }

  spec gone = journey.departed(office.today)
  for given, order in orders_for(journey, office.today) {
    invariant game.office.today == office.today and game.office.last_day == office.last_day
    invariant game.office.is_rush == office.is_rush and office.today < office.last_day
    invariant game.office.cards == office.cards.with_item_at(number, card)
    invariant card.is_open() and carries_on(journey, card.journey, office.today)
    invariant card.is_advised == office.cards[number].is_advised
    invariant given == 0 or card.journey.bags == journey.bags[..gone + given - 1]

    if order is :book(bag) {
      prove given > 0 and bag == journey.bags[gone + given - 1]
      prove not card.journey.bags.has(bag)
      prove load(game.office.cards, bag) == rivals(office.cards, number, bag)
    }

    give(edit game, number, order)
    card.obey(order, office.today)
  }

  var expected = copy office.cards
  expected[number] = card
  card.journey == journey
    and card.is_advised == office.cards[number].is_advised
    and game.office.cards == expected
}

// How many of a bag's places are held by cards other than this one.
spec fn rivals(cards: [Card], number: Size, bag: Bag) -> Int {
  load(cards, bag) - Int(number < cards.size and cards[number].journey.bags.has(bag))
}

// An order that the game has no reason to turn away.
fn give(edit game: Game, number: Size, order: Order) {
  proved require number < game.office.cards.size, game.office.cards[number].is_open()
  proved require game.office.today < game.office.last_day
  proved require if order is :book(bag) {
    bag.arrives <= game.office.last_day and not game.office.is_full(bag)
  }

  spec was = old game.office
  claim game.office.today == was.today
    and game.office.last_day == was.last_day
    and game.office.is_rush == was.is_rush
  claim game.office.cards
    == was.cards.with_item_at(number, was.cards[number].obeying(order, was.today))

  game.play(:order(number, order))
}
