// The proof that a game lets a card follow the clerk's advice, though it turns some bags away. It's
// apart from clerk.stet, which never sees a Game.
import ./card { Card, Order }
import ./clerk { suggest }
import ./game { Game }
import ./journey { carries_on }
import ./office { load }
import ./timetable { Bag }

// "Do that" books all of the route, in a rush too, and changes no other card. This is here for its
// claim, and the page doesn't call it.
pub fn books_all_advice(take game: Game, number: Size) -> Bool {
  require number < game.office.cards.size, not game.is_over()
  claim result

  office = copy game.office
  var card = copy office.cards[number]
  route = suggest(office, card) else return true
  prove every bag in route.journey.bags {
    bag.arrives <= office.last_day and (not office.is_rush or rivals(office.cards, number, bag) < 2)
  }

  spec gone = route.journey.departed(office.today)
  for given, order in route.orders(office.today) {
    invariant game.office.today == office.today and game.office.last_day == office.last_day
    invariant game.office.is_rush == office.is_rush and office.today < office.last_day
    invariant game.office.cards == office.cards.with_item_at(number, card)
    invariant card.is_open() and carries_on(route.journey, card.journey, office.today)
    invariant given == 0 or card.journey.bags == route.journey.bags[..gone + given - 1]

    if order is :book(bag) {
      prove given > 0 and bag == route.journey.bags[gone + given - 1]
      prove not card.journey.bags.has(bag)
      prove load(game.office.cards, bag) == rivals(office.cards, number, bag)
    }

    give(edit game, number, order)
    card.obey(order, office.today)
  }

  var expected = office.cards
  expected[number] = card
  card.journey == route.journey and game.office.cards == expected
}

// How many of a bag's places are held by cards other than this one.
spec fn rivals(cards: [Card], number: Size, bag: Bag) -> Int {
  load(cards, bag) - Int(number < cards.size and cards[number].journey.bags.has(bag))
}

// An order that the game has no reason to turn away.
fn give(edit game: Game, number: Size, order: Order) {
  proved require number < game.office.cards.size, game.office.cards[number].is_open()
  proved require game.office.today < game.office.last_day
  proved require if order is :book(bag) {
    bag.arrives <= game.office.last_day and not game.office.is_full(bag)
  }

  spec was = old game.office
  claim game.office.today == was.today
    and game.office.last_day == was.last_day
    and game.office.is_rush == was.is_rush
  claim game.office.cards
    == was.cards.with_item_at(number, was.cards[number].obeying(order, was.today))

  game.play(:order(number, order))
}
