import ../seasons/thaw { thaw }
import ./plans { Stay }
import ./timetable { next_bag }
import ./towns { Town }

fn send(edit game: Game, number: Int, towns: [Town]) {
  for town in towns {
    bags = game.office.bags_for(game.office.cards[number])
    bag = bags.first_where(it => it.to == town) else panic("no bag goes there")
    game.play(:order(number, :book(bag)))
  }
}

fn sleep_until(edit game: Game, day: Day) {
  for today in game.office.today..day { game.play(:end_day(today)) }
}

test "a card that's sent to where its traveler is now finds that they've gone" {
  var game = Game(thaw())
  send(edit game, 0, [:brine])
  sleep_until(edit game, 12)
  expect game.is_over() and game.delivered_count() == 0
}

test "a card that follows the old plans misses its traveler" {
  var game = Game(thaw())
  send(edit game, 1, [:inkle, :eider, :gannet])
  expect game.office.forecast_for(game.office.cards[1]) == :meets(Stop { town: :gannet, day: 4 })
  sleep_until(edit game, 2)
  expect game.office.forecast_for(game.office.cards[1]) == :misses
  sleep_until(edit game, 12)
  expect game.office.cards[1].is_open()
}

test "the first season can be played for every star, and ends with its last delivery" {
  var game = Game(thaw())
  send(edit game, 0, [:marram, :amble])
  send(edit game, 1, [:inkle, :eider, :gannet])
  sleep_until(edit game, 2)
  game.play(:order(1, :hold))
  send(edit game, 1, [:jetsam, :kettle, :lull])
  sleep_until(edit game, 3)
  send(edit game, 2, [:marram, :cinder])
  sleep_until(edit game, 4)
  send(edit game, 3, [:inkle, :hush])
  sleep_until(edit game, 7)
  send(edit game, 3, [:gannet, :eider])
  send(edit game, 4, [:marram, :cinder])
  sleep_until(edit game, 8)
  game.play(:order(4, :hold))
  sleep_until(edit game, 12)

  expect game.office.cards.map(card => card.delivered?.day else 0) == [3, 5, 5, 10, 9]
  expect game.office.today == 10 and game.office.stars() == 15
}

test "ending the same day twice, or ordering a card that isn't there, does nothing" {
  game = replay(thaw(), [:end_day(1), :end_day(1), :order(2, :ask_clerk), :order(-1, :hold)])
  expect game == replay(thaw(), [:end_day(1)])
}

fn wire(day: Day, town: Town) -> Telegram {
  Telegram { day, sender: :pim, text: "", stays: [Stay { place: :named(town), from: 1, to: 9 }] }
}

test "the office goes by the newest telegram, whatever order the season gives them in" {
  telegrams = [wire(3, :hush), wire(2, :lull), wire(0, :amble), wire(2, :brine)]
  var game = Game(Season(9, [], telegrams, thaw().postcards))
  for (day, town) in [(1, Town.amble), (2, :brine), (3, :hush), (9, :hush)] {
    sleep_until(edit game, day)
    expect game.office.plans_of(:pim).map(stay => stay.place) == [:named(town)]
  }
}

// The towns that each card has been to or is booked to, in one line for each card.
fn routes(game: Game) -> List<Text> {
  game.office.cards.map(card => card.journey.bags.map(bag => bag.to.title).join(" "))
}

// Odile's and Bruno's cards are in tonight's bag to Inkle, and Pim's is in none.
fn on_wednesday(is_rush: Bool) -> Game {
  var game = Game(thaw(), is_rush: is_rush)
  sleep_until(edit game, 3)
  send(edit game, 0, [:inkle, :jetsam])
  send(edit game, 2, [:inkle])
  game
}

test "a bag turns a third card away, but only in a rush" {
  (is_rush, pims) = each((true, ""), (false, "Inkle"))
  var game = on_wednesday(is_rush)
  send(edit game, 1, [:inkle])
  expect routes(game) == ["Inkle Jetsam", pims, "Inkle"]
}

test "a hold gives up all of a card's places, and an undo only its last" {
  (order, odiles, pims) = each((Order.hold, "", "Inkle"), (Order.take_back, "Inkle", ""))
  var game = on_wednesday(true)
  game.play(:order(0, order))
  send(edit game, 1, [:inkle])
  expect routes(game) == [odiles, pims, "Inkle"]
}

fn bag_on(day: Day, from: Town, to: Town) -> Bag {
  next_bag(from, to, day) else panic("there's no such line")
}

test "the card that's taken out loses that bag and the later ones, and keeps the earlier" {
  var game = on_wednesday(true)
  send(edit game, 0, [:kettle, :lull])
  send(edit game, 2, [:jetsam, :kettle])
  game.play(:take_place(1, bag_on(3, :farthing, :inkle), 2))
  expect routes(game) == ["Inkle Jetsam Kettle Lull", "Inkle", ""]

  send(edit game, 1, [:jetsam, :kettle, :lull])
  send(edit game, 2, [:dimity, :jetsam, :kettle])
  tuesdays = bag_on(9, :kettle, :lull)
  for number in [0, 1] {
    for order in [Order.take_back, :book(tuesdays)] { game.play(:order(number, order)) }
  }

  send(edit game, 0, [:hush])
  game.play(:take_place(2, tuesdays, 0))
  expect routes(game)
    == ["Inkle Jetsam Kettle", "Inkle Jetsam Kettle Lull", "Dimity Jetsam Kettle Lull"]
}

test "if either half of taking a place can't happen, neither does" {
  var game = on_wednesday(true)
  (full, onward) = (bag_on(3, :farthing, :inkle), bag_on(4, :inkle, :jetsam))
  (move, has_gone_elsewhere) = each(
    (Move.take_place(1, full, 0), true),
    (Move.take_place(1, full, 1), false),
    (Move.take_place(0, full, 0), false),
    (Move.take_place(2, full, 0), false),
    (Move.take_place(3, full, 0), false),
    (Move.take_place(1, full, -1), false),
    (Move.take_place(2, onward, 0), false),
  )
  if has_gone_elsewhere { send(edit game, 1, [:brine]) }
  before = copy game
  game.play(move)
  expect game == before
}

test "no place can be taken in an ordinary game" {
  var game = on_wednesday(false)
  game.play(:take_place(1, bag_on(3, :farthing, :inkle), 0))
  expect game == on_wednesday(false)
}
