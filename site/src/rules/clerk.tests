import random
import ../seasons/seasons { season_numbered }
import ../seasons/thaw { thaw }
import ./card { Note, Postcard, orders_for }
import ./game { Game }
import ./plans { Place, Telegram }
import ./season { Season }
import ./timetable { Bag, Line, next_bags }
import ./calendar { weekday }
import ./towns { Town }

fn advice(season: Season, day: Day, number: Int) -> Route? {
  var game = Game(season)
  for today in 1..day { game.play(:end_day(today)) }

  suggest(game.office, game.office.cards[number])
}

test "the clerk aims at where the traveler will be" {
  route = advice(thaw(), 1, 0) else panic("there's no route")
  expect route.journey.bags.map(bag => bag.to) == [Town.marram, Town.amble]
  expect route.meeting == Stop { town: :amble, day: 3 }
}

test "the clerk follows plans that will turn out wrong, until the telegram comes" {
  expect advice(thaw(), 1, 1)?.meeting == Stop { town: :gannet, day: 4 }
  expect advice(thaw(), 2, 1)?.meeting == Stop { town: :kettle, day: 6 }
}

test "the clerk doesn't guess that the volcano is Cinder's" {
  expect advice(thaw(), 3, 2)?.meeting == Stop { town: :amble, day: 7 }
}

test "advice is the same without the truth, and without the telegrams that are yet to come" {
  day = each(1..=11)
  told = thaw().telegrams.filter(telegram => telegram.day <= day)
  number = each(0, 1)
  expect advice(Season(thaw().last_day, [], told, thaw().postcards), day, number)
    == advice(thaw(), day, number)
}

// The model sends a copy of the card on every service that it could catch, night after night.
// `taken` has a bag for each place that another card holds in a rush.
fn soonest_meeting(
  port: Stop,
  today: Day,
  stays: [Stay],
  taken: [Bag] = [],
  last_day: Day = 30,
) -> Day? {
  var copies: List<Stop> = [port]
  for day in today..=last_day {
    towns = Town.all.filter(town => copies.any(it => it.town == town and it.day <= day))
    for town in towns {
      if stays.any(stay => stay.place == :named(town) and stay.covers(day)) { return day }
      for line in Line.all {
        aboard = taken.count(it => it.line == line and it.from == town and it.leaves == day)
        if line.leaves(town, weekday(day)) and aboard < 2 {
          copies.push(Stop { town: line.other_end(town), day: day + line.nights })
        }
      }
    }
  }

  none
}

type Length = Int where 0 <= it <= 2
type FirstWeek = Int where 1 <= it <= 7

test "no route meets the plans sooner than the clerk's, and a card can follow his" (
  posted: FirstWeek,
  tour: List<(Town, Length)>,
) {
  var stays = List<Stay>(), day = 1
  for (town, length) in tour[..min(tour.size, 8)] {
    stays.push(Stay { place: :named(town), from: day, to: day + length })
    day += length + 1
  }

  note = Note { message: "", signed: "", reply: "" }
  var card = Card(Postcard { to: :pim, note, posted, due: 30 })
  telegram = Telegram { day: 0, sender: :pim, text: "", stays }
  found = suggest(Office { today: posted, last_day: 30, cards: [], telegrams: [telegram] }, card)
  expect found?.meeting.day == soonest_meeting(Stop { town: :farthing, day: posted }, posted, stays)

  route = found else return
  for order in orders_for(route.journey, posted) { card.obey(order, posted) }

  expect card.journey == route.journey
}

// A card that was booked from town to town on the day that it came in, by these choices of bag.
fn booked_card(posted: Day, choices: [u8]) -> Card {
  note = Note { message: "", signed: "", reply: "" }
  var card = Card(Postcard { to: :pim, note, posted, due: 30 })
  for choice in choices {
    bags = next_bags(card.journey.end().town, card.journey.end().day)
    card.obey(:book(bags[Int(choice) % bags.size]), posted)
  }

  card
}

// Checks the clerk's advice on one morning, when `stays` are the plans that he should go by.
fn check_advice(office: Office, take card: Card, stays: [Stay]) {
  today = office.today
  gone = card.journey.bags.filter(bag => bag.leaves < today)
  port = gone.last().map(bag => Stop { town: bag.to, day: bag.arrives }) else card.journey.start
  found = suggest(office, card)
  expect found?.meeting.day == soonest_meeting(port, today, stays)

  route = found else return
  expect route.journey.bags.filter(bag => bag.leaves < today) == gone
  for order in orders_for(route.journey, today) { card.obey(order, today) }

  expect card.journey == route.journey
  expect card.journey.town_on(route.meeting.day) == route.meeting.town
}

type Fortnight = Int where 1 <= it <= 14
type Choices = List<u8> where it.size <= 5
type Plans = List<(Place, Fortnight, Length)> where it.size <= 6

// The stays may be hinted at, out of order, or at odds with each other.
fn stays_of(plans: Plans) -> List<Stay> {
  plans.map(((place, from, length)) => Stay { place, from, to: from + length })
}

test "on every day of a card's journey, the clerk's route is the soonest from its next port" (
  posted: FirstWeek,
  choices: Choices,
  earlier: Plans,
  latest: Plans,
  others: Plans,
) {
  card = booked_card(posted, choices)
  telegrams: List<Telegram> = [
    Telegram { day: 0, sender: :pim, text: "", stays: stays_of(earlier) },
    Telegram { day: 1, sender: :pim, text: "", stays: stays_of(latest) },
    Telegram { day: 1, sender: :odile, text: "", stays: stays_of(others) },
  ]

  for today in posted..=card.journey.end().day + 1 {
    check_advice(Office { today, last_day: 30, cards: [], telegrams }, card, stays_of(latest))
  }
}

fn meeting_for(card: Card, today: Day, take stays: List<Stay>) -> Stop? {
  telegram = Telegram { day: 0, sender: :pim, text: "", stays }
  office = Office { today, last_day: 30, cards: [], telegrams: [telegram] }
  check_advice(office, card, telegram.stays)
  suggest(office, card)?.meeting
}

// The card is in Brine on day 2, at sea on day 3, in Eider on day 4 and in Gannet on day 5.
test "a card at sea can't be turned round, though one in port can" {
  card = booked_card(1, [0, 1, 0])
  expect card.journey.bags.map(bag => bag.to) == [Town.brine, :eider, :gannet]
  in_brine = Stay { place: :named(:brine), from: 3, to: 9 }
  expect meeting_for(card, 2, [in_brine]) == Stop { town: :brine, day: 3 }
  expect meeting_for(card, 3, [in_brine]) == Stop { town: :brine, day: 6 }
}

test "the clerk finds the sooner of two stays in a town, though it's listed second" {
  stays = [(9, 9), (3, 4)].map(((from, to)) => Stay { place: :named(:brine), from, to })
  expect meeting_for(booked_card(1, []), 1, stays) == Stop { town: :brine, day: 3 }
}

test "the clerk meets plans on the season's last day, but not after it" {
  card = booked_card(1, [])
  (last, later) = (
    Stay { place: :named(:brine), from: 30, to: 31 },
    Stay { place: :named(:brine), from: 31, to: 31 },
  )
  expect meeting_for(card, 1, [last]) == Stop { town: :brine, day: 30 }
  expect meeting_for(card, 1, [later]) is none
}

// Checks the advice for one card of a rush against the model, and takes it.
fn check_and_follow(edit game: Game, number: Int) {
  office = copy game.office
  (card, today, last_day) = (office.cards[number], office.today, office.last_day)
  var others = copy office.cards, held = copy card.journey
  _ = others.remove(number)
  held.hold(today)
  (stays, taken) = (office.plans_of(card.postcard.to), others.flat_map(it => copy it.journey.bags))
  soonest = soonest_meeting(held.end(), today, stays, taken: taken, last_day: last_day)
  unhindered = soonest_meeting(held.end(), today, stays, last_day: last_day)
  found = suggest(office, card)
  expect found?.meeting.day == soonest
  expect is_crowded_out(office, card) == (soonest is none and unhindered is not none)

  route = found else return
  for order in orders_for(route.journey, today) { game.play(:order(number, order)) }

  var after = copy game.office.cards
  expect after.remove(number).journey == route.journey and after == others
  expect suggest(game.office, game.office.cards[number]) == route
}

// The longer the cards are left to pile up, the more they get in each other's way.
test "in a rush, his route is the soonest with room, and taking it moves no other card" {
  set_time_limit(120s)
  (season, first_day) = (each(4..=7), each(1, 10, 15))
  var game = Game(season_numbered(season), is_rush: true), rng = random.new(season)
  while not game.is_over() {
    var numbers = List.filled_by(game.office.cards.size, it => Int(it))
    rng.shuffle(edit numbers)
    for number in numbers {
      if game.office.today >= first_day and game.office.cards[number].is_open() {
        check_and_follow(edit game, number)
      }
    }

    game.play(:end_day(game.office.today))
  }
}
