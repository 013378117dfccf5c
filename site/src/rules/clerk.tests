import ../seasons/thaw { thaw }
import ./card { Note, Postcard }
import ./game { Game }
import ./plans { Telegram }
import ./season { Season }
import ./timetable { Line }
import ./calendar { weekday }
import ./towns { Town }

fn advice(season: Season, day: Day, number: Int) -> Route? {
  var game = Game(season)
  for today in 1..day { game.play(:end_day(today)) }

  suggest(game.office, game.office.cards[number])
}

test "the clerk aims at where the traveler will be" {
  route = advice(thaw(), 1, 0) else panic("there's no route")
  expect route.journey.bags.map(bag => bag.to) == [Town.marram, Town.amble]
  expect route.meeting == Stop { town: :amble, day: 3 }
}

test "the clerk follows plans that will turn out wrong, until the telegram comes" {
  expect advice(thaw(), 1, 1)?.meeting == Stop { town: :gannet, day: 4 }
  expect advice(thaw(), 2, 1)?.meeting == Stop { town: :kettle, day: 6 }
}

test "the clerk doesn't guess that the volcano is Cinder's" {
  expect advice(thaw(), 3, 2)?.meeting == Stop { town: :amble, day: 7 }
}

test "advice is the same without the truth, and without the telegrams that are yet to come" {
  day = each(1..=11)
  told = thaw().telegrams.filter(telegram => telegram.day <= day)
  number = each(0, 1)
  expect advice(Season(thaw().last_day, [], told, thaw().postcards), day, number)
    == advice(thaw(), day, number)
}

// The model sends a copy of the card on every service that it could catch, night after night.
fn soonest_meeting(posted: Day, stays: [Stay]) -> Day? {
  var copies: List<Stop> = [Stop { town: :farthing, day: posted }]
  for day in posted..=30 {
    towns = Town.all.filter(town => copies.any(it => it.town == town and it.day <= day))
    for town in towns {
      if stays.any(stay => stay.place == :named(town) and stay.covers(day)) { return day }
      for line in Line.all {
        if line.leaves(town, weekday(day)) {
          copies.push(Stop { town: line.other_end(town), day: day + line.nights })
        }
      }
    }
  }

  none
}

type Length = Int where 0 <= it <= 2
type FirstWeek = Int where 1 <= it <= 7

test "no route meets the plans sooner than the clerk's, and a card can follow his" (
  posted: FirstWeek,
  tour: List<(Town, Length)>,
) {
  var stays = List<Stay>(), day = 1
  for (town, length) in tour[..min(tour.size, 8)] {
    stays.push(Stay { place: :named(town), from: day, to: day + length })
    day += length + 1
  }

  note = Note { message: "", signed: "", reply: "" }
  var card = Card(Postcard { to: :pim, note, posted, due: 30 })
  telegram = Telegram { day: 0, sender: :pim, text: "", stays }
  found = suggest(Office { today: posted, last_day: 30, cards: [], telegrams: [telegram] }, card)
  expect found?.meeting.day == soonest_meeting(posted, stays)

  route = found else return
  for order in route.orders(posted) { card.obey(order, posted) }

  expect card.journey == route.journey
}
