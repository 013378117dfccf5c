import ../progress { ordinary, rush }
import ../rules/office { Office }
import ../rules/plans { Stay }
import ../rules/timetable { line_between, next_bag }
import ../rules/towns { Town }

test "travelers only ride services that are in the timetable" {
  season = season_numbered(each(1..=12))
  for i in 1..season.visits.size {
    (before, after) = (season.visits[i - 1], season.visits[i])
    if before.traveler != after.traveler { continue }
    bag = next_bag(before.town, after.town, before.to) else panic("there's no such line")
    expect before.from <= before.to and bag.leaves == before.to and bag.arrives == after.from
  }
}

test "what the office has been told about today is always true" {
  season = season_numbered(each(1..=12))
  for today in 1..=season.last_day {
    telegrams = season.telegrams.filter(telegram => telegram.day <= today)
    office = Office { today, last_day: season.last_day, cards: [], telegrams }
    for traveler in Traveler.all {
      stay = office.plans_of(traveler).first_where(it => it.covers(today)) else continue
      town = season.town_of(traveler, today) else panic("the traveler is at sea")
      expect stay.place.could_be(town)
    }
  }
}

test "the clerk can deliver each of a season's cards, and no two say the same" {
  season = season_numbered(each(1..=12))
  for postcard in season.postcards {
    expect not left_to_clerk(season, postcard).is_open()
    expect season.postcards.count(other => other.note == postcard.note) == 1
  }
}

// Reads each hint as the instructions say to: it means the town with that sight which is a single
// ride from the town before.
fn worked_out(stays: [Stay]) -> List<Stay> {
  var plain = List<Stay>()
  for i, stay in stays {
    if stay.place is :named(_) {
      plain.push(stay)
      continue
    }

    :named(before) = stays[i - 1].place else panic("a hint follows a hint")
    towns = Town.all.filter(it => stay.place.could_be(it) and line_between(before, it) is not none)
    [town] = towns else panic("a hint has no single answer")
    plain.push(Stay { ..stay, place: :named(town) })
  }

  plain
}

// This player sees only the office. They work out its hints, and take the soonest route each day.
fn played_well(season: Season) -> Office {
  var game = Game(season)
  while not game.is_over() {
    var office = copy game.office
    for edit telegram in office.telegrams { telegram.stays = worked_out(telegram.stays) }

    for number, card in office.cards {
      route = suggest(office, card) else continue
      for order in orders_for(route.journey, office.today) { game.play(:order(number, order)) }
    }

    game.play(:end_day(office.today))
  }

  game.office
}

test "every star can be won by working out the hints, with a day to spare and no more" {
  number = each(2..=40)
  season = season_numbered(number)
  office = played_well(season)
  expect office.stars() == 3 * card_count_of(number)
  for card in office.cards {
    delivered = card.delivered else panic("a card wasn't delivered")
    expect card.postcard.due == min(delivered.day + 1, season.last_day)
  }
}

test "every traveler is on tour for the whole season, and a hint about today means their town" {
  season = season_numbered(each(1..=40))
  for postcard in season.postcards {
    visits = season.visits.filter(visit => visit.traveler == postcard.to)
    expect visits.first()?.from == 1 and visits.last()?.to == season.last_day
    for today in 1..=season.last_day {
      sent = season.telegrams.filter(it => it.sender == postcard.to and it.day <= today)
      latest = sent.max_by(telegram => telegram.day) else panic("no itinerary was left")
      stay = worked_out(latest.stays).first_where(it => it.covers(today)) else continue
      expect stay.place == :named(season.town_of(postcard.to, today) else panic("they're at sea"))
    }
  }
}

expect [1, 2, 3, 4, 9999].map(number => season_numbered(number).postcards.size) == [5, 7, 9, 12, 12]

expect [1, 2, 3, 4, 9999].map(number => card_count_of(number)) == [5, 7, 9, 12, 12]
expect title_of(1) == "Thaw 1903" and title_of(6) == "Frost 1903" and title_of(8) == "Blossom 1904"

// The question before starting again names a game by its title.
test "no two games have the same title" {
  var titles = Set<Text>()
  for number in 1..=9999 {
    for name in [ordinary(number), rush(number)] { titles.add(name.title()) }
  }

  expect titles.size == 2 * 9999
}
