import ../rules/office { Office }
import ../rules/timetable { next_bag }

test "travelers only ride services that are in the timetable" {
  season = season_numbered(each(1..=12))
  for i in 1..season.visits.size {
    (before, after) = (season.visits[i - 1], season.visits[i])
    if before.traveler != after.traveler { continue }
    bag = next_bag(before.town, after.town, before.to) else panic("there's no such line")
    expect before.from <= before.to and bag.leaves == before.to and bag.arrives == after.from
  }
}

test "what the office has been told about today is always true" {
  season = season_numbered(each(1..=12))
  for today in 1..=season.last_day {
    telegrams = season.telegrams.filter(telegram => telegram.day <= today)
    office = Office { today, last_day: season.last_day, cards: [], telegrams }
    for traveler in Traveler.all {
      stay = office.plans_of(traveler).first_where(it => it.covers(today)) else continue
      town = season.town_of(traveler, today) else panic("the traveler is at sea")
      expect stay.place.could_be(town)
    }
  }
}

test "the clerk can deliver each of a season's cards, and no two say the same" {
  season = season_numbered(each(1..=12))
  for postcard in season.postcards {
    expect not left_to_clerk(season, postcard).is_open()
    expect season.postcards.count(other => other.note == postcard.note) == 1
  }
}

expect [1, 2, 3, 4, 9999].map(number => season_numbered(number).postcards.size) == [5, 7, 9, 12, 12]

expect [1, 2, 3, 4, 9999].map(number => card_count_of(number)) == [5, 7, 9, 12, 12]
expect title_of(1) == "Thaw 1903" and title_of(6) == "Frost 1903" and title_of(8) == "Blossom 1904"
