// Every season has a number. After the first, that's the seed from which it's made up.
import random { Rng }
import ../rules/calendar { Day }
import ../rules/card { Card, Postcard, orders_for }
import ../rules/clerk { suggest }
import ../rules/game { Game }
import ../rules/season { Season }
import ../rules/travelers { Traveler }
import ./notes { notes_to }
import ./thaw { thaw }
import ./tours { Tour, make_tour }

pub type SeasonNumber = Int where 1 <= it <= 9999

const months: List<Text> = ["Thaw", "Blossom", "Haze", "Harvest", "Gale", "Frost"]

pub fn month_of(number: SeasonNumber) -> Text { months[(number - 1) % months.size] }

pub fn title_of(number: SeasonNumber) -> Text {
  "{month_of(number)} {1903 + (number - 1) / months.size}"
}

// This is much quicker than making the season.
pub fn card_count_of(number: SeasonNumber) -> Int {
  if number == 1 { thaw().postcards.size } else { scale_of(number).posting_days.sum(it => it.size) }
}

// `posting_days` has a list for each traveler, of the days on which their cards come in.
data Scale { last_day: Day, posting_days: List<List<Day>> }

fn scale_of(number: SeasonNumber) -> Scale {
  match number {
    2 => Scale { last_day: 15, posting_days: [[1, 6], [1, 7], [2, 5], [3]] }
    3 => Scale { last_day: 16, posting_days: [[1, 5], [1, 7], [1, 8], [2, 6], [3]] }
    else => Scale { last_day: 18, posting_days: [[1, 6], [1, 7], [1, 8], [2, 9], [3, 10], [4, 8]] }
  }
}

pub fn season_numbered(number: SeasonNumber) -> Season {
  if number == 1 { return thaw() }
  scale = scale_of(number)
  var rng = random.new(number)
  var chases = List<Chase>()
  for i, traveler in rng.sample(Traveler.all, scale.posting_days.size) {
    var notes = notes_to(traveler)
    rng.shuffle(edit notes)
    var postcards = List<Postcard>()
    for n, posted in scale.posting_days[i] {
      postcards.push(Postcard { to: traveler, note: notes[n], posted, due: scale.last_day })
    }

    chases.push(liveliest_chase(edit rng, traveler, postcards, scale.last_day))
  }

  Season(
    scale.last_day,
    chases.flat_map(chase => chase.tour.visits),
    chases.flat_map(chase => chase.tour.telegrams),
    chases.flat_map(chase => chase.postcards),
  )
}

// `rides` counts the bags that it takes to deliver the cards.
data Chase { tour: Tour, postcards: List<Postcard>, rides: Int }

const tours_compared = 8

// Most tours happen to pass close to the office, so this makes several and keeps the hardest.
fn liveliest_chase(
  edit rng: Rng,
  traveler: Traveler,
  postcards: [Postcard],
  last_day: Day,
) -> Chase {
  var chases = List<Chase>()
  while chases.size < tours_compared {
    tour = make_tour(edit rng, traveler, last_day)
    if fair_chase(tour, postcards, last_day) is some(chase) { chases.push(chase) }
  }

  chases.max_by(chase => chase.rides) else panic("no tours were compared")
}

// A tour is only used if the clerk could deliver its cards. Each is due a day after he would if he
// could read the hints, so every star can be won without foreseeing a telegram.
fn fair_chase(tour: Tour, postcards: [Postcard], last_day: Day) -> Chase? {
  season = Season(last_day, tour.visits, tour.telegrams, [])
  frank_season = Season(last_day, tour.visits, tour.frank_telegrams, [])
  var chase = Chase { tour, postcards: [], rides: 0 }
  for postcard in postcards {
    if left_to_clerk(season, postcard).is_open() { return none }
    card = left_to_clerk(frank_season, postcard)
    delivered = try card.delivered
    chase.postcards.push(Postcard { ..postcard, due: min(delivered.day + 1, last_day) })
    chase.rides += card.journey.bags.size
  }

  chase
}

// How a card ends up if the clerk's advice is taken every morning.
fn left_to_clerk(season: Season, postcard: Postcard) -> Card {
  var game = Game(Season(season.last_day, season.visits, season.telegrams, [postcard]))
  while not game.is_over() {
    today = game.office.today
    if game.office.cards.first() is some(card) and suggest(game.office, card) is some(route) {
      for order in orders_for(route.journey, today) { game.play(:order(0, order)) }
    }

    game.play(:end_day(today))
  }

  game.office.cards[0]
}
