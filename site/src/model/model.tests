// A plain model of the page, to compare it with in any season. It asks the proved rules what has
// happened, and works out what should be shown without the page's own helpers.
import ../rules/calendar { Day, weekday }
import ../rules/card { Card, Order }
import ../rules/game { Game }
import ../rules/office { Office }
import ../rules/plans { Place, Stay }
import ../rules/timetable { Bag, Line }
import ../rules/travelers { Traveler }
import ../seasons/seasons { SeasonNumber, season_numbered }

// `chosen` is the card that was last picked up. `steps` says how far past its first bag each line
// is.
pub data Model {
  number: SeasonNumber,
  is_rush: Bool,
  game: Game,
  chosen: Int? = none,
  steps: Map<Line, Int> = Map(),
}

pub fn Model.new(number: SeasonNumber, is_rush: Bool = false) -> Model {
  Model { number, is_rush, game: Game(season_numbered(number), is_rush: is_rush) }
}

pub fn Model.office(self) -> read Office { @game.office }

pub fn Model.today(self) -> Day { @game.office.today }

pub fn Model.card(self, number: Int) -> read Card { @game.office.cards[number] }

pub fn Model.open_numbers(self) -> List<Int> {
  List.filled_by(@office().cards.size, it => Int(it)).filter(it => @card(it).delivered is none)
}

pub fn Model.astray_numbers(self) -> List<Int> {
  @open_numbers().filter(it => @office().forecast_for(@card(it)) == :misses)
}

pub fn Model.in_hand(self) -> Int? {
  if @game.is_over() { return none }
  if @chosen is some(number) and @open_numbers().has(number) { return number }
  (@astray_numbers() + @open_numbers()).first()
}

pub fn Model.next_card(self) -> Int? {
  number = try @in_hand()
  astray = @astray_numbers()
  (astray.filter(it => it > number) + astray.filter(it => it < number)).first()
}

pub fn Model.give(edit self, order: Order) {
  number = @in_hand() else panic("no card is in hand")
  @chosen = number
  @game.play(:order(number, order))
}

pub fn Model.sleep(edit self) {
  @game.play(:end_day(@today()))
  if @astray_numbers().first() is some(number) { @chosen = number }
}

// Every bag of a line that the card can catch, in order.
pub fn Model.departures(self, card: Card, line: Line) -> List<Bag> {
  end = card.journey.end()
  var bags = List<Bag>()
  for leaves in max(end.day, @today())..=@office().last_day - line.nights {
    if not line.leaves(end.town, weekday(leaves)) { continue }
    to = line.other_end(end.town)
    bags.push(Bag { line, from: end.town, to, leaves, arrives: leaves + line.nights })
  }

  bags
}

pub fn Model.rack(self, card: Card) -> List<Bag> {
  @office().bags_for(card).map(it => @departures(card, it.line)[@steps.get(it.line) else 0])
}

// The rack goes back to its first bags whenever this changes.
pub fn Model.rack_is_for(self) -> (Int, List<Bag>, Day)? {
  number = try @in_hand()
  (number, @card(number).journey.bags, @today())
}

// The numbers of the cards that go by this line, in this direction, on this evening.
pub fn Model.holders(self, bag: Bag) -> List<Int> {
  @open_numbers().filter(
    number => @card(number).journey.bags
      .any(it => it.line == bag.line and it.to == bag.to and it.leaves == bag.leaves)
  )
}

// The slip that the card in hand has once it's put off. Each of its bags slides an evening at a
// time, until the line runs, the card is there to catch it, and there's room.
pub fn Model.slip_put_off(self) -> List<Bag>? {
  number = try @in_hand()
  booked = @card(number).journey.bags.filter(bag => bag.leaves >= @today())
  var slip = List<Bag>(), ready = (try booked.first()).leaves + 1
  for was in booked {
    var leaves = was.leaves
    loop {
      arrives = leaves + was.line.nights
      if arrives > @office().last_day { return none }
      if leaves >= ready and was.line.leaves(was.from, weekday(leaves)) {
        bag = Bag { ..was, leaves, arrives }
        if not @is_rush or @holders(bag).count(it => it != number) < 2 {
          slip.push(bag)
          ready = arrives
          break
        }
      }

      leaves += 1
    }
  }

  slip
}

pub fn Model.month(self) -> Text {
  ["Frost", "Thaw", "Blossom", "Haze", "Harvest", "Gale"][@number % 6]
}

// The stays that aren't over, cut to start no earlier than today.
pub fn Model.still_to_come(self, stays: [Stay]) -> List<Stay> {
  var left = List<Stay>()
  for stay in stays {
    if stay.from >= @today() {
      left.push(stay)
    } else if stay.to >= @today() {
      left.push(Stay { ..stay, from: @today() })
    }
  }

  left
}

pub fn Model.plans_ahead(self, traveler: Traveler) -> List<Stay> {
  @still_to_come(@office().plans_of(traveler))
}

const weekdays: List<Text> = [
  "Sunday", "Monday", "Tuesday", "Wednesday", "Thursday", "Friday", "Saturday",
]

pub fn long_date(day: Day) -> Text { "{weekdays[day % 7]} {day}" }

pub fn short_date(day: Day) -> Text { "{weekdays[day % 7].first_bytes(3)} {day}" }

pub fn days_of(stay: Stay) -> Text {
  short_date(stay.from) + if stay.to > stay.from { " to {short_date(stay.to)}" } else { "" }
}

pub fn name_of(place: Place) -> Text {
  match place {
    :named(town) => town.title
    :somewhere_with(sight) => "by {sight.title}"
  }
}

pub fn counted(count: Int, noun: Str) -> Text {
  "{count} {noun}{if count == 1 { "" } else { "s" }}"
}

pub fn as_wired(text: Str) -> Text { text.upper_ascii().replace(".", " STOP").replace(",", "") }

// A list with this text in it or with nothing, for something that's shown only at times.
pub fn only_if(is_shown: Bool, text: Str) -> List<Text> {
  if is_shown { [text] } else { [] }
}

pub fn Model.whereabouts(self, card: Card) -> Text {
  match card.journey.town_on(@today()) {
    some(:farthing) => "At the office"
    some(town) => "In {town.title}"
    none => "At sea, bound for {card.journey.next_port(@today()).title}"
  }
}

// The color and the words of a card's prospects.
pub fn Model.outlook(self, card: Card) -> (Text, Text) {
  name = card.postcard.to.short
  if @today() == @office().last_day { return ("bad", "Never met {name}") }
  match @office().forecast_for(card) {
    :misses if card.journey.bags.is_empty() => ("bad", "Needs a bag")
    :misses => ("bad", "Not yet set to meet {name}")
    :meets(stop) if stop.day <= card.postcard.due =>
      ("good", "Meets {name} in {stop.town.title}, {short_date(stop.day)}")
    :meets(stop) => ("unsure", "Meets {name} late in {stop.town.title}, {short_date(stop.day)}")
    :may_meet(stop) if stop.day <= card.postcard.due =>
      ("unsure", "May meet {name} in {stop.town.title}, {short_date(stop.day)}")
    :may_meet(stop) =>
      ("unsure", "May meet {name} late in {stop.town.title}, {short_date(stop.day)}")
  }
}
