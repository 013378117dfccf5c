// What the map should show.
import test_tabs { BrowserTab, css }
import ../map/geography { spot }
import ../rules/card { Card }
import ../rules/clerk { suggest }
import ../rules/plans { Stay }
import ../rules/towns { Town }
import ../rules/travelers { Traveler }
import ./model { Model }

pub fn check_map(tab: BrowserTab, model: Model) {
  check_pieces(tab, model)
  number = model.in_hand() else {
    expect tab.count(css(".dates, .route, .tour, .advised, .reachable, .token.chosen")) == 0
    return
  }

  card = model.card(number)
  expect_just(tab, ".token.chosen[data-piece]", ["[data-piece='{number}']"])
  addressee = "[data-traveler={card.postcard.to.name}]"
  expect tab.count(css("{addressee}:not(.chosen), .chosen[data-traveler]:not({addressee})")) == 0
  expect_just(tab, ".reachable", model.rack(card).map(it => "[data-town={it.to.name}]"))
  check_dates(tab, model, card)
  check_trails(tab, model, card)
}

// There's one element of this kind for each of these selectors, and no other.
fn expect_just(tab: BrowserTab, kind: Str, selectors: [Text]) {
  expect tab.count(css(kind)) == selectors.size
  if selectors.is_empty() { return }
  expect tab.count(css(selectors.map(it => "{kind}{it}").join(", "))) == selectors.size
}

fn standing_in(town: Town) -> Text { "[transform='translate({spot(town).text()})']" }

// A piece that's between towns has a ship under it if it's a card, and isn't on any town.
fn check_pieces(tab: BrowserTab, model: Model) {
  at_sea = Town.all.map(town => ":not({standing_in(town)})").join("")
  var pieces = List<Text>()
  for number in model.open_numbers() {
    pieces.push(match model.card(number).journey.town_on(model.today()) {
      some(town) => "[data-piece='{number}']{standing_in(town)}:not(:has(.drawing))"
      none => "[data-piece='{number}']{at_sea}:has(.drawing)"
    })
  }

  // Travelers are placed by what the office was told, and are missing where that's only a hint.
  for traveler in Traveler.all {
    plans = model.office().plans_of(traveler)
    before = plans.last_where(stay => stay.from <= model.today()) else continue
    after = plans.first_where(stay => stay.to >= model.today()) else continue
    (:named(from), :named(to)) = (before.place, after.place) else continue
    place = if from == to { standing_in(to) } else { copy at_sea }
    pieces.push("[data-traveler={traveler.name}]{place}")
  }

  expect_just(tab, ".token", pieces)
}

fn tag_for(stay: Stay) -> Text {
  "{stay.from}"
    + (if stay.to > stay.from { "–{stay.to}" } else { "" })
    + (if stay.place is :somewhere_with(_) { "?" } else { "" })
}

fn check_dates(tab: BrowserTab, model: Model, card: Card) {
  plans = model.plans_ahead(card.postcard.to)
  var texts = List<Text>(), dotted = List<Text>(), tagged = List<Text>()
  for town in Town.all {
    bags = card.journey.bags.filter(bag => bag.to == town and bag.arrives > model.today())
    if bags.map(bag => bag.arrives).min() is some(day) {
      texts.push("{day}")
      dotted.push("[data-dates={town.name}]")
    }

    stays = plans.filter(stay => stay.place.could_be(town))
    if not stays.is_empty() {
      texts.push(stays.map(tag_for).join(", "))
      tagged.push("[data-dates={town.name}]")
    }
  }

  expect tab.texts(css(".dates text")) == texts
  expect_just(tab, ".dates:has(.card-day)", dotted)
  expect_just(tab, ".dates:has(.traveler-days)", tagged)
  meeting = model.office().forecast_for(card).stop()
  met = Town.all.filter(town => meeting?.town == town)
  expect_just(tab, ".dates:has(.meeting)", met.map(town => "[data-dates={town.name}]"))
}

fn drawn(from: Town, to: Town) -> Text { "[d^='M {spot(from).text()} '][d$=' {spot(to).text()}']" }

fn check_trails(tab: BrowserTab, model: Model, card: Card) {
  (today, bags) = (model.today(), card.journey.bags)
  over = bags.filter(bag => bag.arrives <= today)
  expect_just(tab, ".route.past", over.map(bag => drawn(bag.from, bag.to)))
  expect_just(tab, ".route:not(.past)", bags[over.size..].map(bag => drawn(bag.from, bag.to)))

  var rides = List<Text>()
  plans = model.office().plans_of(card.postcard.to)
  for i in 1..plans.size {
    (:named(from), :named(to)) = (plans[i - 1].place, plans[i].place) else continue
    if plans[i].from > today { rides.push(drawn(from, to)) }
  }

  expect_just(tab, ".tour", rides)

  // The clerk's route is only drawn once it has been paid for, and until it's taken.
  var advised = List<Text>()
  if card.is_advised and suggest(model.office(), card) is some(it) and it.journey != card.journey {
    advised = it.journey.bags.filter(bag => bag.leaves >= today).map(bag => drawn(bag.from, bag.to))
  }

  expect_just(tab, ".advised", advised)
}
