// What the masthead, the pile, the rack and the docket should show.
import test_tabs { BrowserTab, css }
import ../helpers { lane }
import ../rules/card { Card }
import ../rules/clerk { suggest }
import ../rules/office { Office }
import ../rules/plans { Stay }
import ./model { Model, as_wired, counted, days_of, long_date, name_of, only_if, short_date }

pub fn check_desk(tab: BrowserTab, model: Model) {
  check_masthead(tab, model)
  check_pile(tab, model)
  expect tab.is_disabled("Next card") == (model.next_card() is none)
  expect tab.is_disabled("Send the night mail") == model.game.is_over()
  number = model.in_hand() else {
    expect tab.count(css(".sack, .diary, [data-card][aria-pressed=true]")) == 0
    expect tab.is_visible("Open the album") == model.game.is_over()
    return
  }

  expect tab.attribute(css("[data-card][aria-pressed=true]"), "data-card") == "{number}"
  card = model.card(number)
  check_rack(tab, model, card)
  check_docket(tab, model, card)
  check_diary(tab, model, card)
  check_advice(tab, model, card)
}

fn check_masthead(tab: BrowserTab, model: Model) {
  office = model.office()
  delivered = office.cards.size - model.open_numbers().size
  expect tab.texts(css(".masthead .rush")) == only_if(model.is_rush, "Rush")
  nights = counted(office.last_day - office.today, "night")
  expect tab.texts(css(".today > *, .score")) == [
    "{long_date(office.today)} {model.month()}",
    "{delivered} of {model.game.card_count()} delivered · {nights} left",
    "★ {office.cards.sum(card => card.stars())}",
  ]
}

fn check_pile(tab: BrowserTab, model: Model) {
  open = model.open_numbers().map(number => copy model.card(number))
  expect tab.texts(css("[data-card] .address > *, [data-card] .outlook")) == open.flat_map(card => [
    copy card.postcard.to.name_in_full,
    model.whereabouts(card),
    "Due by {short_date(card.postcard.due)}",
    model.outlook(card).1,
  ])

  expect tab.count(css("[data-card]:disabled")) == if model.game.is_over() { open.size } else { 0 }

  outlooks = open.map(card => model.outlook(card))
  for mood in ["good", "bad"] {
    expect tab.texts(css(".pile .outlook.{mood}"))
      == outlooks.filter(it => it.0 == mood).map(it => it.1)
  }

  delivered = model.office().cards.filter(card => card.delivered is not none)
  to_come = model.game.card_count() - model.office().cards.size
  title = if model.game.is_over() { "Dead letters" } else { "Cards to forward" }
  expect tab.texts(css(".pile h2, .to-come"))
    == only_if(not open.is_empty(), title)
      + only_if(to_come > 0, "{counted(to_come, "more card")} still to come in")
      + only_if(not delivered.is_empty(), "Delivered")
  expect tab.texts(css(".keepsakes .stars"))
    == delivered.map(card => copy ["★☆☆", "★★☆", "★★★"][card.stars() - 1])
}

fn check_rack(tab: BrowserTab, model: Model, card: Card) {
  end = card.journey.end()
  heading = if card.journey.town_on(model.today()) == end.town and end.day <= model.today() {
    "Bags leaving {end.town.title}"
  } else {
    "Onward bags from {end.town.title}, which the card reaches on {short_date(end.day)}"
  }

  expect tab.texts(css(".rack h2")) == [heading]
  bags = model.rack(card)
  expect tab.count(css(".tag .tonight")) == bags.count(bag => bag.leaves == model.today())
  var tags = List<Text>()
  for bag in bags {
    leaves = if bag.leaves == model.today() { "tonight" } else { short_date(bag.leaves) }
    tags.extend([bag.to.title, "leaves {leaves}", "arrives {short_date(bag.arrives)}"])
    var description =
      "By {bag.line.vehicle.name}. Leaves {leaves}, arrives {short_date(bag.arrives)}."
    if model.is_rush {
      (room, names, spoken) =
        room_of(model.holders(bag).map(it => copy model.card(it).postcard.to.short))
      tags.extend([room, names])
      description.add(" {room}{spoken}.")
    }

    expect tab.attribute(css("[data-bag={bag.to.name}]"), "aria-description") == description
    departures = model.departures(card, bag.line)
    expect tab.texts(css("#hook-{bag.to.name} .steps :disabled"))
      == only_if(departures.first() == bag, "Earlier") + only_if(departures.last() == bag, "Later")
  }

  expect tab.texts(css(".tag > *")) == tags
}

fn room_of(names: [Text]) -> (Text, Text, Text) {
  match names {
    [] => ("2 places", "empty", "")
    [one] => ("1 place", one, ", with {one}'s card")
    [one, other] => ("Full", "{one}, {other}", ", with {one}'s card and {other}'s card")
    else => panic("a bag has more than two cards")
  }
}

fn check_docket(tab: BrowserTab, model: Model, card: Card) {
  (traveler, today) = (card.postcard.to, model.today())
  var last_seen = ""
  for stay in model.office().plans_of(traveler) {
    if stay.from <= today and stay.place is :named(town) {
      last_seen = if stay.covers(today) { "" } else { ", last in {town.title}" }
    }
  }

  expect tab.texts(css(".docket header div > *"))
    == [traveler.name_in_full, "{traveler.calling}{last_seen}"]

  wires = model.office().telegrams.filter(it => it.sender == traveler and it.day > 0)
  expect tab.texts(css(".wired")) == match wires.max_by(it => it.day) {
    some(latest) => only_if(true, "{short_date(latest.day)}: {as_wired(latest.text)}")
    none => []
  }

  (mood, prospects) = model.outlook(card)
  expect tab.texts(css(".docket .outlook.{mood}")) == [prospects]

  has_slip = card.journey.bags.any(bag => bag.leaves >= today)
  expect tab.is_enabled(
    css(".orders button", text: "Hold in {card.journey.next_port(today).title}")
  ) == has_slip
  expect tab.is_enabled("Undo a bag") == has_slip
  expect tab.is_enabled("Put it off") == (model.slip_put_off() is not none)
}

// The card's stays from today on, found by asking where it is on each day.
pub fn stays_of(model: Model, card: Card) -> List<Stay> {
  var stays = List<Stay>()
  for day in model.today()..=model.office().last_day {
    town = card.journey.town_on(day) else continue
    if edit stays.last() is some(stay) and stay.place == :named(town) {
      stay.to = day
    } else {
      stays.push(Stay { place: :named(town), from: day, to: day })
    }
  }

  stays
}

pub fn bar(stay: Stay) -> Text { "{name_of(stay.place)} ({days_of(stay)})" }

fn check_diary(tab: BrowserTab, model: Model, card: Card) {
  (today, last_day) = (model.today(), model.office().last_day)
  days = List.filled_by(last_day - today + 1, it => today + it)
  expect tab.texts(css(".diary .day span")) == days.flat_map(
    day => only_if(true, short_date(day)) + only_if(day == card.postcard.due, "due")
  )

  meeting = model.office().forecast_for(card).stop()
  expect tab.texts(css(".day.meeting span:first-child"))
    == days.filter(day => meeting?.day == day).map(short_date)

  plans = model.plans_ahead(card.postcard.to)
  expect lane(tab, "traveler")
    == plans.map(bar) + only_if(not plans.any(stay => stay.covers(last_day)), "no word yet")
  expect tab.texts(css(".bar.hint")) == plans.filter(it => it.place is not :named(_)).map(bar)
  expect tab.count(css(".traveler .at-sea"))
    == days.count(day => not plans.any(it => it.covers(day)) and plans.any(it => it.from > day))

  expect lane(tab, "mail") == stays_of(model, card).map(bar)
  expect tab.count(css(".mail .at-sea")) == days.count(day => card.journey.town_on(day) is none)
}

fn check_advice(tab: BrowserTab, model: Model, card: Card) {
  shown = tab.texts(css(".advice > *"))
  route = suggest(model.office(), card) else {
    excuse = if suggest(Office { ..model.office(), is_rush: false }, card) is none {
      "no way to meet the plans that we've been told. He doesn't guess."
    } else {
      "no room in the bags that would get there."
    }

    expect shown == ["The clerk finds {excuse}"]
    return
  }

  if not card.is_advised {
    expect shown == ["Ask the clerk", "It costs this card a star."]
    return
  }

  way = route.journey.bags.filter(bag => bag.leaves >= model.today()).map(bag => bag.to.title)
  plan = if way.is_empty() {
    "hold it in {route.journey.end().town.title}"
  } else {
    way.join(" → ")
  }

  expect shown == ["The clerk says: {plan}, to meet on {short_date(route.meeting.day)}.", "Do that"]
  expect tab.is_disabled("Do that") == (card.journey == route.journey)
}
