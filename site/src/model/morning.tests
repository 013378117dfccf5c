// What the morning's news should be: each delivery, then each telegram, and at last the album.
import json
import random { Rng }
import test_tabs { BrowserTab, css }
import ../helpers { go_to_season, inked }
import ../progress { ordinary }
import ../rules/card { Card }
import ../rules/plans { Stay, Telegram }
import ../saves { put_save, saved_progress }
import ../seasons/seasons { title_of }
import ./model { Model, as_wired, days_of, name_of, only_if, short_date }

// None of these should lose a piece of news, or bring one back.
pub type Interruption = reload | move_in_another_tab | visit_to_another_season

fn interrupt(tab: BrowserTab, edit model: Model, interruption: Interruption?) {
  kind = interruption else return
  model.chosen = none
  if kind == :reload { return tab.reload() }

  var saved = saved_progress(tab)
  if kind == :move_in_another_tab {
    // There's no day 0, so the game stays as the model has it.
    expect saved.add_moves(saved.game_name(), saved.sitting(saved.game_name()).moves, [:end_day(0)])
  } else {
    saved.open(ordinary(if model.number == 1 { 2 } else { 1 }))
  }

  put_save(tab, json.encode(saved))
  if kind == :visit_to_another_season { go_to_season(tab, title_of(model.number)) }
}

// Reads each piece of news and closes it. It may hold or redirect a card that a telegram upsets.
// The interruption comes before each piece, and after the last.
pub fn read_news(
  tab: BrowserTab,
  edit model: Model,
  edit rng: Rng,
  interruption: Interruption? = none,
) {
  office = copy model.office()
  for card in office.cards {
    if card.delivered?.day != office.today { continue }
    interrupt(tab, edit model, interruption)
    check_delivery(tab, model, card)
    tab.click("Carry on")
  }

  for telegram in office.telegrams {
    numbers = model.open_numbers().filter(it => office.cards[it].postcard.to == telegram.sender)
    if telegram.day != office.today or numbers.is_empty() { continue }
    interrupt(tab, edit model, interruption)
    check_telegram(tab, model, telegram)
    answer_telegram(tab, edit model, numbers, edit rng)
  }

  if model.game.is_over() {
    interrupt(tab, edit model, interruption)
    check_album(tab, model)
    tab.click("Back to the desk")
  }

  interrupt(tab, edit model, interruption)
  expect tab.count(css("dialog[open]")) == 0
}

fn check_delivery(tab: BrowserTab, model: Model, card: Card) {
  postcard = card.postcard
  stops = card.journey.postmarks(model.today())
  towns = stops.map(stop => copy stop.town.title)
  expect tab.texts(css("dialog h2"))
    == ["Delivered in {towns[towns.size - 1]}, {short_date(model.today())}"]
  expect inked(tab, "name") == towns.map(town => town.upper_ascii())
  expect inked(tab, "date")
    == stops.map(it => "{short_date(it.day)}{model.month()}".upper_ascii().replace(" ", ""))
  expect tab.attribute(css("dialog .stamped > svg"), "aria-label")
    == "Postmarked {stops.map(it => "{it.town.title} {short_date(it.day)}").join(", ")}"
  expect tab.texts(css("dialog .address del")) == towns[..towns.size - 1]
  expect tab.texts(css("dialog .message p, dialog .address strong, dialog .address span, q")) == [
    postcard.note.message,
    "— {postcard.note.signed}",
    postcard.to.name_in_full,
    towns[towns.size - 1],
    postcard.note.reply,
  ]

  expect tab.texts(css(".awards li")) == [
    "★ Delivered",
    if model.today() <= postcard.due { "★ On time" } else { "☆ Due {short_date(postcard.due)}" },
    if card.is_advised { "☆ The clerk helped" } else { "★ All your own work" },
  ]
}

fn check_telegram(tab: BrowserTab, model: Model, telegram: Telegram) {
  expect tab.texts(css(".telegram header p, .tape"))
    == ["from {telegram.sender.name_in_full}", as_wired(telegram.text)]

  earlier = model.office().telegrams.filter(it => it.sender == telegram.sender and it != telegram)
  was = model.still_to_come(earlier.max_by(it => it.day)?.stays else [])
  now = model.still_to_come(telegram.stays)
  for (side, stays, others) in [("before", was, now), ("after", now, was)] {
    expect tab.texts(css(".plans .{side} p"))
      == stays.map(line) + only_if(stays.is_empty(), "no word")
    expect tab.texts(css(".plans .{side} .changed"))
      == stays.filter(it => not others.has(it)).map(line)
  }
}

fn line(stay: Stay) -> Text { "{name_of(stay.place)} {days_of(stay)}" }

fn check_affected(tab: BrowserTab, model: Model, numbers: [Int]) {
  var rows = List<Text>()
  for number in numbers {
    card = model.card(number)
    port = card.journey.next_port(model.today()).title
    rows.push("Card from {card.postcard.note.signed} · {model.whereabouts(card)}")
    rows.extend([model.outlook(card).1, "Hold in {port}", "Redirect from {port}"])
    expect tab.is_enabled(button(number, "Hold"))
      == card.journey.bags.any(bag => bag.leaves >= model.today())
  }

  expect tab.texts(css(".affected p span, .affected button")) == rows
}

fn button(number: Int, word: Str) -> Text {
  css("[data-affected='{number}'] button", showing: word)
}

fn answer_telegram(tab: BrowserTab, edit model: Model, numbers: [Int], edit rng: Rng) {
  check_affected(tab, model, numbers)
  number = numbers[rng.below(numbers.size)]
  answer = ["Hold", "Redirect", "Carry on"][rng.below(3)]
  if answer != "Carry on" and tab.is_enabled(button(number, answer)) {
    tab.click(button(number, answer))
    model.chosen = number
    model.give(:hold)
    if answer == "Redirect" { return }
    check_affected(tab, model, numbers)
  }

  tab.click("Carry on")
}

fn check_album(tab: BrowserTab, model: Model) {
  cards = model.office().cards
  (stars, most) = (cards.sum(card => card.stars()), 3 * cards.size)
  expect tab.has_text(css(".verdict"), "★ {stars} of {most}. ")

  delivered = cards.filter(card => card.delivered is not none)
  expect tab.texts(css(".album .address p")) == delivered.map(
    card => card.journey.postmarks(model.today()).map(stop => stop.town.title).join(" ")
  )

  lost = cards
    .filter(card => card.delivered is none)
    .map(card => "{card.postcard.to.short}'s card in {card.journey.next_port(model.today()).title}")
  expect tab.texts(css(".lost"))
    == only_if(not lost.is_empty(), "To the Dead Letter Office: {lost.join(", ")}.")
}
