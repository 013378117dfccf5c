// Plays whole seasons through the page at random, and compares it with the model after every step.
import random { Rng }
import test_tabs { BrowserTab, css }
import ../helpers { open_with_saved, pick, sleep_once }
import ../progress { GameName, ordinary }
import ../rules/card { orders_for }
import ../rules/clerk { suggest }
import ../rules/putting_off { put_off }
import ../rules/timetable { Bag }
import ../saves { save_of, saved_text }
import ../seasons/seasons { SeasonNumber }
import ./chart { check_map }
import ./desk { check_desk }
import ./model { Model, short_date }
import ./morning { Interruption, read_news }

with test_tabs

// The weights favor steps that get cards delivered.
table Step | weight: F64 {
  pick     | 2.0
  next     | 2.0
  bag      | 3.0
  later    | 1.0
  earlier  | 1.0
  crowd    | 3.0
  hold     | 0.5
  undo     | 1.0
  put_off  | 1.5
  ask      | 2.0
  advised  | 3.0
  night    | 2.0
  reload   | 0.2
}

// A step that the page doesn't offer just now is skipped, and that returns false.
fn take_step(tab: BrowserTab, edit model: Model, step: Step, edit rng: Rng) -> Bool {
  match step {
    :pick => {
      number = rng.choice(model.open_numbers()) else return false
      pick(tab, number)
      model.chosen = number
    }
    :next => {
      number = model.next_card() else return false
      tab.click("Next card")
      model.chosen = number
    }
    :night => {
      sleep_once(tab)
      model.sleep()
      read_news(tab, edit model, edit rng)
    }
    :reload => {
      tab.reload()
      model.chosen = none
    }
    else => return give_order(tab, edit model, step, edit rng)
  }

  true
}

fn give_order(tab: BrowserTab, edit model: Model, step: Step, edit rng: Rng) -> Bool {
  card = copy model.card(model.in_hand() else return false)
  has_slip = not card.journey.slip(model.today()).is_empty()
  (route, bags) = (suggest(model.office(), card), model.rack(card))
  match step {
    :bag => choose(tab, edit model, rng.choice(bags) else return false, edit rng)
    :crowd if model.is_rush => {
      fullest = bags.max_by(bag => model.holders(bag).size) else return false
      choose(tab, edit model, fullest, edit rng)
    }
    :later => {
      bag = rng.choice(bags.filter(it => model.departures(card, it.line).last() != it))
        else return false
      tab.click("Later bag to {bag.to.title}")
      model.steps.get_or_insert(bag.line, 0) += 1
    }
    :earlier => {
      bag = rng.choice(bags.filter(it => model.departures(card, it.line).first() != it))
        else return false
      tab.click("Earlier bag to {bag.to.title}")
      model.steps.get_or_insert(bag.line, 0) -= 1
    }
    :hold if has_slip => {
      tab.click(css(".orders button", showing: "Hold in"))
      model.give(:hold)
    }
    :undo if has_slip => {
      tab.click("Undo a bag")
      model.give(:take_back)
    }
    :put_off => {
      slip = model.slip_put_off() else return false
      tab.click("Put it off")
      model.give(:hold)
      for bag in slip { model.give(:book(bag)) }
    }
    :ask if route is not none and not card.is_advised => {
      tab.click("Ask the clerk")
      model.give(:ask_clerk)
    }
    :advised if card.is_advised and route is some(it) and it.journey != card.journey => {
      tab.click("Do that")
      for order in orders_for(it.journey, model.today()) { model.give(order) }
    }
    else => return false
  }

  true
}

// If the bag is full, this takes out one of its cards or neither.
fn choose(tab: BrowserTab, edit model: Model, bag: Bag, edit rng: Rng) {
  tab.click("Bag to {bag.to.title}")
  holders = model.holders(bag)
  if not model.is_rush or holders.size < 2 { return model.give(:book(bag)) }

  postcards = holders.map(number => copy model.card(number).postcard)
  expect tab.texts(css(".particulars span")) == postcards.flat_map(it => [
    "To {it.to.name_in_full}",
    "From {it.note.signed}",
    "Due by {short_date(it.due)}",
  ])

  answer = rng.below(3)
  other = holders.get(answer) else return tab.click("Neither")
  tab.click(css(".rival:nth-child({answer + 1})"))
  number = model.in_hand() else panic("no card is in hand")
  model.chosen = number
  model.game.play(:take_place(number, bag, other))
}

fn check_page(tab: BrowserTab, model: Model) {
  check_desk(tab, model)
  check_map(tab, model)
}

fn play_at_random(number: SeasonNumber, seed: Int, is_rush: Bool = false) -> BrowserTab {
  tab = open_with_saved(save_of(GameName { season: number, is_rush }))
  var model = Model(number, is_rush: is_rush), rng = random.new(seed)
  weights = Step.all.map(step => step.weight)
  check_page(tab, model)
  while not model.game.is_over() {
    step = Step.all[rng.weighted(weights) else panic("no step has any weight")]
    before = model.rack_is_for()
    if not take_step(tab, edit model, step, edit rng) { continue }
    if step == :reload or model.rack_is_for() != before { model.steps = Map() }
    check_page(tab, model)
  }

  tab.reload()
  check_page(tab, model)
  tab.click("Seasons")
  expect tab.texts(css(".seasons [aria-pressed=true] span"))
    == ["★ {model.office().stars()} of {3 * model.office().cards.size}"]
  tab
}

test "the page agrees with the model all through a season" {
  set_time_limit(4m)
  number = each(1, 2, 4)
  _ = play_at_random(number, number)
}

test "the page agrees with the model all through a rush, in which places are taken" {
  set_time_limit(4m)
  tab = play_at_random(5, 4, is_rush: true)
  expect saved_text(tab)?.contains("take_place") == true
}

// Without the page, there's time to put off many more cards, by longer ways and among fuller bags.
test "a card is put off as the model says, all through a busy season" {
  var model = Model(6, is_rush: each(false, true)), rng = random.new(each(0..4)), count = 0
  while not model.game.is_over() {
    for _ in 0..30 {
      number = rng.choice(model.open_numbers()) else break
      model.chosen = number
      if rng.choice(model.rack(model.card(number))) is some(bag) { model.give(:book(bag)) }
      expected = model.slip_put_off()
      found = put_off(model.office(), model.card(number))
      expect found.map(it => it.bags.filter(bag => bag.leaves >= model.today())) == expected
      if expected is not none and rng.below(3) > 0 { continue }
      model.give(:hold)
      for bag in expected else [] { model.give(:book(bag)) }
      if expected is not none { count += 1 }
    }

    model.sleep()
  }

  expect count >= 50
}

// The clerk's advice is taken each day, so that there are deliveries as well as telegrams.
test "every piece of news comes up in its turn until it's closed, whatever interrupts it" {
  set_time_limit(4m)
  (number, interruption) = (each(1, 2), each(Interruption.all))
  tab = open_with_saved(save_of(ordinary(number)))
  var model = Model(number), rng = random.new(number)
  while not model.game.is_over() {
    for step in [Step.ask, :advised, :next, :ask, :advised] {
      _ = take_step(tab, edit model, step, edit rng)
    }

    sleep_once(tab)
    model.sleep()
    read_news(tab, edit model, edit rng, interruption: interruption)
    check_desk(tab, model)
  }

  expect model.game.delivered_count() >= 5
}
