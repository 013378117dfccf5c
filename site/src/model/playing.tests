// Plays whole seasons through the page at random, and compares it with the model after every step.
import random { Rng }
import test_tabs { BrowserTab, css, open_blank_tab }
import ../helpers { pick, sleep_once }
import ../rules/clerk { suggest }
import ../seasons/seasons { SeasonNumber }
import ./chart { check_map }
import ./desk { check_desk }
import ./model { Model }
import ./morning { Interruption, read_news }

with test_tabs

// The weights favor steps that get cards delivered.
table Step | weight: F64 {
  pick     | 2.0
  next     | 2.0
  bag      | 3.0
  hold     | 0.5
  undo     | 1.0
  ask      | 2.0
  advised  | 3.0
  night    | 2.0
  reload   | 0.2
}

// A step that the page doesn't offer just now is skipped, and that returns false.
fn take_step(tab: BrowserTab, edit model: Model, step: Step, edit rng: Rng) -> Bool {
  match step {
    :pick => {
      number = rng.choice(model.open_numbers()) else return false
      pick(tab, number)
      model.chosen = number
    }
    :next => {
      number = model.next_card() else return false
      tab.click("Next card")
      model.chosen = number
    }
    :night => {
      sleep_once(tab)
      model.sleep()
      read_news(tab, edit model, edit rng)
    }
    :reload => {
      tab.reload()
      model.chosen = none
    }
    else => return give_order(tab, edit model, step, edit rng)
  }

  true
}

fn give_order(tab: BrowserTab, edit model: Model, step: Step, edit rng: Rng) -> Bool {
  card = copy model.card(model.in_hand() else return false)
  has_slip = not card.journey.slip(model.today()).is_empty()
  route = suggest(model.office(), card)
  match step {
    :bag => {
      bag = rng.choice(model.office().bags_for(card)) else return false
      tab.click("Bag to {bag.to.title}")
      model.give(:book(bag))
    }
    :hold if has_slip => {
      tab.click(css(".orders button", showing: "Hold in"))
      model.give(:hold)
    }
    :undo if has_slip => {
      tab.click("Undo a bag")
      model.give(:take_back)
    }
    :ask if route is not none and not card.is_advised => {
      tab.click("Ask the clerk")
      model.give(:ask_clerk)
    }
    :advised if card.is_advised and route is some(it) and it.journey != card.journey => {
      tab.click("Do that")
      for order in it.orders(model.today()) { model.give(order) }
    }
    else => return false
  }

  true
}

fn check_page(tab: BrowserTab, model: Model) {
  check_desk(tab, model)
  check_map(tab, model)
}

fn open_in_season(number: SeasonNumber) -> BrowserTab {
  tab = open_blank_tab()
  tab.store(:local, "please-forward", `{"season":` + "{number}" + `}`)
  tab.visit("/")
  tab
}

fn play_at_random(number: SeasonNumber, seed: Int) {
  tab = open_in_season(number)
  var model = Model(number), rng = random.new(seed)
  weights = Step.all.map(step => step.weight)
  check_page(tab, model)
  while not model.game.is_over() {
    step = Step.all[rng.weighted(weights) else panic("no step has any weight")]
    if take_step(tab, edit model, step, edit rng) { check_page(tab, model) }
  }

  tab.reload()
  check_page(tab, model)
  tab.click("Seasons")
  expect tab.texts(css(".seasons [aria-pressed=true] span"))
    == ["★ {model.office().stars()} of {3 * model.office().cards.size}"]
}

test "the page agrees with the model all through a season" {
  set_time_limit(4m)
  number = each(1, 2, 4)
  play_at_random(number, number)
}

// The clerk's advice is taken each day, so that there are deliveries as well as telegrams.
test "every piece of news comes up in its turn until it's closed, whatever interrupts it" {
  set_time_limit(4m)
  (number, interruption) = (each(1, 2), each(Interruption.all))
  tab = open_in_season(number)
  var model = Model(number), rng = random.new(number)
  while not model.game.is_over() {
    for step in [Step.ask, :advised, :next, :ask, :advised] {
      _ = take_step(tab, edit model, step, edit rng)
    }

    sleep_once(tab)
    model.sleep()
    read_news(tab, edit model, edit rng, interruption: interruption)
    check_desk(tab, model)
  }

  expect model.game.delivered_count() >= 5
}
