// Makes up one traveler's tour, along with what they tell the office about it. Travelers ride the
// same ships and trains as the mail.
import random { Rng }
import ../rules/calendar { Day }
import ../rules/plans { Place, Stay, Telegram }
import ../rules/season { Visit }
import ../rules/timetable { Bag, next_bags }
import ../rules/towns { Town, office_town }
import ../rules/travelers { Traveler }
import ./excuses { excuses_of }

// Until their last telegram, people only say what they'll do this many days ahead.
const days_told = 8
const chance_of_hint = 0.4

// Everyone stays put for the last few days, so that the last cards can catch up.
const days_at_rest = 3

// `frank_telegrams` are the same as `telegrams`, but name the towns that those only hint at.
pub data Tour { visits: List<Visit>, telegrams: List<Telegram>, frank_telegrams: List<Telegram> }

data Intention { town: Town, from: Day, to: Day, is_hinted: Bool = false }

pub fn make_tour(edit rng: Rng, traveler: Traveler, last_day: Day) -> Tour {
  home = rng.choice(Town.all.filter(town => town != office_town)) else panic("there are no towns")
  var plan: List<Intention> = [Intention { town: home, from: 1, to: 1 }]
  wander(edit rng, edit plan, 1, last_day, avoid: none)

  var drafts: List<(Day, List<Intention>)> = [(0, plan)]
  for day in [2 + rng.below(4), 7 + rng.below(last_day - 13)] {
    if change_mind(edit rng, edit plan, day, last_day) { drafts.push((day, plan)) }
  }

  var excuses = excuses_of(traveler)
  rng.shuffle(edit excuses)
  var tour = Tour {
    visits: plan.map(it => Visit { traveler, town: it.town, from: it.from, to: it.to }),
    telegrams: [],
    frank_telegrams: [],
  }

  for i, (day, draft) in drafts {
    told = draft.filter(it => i == drafts.size - 1 or it.from <= day + days_told)
    telegram = Telegram {
      day,
      sender: traveler,
      text: if i == 0 { "" } else { excuses[i] },
      stays: [],
    }

    tour.telegrams.push(Telegram { ..telegram, stays: told.map(it => it.stay(it.is_hinted)) })
    tour.frank_telegrams.push(Telegram { ..telegram, stays: told.map(it => it.stay(false)) })
  }

  tour
}

fn Intention.stay(self, hints: Bool) -> Stay {
  place: Place = if hints and @town.sight is some(sight) {
    :somewhere_with(sight)
  } else {
    :named(@town)
  }

  Stay { place, from: @from, to: @to }
}

// Keeps the plan as far as the town that the traveler is in or bound for, and goes somewhere else
// from there. Returns false if it's too late for that.
fn change_mind(edit rng: Rng, edit plan: List<Intention>, day: Day, last_day: Day) -> Bool {
  current = plan.find_where(it => it.to >= day) else return false
  next = plan.get(current + 1)?.town else return false
  before = copy plan
  plan.truncate(current + 1)
  wander(edit rng, edit plan, day, last_day, avoid: next)
  plan != before
}

// Carries the plan on to the end of the season. It leaves its last town no sooner than `ready`, and
// doesn't go straight to `avoid`.
fn wander(
  edit rng: Rng,
  edit plan: List<Intention>,
  ready: Day,
  last_day: Day,
  avoid: Town? = none,
) {
  var unwanted = avoid
  loop {
    here = copy plan[plan.size - 1]
    bag = choose_bag(edit rng, here.town, max(ready, here.from + rng.below(2)), unwanted)
    if bag.arrives > last_day - days_at_rest { break }
    plan[plan.size - 1].to = bag.leaves

    // A hint follows a named town, from which it can be worked out.
    is_hinted = not here.is_hinted and rng.chance(chance_of_hint)
    plan.push(Intention { town: bag.to, from: bag.arrives, to: bag.arrives, is_hinted })
    unwanted = here.town
  }

  edit last = plan[plan.size - 1]
  last.to = last_day
  last.is_hinted = false
}

fn choose_bag(edit rng: Rng, town: Town, day: Day, unwanted: Town?) -> Bag {
  bags = next_bags(town, day).filter(bag => bag.to != office_town and bag.to != unwanted)
  rng.choice(bags) else panic("every town has two ways out that avoid the office")
}
