// The clerk's search of the timetable, and the proof that nothing is faster than what it finds.
import ./calendar { Day }
import ./journey { Journey, Stop, arrival, carries_on }
import ./timetable { Bag, go_same_way, has_bag_by, next_bags }
import ./towns { Town }

// The way to reach each town soonest, by Dijkstra's search. A card can always wait, so a later
// arrival is never more useful. It uses no bag that's `full`.
pub fn fastest_journeys(start: Journey, today: Day, full: [Bag]) -> List<Journey> {
  proved require avoids(start, full)
  claim every journey in result { carries_on(journey, start, today) and avoids(journey, full) }
  claim reaches(result, start.end()) and is_explored(result, result, [], today, full)

  var fastest = List<Journey>(), open: List<Journey> = [start]
  while open.min_by(it => (it.end().day, it.bags.size)) is some(nearest) {
    invariant every it in open { carries_on(it, start, today) and avoids(it, full) }

    // Towns are settled in the order that they're reached, so a settled one is never worth a bag.
    invariant every done in fastest {
      every it in open { done.end().day <= it.end().day }
    }

    invariant reaches(fastest, start.end()) or reaches(open, start.end())
    invariant is_explored(fastest, fastest, open, today, full)

    journey = copy nearest
    end = journey.end()
    spec before = open
    open.retain(other => other.end().town != end.town)
    prove every stop: Stop {
      if reaches(before, stop) { ends_by(journey, stop) or reaches(open, stop) }
    }

    spec kept = open
    bags = next_bags_with_room(end.town, max(end.day, today), full)
    for tried, bag in bags {
      invariant every it in open { carries_on(it, start, today) and it.end().day >= end.day }
      invariant every it in open { avoids(it, full) }
      invariant every stop: Stop {
        if reaches(kept, stop) { reaches(open, stop) }
      }

      invariant every it in bags[..tried] {
        reaches(fastest, arrival(it)) or reaches(open, arrival(it))
      }

      if fastest.any(other => other.end().town == bag.to) { continue }
      var longer = journey
      if longer.book(bag, today) { open.push(longer) }
    }

    prove is_explored([journey], fastest, open, today, full)
    fastest.push(journey)
  }

  fastest
}

fn next_bags_with_room(town: Town, day: Day, full: [Bag]) -> List<Bag> {
  claim every bag in result { bag.from == town and bag.leaves >= day and not full.has(bag) }
  claim every bag: Bag {
    if bag.from == town and bag.leaves >= day and not full.has(bag) {
      has_bag_by(result, bag.line, bag.leaves)
    }
  }

  next_bags(town, day).map(bag => first_with_room(bag, full))
}

fn first_with_room(first: Bag, full: [Bag]) -> Bag {
  claim go_same_way(result, first) and result.leaves >= first.leaves and not full.has(result)
  claim every bag: Bag {
    if go_same_way(bag, first) and first.leaves <= bag.leaves < result.leaves { full.has(bag) }
  }

  if not full.has(first) { return first }
  var evening = first.leaves
  loop {
    evening += 1
    if first.on_evening(evening) is some(bag) and not full.has(bag) { return bag }
  }
}

pub spec fn avoids(journey: Journey, full: [Bag]) -> Bool {
  every bag in journey.bags { not full.has(bag) }
}

pub spec fn ends_by(journey: Journey, stop: Stop) -> Bool {
  journey.end().town == stop.town and journey.end().day <= stop.day
}

pub spec fn reaches(journeys: [Journey], stop: Stop) -> Bool {
  any journey in journeys { ends_by(journey, stop) }
}

// Wherever one more bag could take one of these journeys, `fastest` or `open` gets there as soon.
pub spec fn is_explored(
  journeys: [Journey],
  fastest: [Journey],
  open: [Journey],
  today: Day,
  full: [Bag],
) -> Bool {
  every journey in journeys {
    every bag: Bag {
      if bag.from == journey.end().town
          and bag.leaves >= max(journey.end().day, today)
          and not full.has(bag) {
        reaches(fastest, arrival(bag)) or reaches(open, arrival(bag))
      }
    }
  }
}

// The search keeps up with any other journey, bag by bag.
pub proof fn nothing_is_faster(
  fastest: [Journey],
  held: Journey,
  other: Journey,
  today: Day,
  full: [Bag],
  count: Int,
) {
  require held.departed(today) == held.bags.size, carries_on(other, held, today)
  require reaches(fastest, held.end()), is_explored(fastest, fastest, [], today, full)
  require held.bags.size <= count <= other.bags.size, avoids(other, full)
  claim reaches(fastest, if count == 0 { other.start } else { arrival(other.bags[count - 1]) })

  if count > held.bags.size {
    nothing_is_faster(fastest, held, other, today, full, count - 1)
  }
}
