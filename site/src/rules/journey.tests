import ./timetable { next_bag, next_bags }

fn bag(from: Town, to: Town, day: Day) -> Bag {
  next_bag(from, to, day) else panic("there's no such line")
}

// The card is in Brine on day 2, at sea on day 3, in Eider on day 4 and in Gannet on day 5.
fn to_gannet() -> Journey {
  var journey = Journey(Stop { town: :farthing, day: 1 })
  expect journey.book(bag(:farthing, :brine, 1), 1)
  expect journey.book(bag(:brine, :eider, 2), 1)
  expect journey.book(bag(:eider, :gannet, 4), 1)
  journey
}

test "a card can't catch a bag that leaves before it arrives, from elsewhere, or yesterday" {
  var journey = to_gannet()
  expect not journey.book(bag(:gannet, :hush, 4), 1)
  expect not journey.book(bag(:hush, :lull, 7), 1)
  expect not journey.book(bag(:gannet, :hush, 6), 7)
  expect journey == to_gannet()
}

test "a card is in a town until the dusk when its bag leaves" {
  towns = [0, 1, 2, 3, 4, 5, 9].map(day => to_gannet().town_on(day)?.title else "-")
  expect towns == ["-", "Farthing", "Brine", "-", "Eider", "Gannet", "Gannet"]
}

test "a card that's held at sea still lands at its next port" {
  var journey = to_gannet()
  journey.hold(3)
  expect journey.end() == Stop { town: :eider, day: 4 }
  journey.take_back(3)
  expect journey.end() == Stop { town: :eider, day: 4 }
}

type Step = book(u8) | hold | take_back | sleep

// The model is a postmaster in each town, who stamps a card as it comes out of a bag.
test "postmarks are the ones that the postmasters would have stamped" (steps: List<Step>) {
  var journey = Journey(Stop { town: :farthing, day: 1 }), today = 1
  var stamped: List<Stop> = [journey.start], riding: Bag? = none
  for step in steps {
    match step {
      :book(choice) => {
        bags = next_bags(journey.end().town, max(journey.end().day, today))
        expect journey.book(bags[Int(choice) % bags.size], today)
      }
      :hold => journey.hold(today)
      :take_back => journey.take_back(today)
      :sleep => {
        if riding is none {
          riding = journey.bags.first_where(bag => bag.leaves == today)
        }

        today += 1
        if riding is some(bag) and bag.arrives == today {
          stamped.push(Stop { town: bag.to, day: today })
          riding = none
        }
      }
    }

    expect journey.postmarks(today) == stamped
    expect journey.aboard(today) == riding
  }
}
