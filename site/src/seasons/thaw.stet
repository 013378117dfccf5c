// The first season is written by hand, so that each card teaches one thing.
import ../rules/calendar { Day }
import ../rules/card { Postcard }
import ../rules/plans { Stay, Telegram }
import ../rules/season { Season, Visit }
import ../rules/towns { Town }
import ../rules/travelers { Traveler }
import ./notes { notes_to }

pub fn thaw() -> Season { Season(12, visits(), itineraries() + changes(), postcards()) }

fn postcards() -> List<Postcard> {
  [
    // Odile will have left Brine by the time that a card gets there.
    Postcard { to: :odile, note: notes_to(:odile)[0], posted: 1, due: 4 },
    // Pim changes course, so this has to be redirected.
    Postcard { to: :pim, note: notes_to(:pim)[0], posted: 1, due: 6 },
    // This is only on time if Bruno's hint is worked out.
    Postcard { to: :bruno, note: notes_to(:bruno)[0], posted: 3, due: 6 },
    // Wren's telegram comes while this is at sea.
    Postcard { to: :wren, note: notes_to(:wren)[0], posted: 4, due: 10 },
    // Unless this is held, it passes Odile in the night.
    Postcard { to: :odile, note: notes_to(:odile)[1], posted: 7, due: 9 },
  ]
}

fn stay(town: Town, from: Day, to: Day) -> Stay { Stay { place: :named(town), from, to } }

fn itinerary(sender: Traveler, take stays: List<Stay>) -> Telegram {
  Telegram { day: 0, sender, text: "", stays }
}

fn itineraries() -> List<Telegram> {
  volcano = Stay { place: :somewhere_with(:volcano), from: 5, to: 6 }
  [
    itinerary(:odile, [stay(:brine, 1, 1), stay(:amble, 2, 4), stay(:cinder, 5, 9)]),
    itinerary(:pim, [stay(:eider, 1, 1), stay(:gannet, 2, 6), stay(:hush, 7, 9)]),
    itinerary(:bruno, [
      stay(:jetsam, 1, 2),
      stay(:dimity, 4, 4),
      volcano,
      stay(:amble, 7, 9),
      stay(:brine, 10, 12),
    ]),
    itinerary(:wren, [stay(:kettle, 1, 4), stay(:lull, 5, 6), stay(:hush, 7, 10)]),
  ]
}

fn changes() -> List<Telegram> {
  [
    Telegram {
      day: 2,
      sender: :pim,
      text: "Have seen a moth. It went south. So must I.",
      stays: [
        stay(:eider, 1, 1), stay(:gannet, 2, 2), stay(:hush, 3, 3), stay(:lull, 4, 5),
        stay(:kettle, 6, 9), stay(:jetsam, 10, 12),
      ],
    },
    Telegram {
      day: 7,
      sender: :wren,
      text: "Balloon has left without me. Am following by train.",
      stays: [
        stay(:kettle, 1, 4), stay(:lull, 5, 6), stay(:hush, 7, 7), stay(:gannet, 8, 8),
        stay(:eider, 9, 12),
      ],
    },
    Telegram {
      day: 8,
      sender: :odile,
      text: "Volcano keeps interrupting. Will not be upstaged. Leaving tonight.",
      stays: [stay(:brine, 1, 1), stay(:amble, 2, 4), stay(:cinder, 5, 8), stay(:marram, 9, 12)],
    },
  ]
}

fn tour(traveler: Traveler, stops: [(Town, Day, Day)]) -> List<Visit> {
  stops.map(((town, from, to)) => Visit { traveler, town, from, to })
}

fn visits() -> List<Visit> {
  tour(:odile, [(:brine, 1, 1), (:amble, 2, 4), (:cinder, 5, 8), (:marram, 9, 12)])
    + tour(:pim, [
      (:eider, 1, 1), (:gannet, 2, 2), (:hush, 3, 3), (:lull, 4, 5), (:kettle, 6, 9),
      (:jetsam, 10, 12),
    ])
    + tour(:bruno, [
      (:jetsam, 1, 2), (:dimity, 4, 4), (:cinder, 5, 6), (:amble, 7, 9), (:brine, 10, 12),
    ])
    + tour(:wren, [(:kettle, 1, 4), (:lull, 5, 6), (:hush, 7, 7), (:gannet, 8, 8), (:eider, 9, 12)])
}
