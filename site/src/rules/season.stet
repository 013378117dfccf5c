// The script of one game, including all that the office hasn't been told.
import ./calendar { Day }
import ./card { Postcard }
import ./plans { Telegram }
import ./towns { Town }
import ./travelers { Traveler }

// Where someone really is, from the dawn of `from` to the dusk of `to`.
pub data Visit { traveler: Traveler, town: Town, from: Day, to: Day }

// The telegrams are in order of their days.
pub data Season {
  last_day: Day,
  visits: List<Visit>,
  telegrams: List<Telegram>,
  postcards: List<Postcard>,
}

// It's none while they're at sea.
pub fn Season.town_of(self, traveler: Traveler, day: Day) -> Town? {
  claim if result is some(town) {
    any visit in @visits {
      visit.traveler == traveler and visit.town == town and visit.from <= day <= visit.to
    }
  }

  claim if result is none {
    every visit in @visits {
      visit.traveler != traveler or day < visit.from or day > visit.to
    }
  }

  @visits.first_where(visit => visit.traveler == traveler and visit.from <= day <= visit.to)?.town
}
