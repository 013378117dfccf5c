// The script of one game, including all that the office hasn't been told.
import ./calendar { Day }
import ./card { Postcard }
import ./plans { Telegram, are_in_order }
import ./towns { Town }
import ./travelers { Traveler }

// Where someone really is, from the dawn of `from` to the dusk of `to`.
pub data Visit { traveler: Traveler, town: Town, from: Day, to: Day }

pub type Season {
  pub readonly last_day: Day,
  pub readonly visits: List<Visit>,
  pub readonly telegrams: List<Telegram>,
  pub readonly postcards: List<Postcard>,
}
  claim are_in_order(@telegrams)

// The telegrams may be given in any order. Those of one day keep theirs.
pub fn Season.new(
  last_day: Day,
  take visits: List<Visit>,
  take telegrams: List<Telegram>,
  take postcards: List<Postcard>,
) -> Season {
  claim result.last_day == last_day and result.visits == visits and result.postcards == postcards
  claim is_permutation(result.telegrams, telegrams)

  Season { last_day, visits, telegrams: telegrams.sorted_by(telegram => telegram.day), postcards }
}

// It's none while they're at sea.
pub fn Season.town_of(self, traveler: Traveler, day: Day) -> Town? {
  claim if result is some(town) {
    any visit in @visits {
      visit.traveler == traveler and visit.town == town and visit.from <= day <= visit.to
    }
  }

  claim if result is none {
    every visit in @visits {
      visit.traveler != traveler or day < visit.from or day > visit.to
    }
  }

  @visits.first_where(visit => visit.traveler == traveler and visit.from <= day <= visit.to)?.town
}
