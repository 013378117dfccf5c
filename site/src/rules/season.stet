// The script of one game, including all that the office hasn't been told.
import ./calendar { Day }
import ./card { Postcard }
import ./plans { Telegram }
import ./towns { Town }
import ./travelers { Traveler }

// Where someone really is, from the dawn of `from` to the dusk of `to`.
pub data Visit { traveler: Traveler, town: Town, from: Day, to: Day }

// The telegrams are in order of their days.
pub data Season {
  last_day: Day,
  visits: List<Visit>,
  telegrams: List<Telegram>,
  postcards: List<Postcard>,
}

// It's none while they're at sea.
pub fn Season.town_of(self, traveler: Traveler, day: Day) -> Town? {
  @visits.first_where(visit => visit.traveler == traveler and visit.from <= day <= visit.to)?.town
}
