// Turns itineraries into things to draw.
import ../rules/plans { Stay }
import ../rules/timetable { Vehicle, line_between }
import ../rules/towns { Town }
import ./geography { Course, Point, course, spot }

// A ride between two stays. `leaves` and `arrives` are days.
pub data Ride { from: Town, to: Town, course: Course, vehicle: Vehicle, leaves: Int, arrives: Int }

// There's no ride to or from a place that's only hinted at.
pub fn rides(stays: [Stay]) -> List<Ride> {
  var found = List<Ride>()
  for i in 1..stays.size {
    (before, after) = (stays[i - 1], stays[i])
    :named(from) = before.place else continue
    :named(to) = after.place else continue
    line = line_between(from, to) else continue
    found.push(Ride {
      from,
      to,
      course: course(line, from),
      vehicle: line.vehicle,
      leaves: before.to,
      arrives: after.from,
    })
  }

  found
}

// `vehicle` is none in a town.
pub data Position { at: Point, vehicle: Vehicle? = none, faces_left: Bool = false }

// `time` is in days, and has a fraction during the night.
pub fn position(stays: [Stay], time: F64) -> Position? {
  if stays.first_where(it => F64(it.from) <= time <= F64(it.to))?.place is some(:named(town)) {
    return Position { at: spot(town) }
  }

  ride = try rides(stays).first_where(it => F64(it.leaves) < time < F64(it.arrives))
  Position {
    at: ride.course.at((time - F64(ride.leaves)) / F64(ride.arrives - ride.leaves)),
    vehicle: ride.vehicle,
    faces_left: ride.course.end.x < ride.course.start.x,
  }
}

// The days on which these plans may put someone in a town, such as "2–4, 9?".
pub fn days_in(town: Town, stays: [Stay]) -> Text {
  stays.filter(stay => stay.place.could_be(town)).map(short_dates).join(", ")
}

fn short_dates(stay: Stay) -> Text {
  days = if stay.from == stay.to { "{stay.from}" } else { "{stay.from}–{stay.to}" }
  if stay.place is :named(_) { days } else { "{days}?" }
}
