// Time is counted in the days of one month, whose first day is a Monday. Mail comes in at dawn and
// goes out at dusk, so a bag that leaves on the day of a card's arrival leaves after it.

pub type Day = Int

pub table Weekday | title: Str {
  monday          | "Monday"
  tuesday         | "Tuesday"
  wednesday       | "Wednesday"
  thursday        | "Thursday"
  friday          | "Friday"
  saturday        | "Saturday"
  sunday          | "Sunday"
}

pub fn Weekday.short(self) -> Text { @title.first_bytes(3) }

pub fn weekday(day: Day) -> Weekday { Weekday.all[(day.floor_mod(7) + 6) % 7] }

// A day as the office writes it, such as "Tue 9".
pub fn date(day: Day) -> Text { "{weekday(day).short()} {day}" }

expect date(1) == "Mon 1" and date(7) == "Sun 7" and date(9) == "Tue 9"
