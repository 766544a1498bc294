// Days as numbers, so that a date is moved by adding to it, and how they're shown.
import time { Date }
import zone

// A count of days from 1 January 1970. A night is known by the day on which it begins.
pub type Day = time.DayNumber

// 1 January of the year 0 and 31 December 9999, where the calendar begins and ends.
pub const first_day = -719_528
pub const last_day = 2_932_896

pub const half_year = 183

// As in "Mon 3 May", for a day within half a year of `near`. Any other shows its year.
pub fn short(day: Day, near: Day) -> Text {
  if (day - near).abs() <= half_year { format("%a %-d %b", day) } else { with_year(day) }
}

// As in "Mon 3 May 2027".
pub fn with_year(day: Day) -> Text { format("%a %-d %b %Y", day) }

fn format(pattern: Str, day: Day) -> Text {
  zone.format(pattern, Date.from_day_number(day).start_of_day())
}

expect short(0, near: 10) == "Thu 1 Jan" and short(0, near: 200) == "Thu 1 Jan 1970"
expect with_year(last_day) == "Fri 31 Dec 9999"
