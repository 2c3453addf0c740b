// Hours at the machine, which are counted in tenths.

pub type Hours = Decimal(1)
pub type DayHours = Hours where 0 <= it <= 24, "Enter hours from 0 to 24, such as 6 or 2.5."
pub type SessionHours = Hours where 0 < it <= 24, "Enter hours from 0.1 to 24, such as 6 or 2.5."
pub type JobHours = Hours where 0 < it <= 999, "Enter hours from 0.1 to 999, such as 6 or 2.5."

// The hours for each day, from Monday to Sunday.
pub type Week = List<DayHours> where it.size == 7, "Enter hours for all seven days."

pub const week_off: Week = [0, 0, 0, 0, 0, 0, 0]

// As in "6 h" or "2.5 h".
pub fn text(hours: Hours) -> Text {
  if hours.units % 10 == 0 { "{hours.units / 10} h" } else { "{hours} h" }
}

expect text(6) == "6 h" and text(2.5) == "2.5 h" and text(0) == "0 h" and text(0.5) == "0.5 h"
