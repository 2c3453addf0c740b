// How the screens word what they show.
import locale
import time { Date }
import ../../share/dates
import ../../share/quilt { Details }

// As in "Fri, Mar 5". The year is left out when it's this one.
pub fn day(date: Date, today: Date) -> Text {
  rest = if date.year == today.year { locale.date(date, :month_and_day) } else { locale.date(date) }
  "{locale.date(date, :short_weekday)}, {rest}"
}

pub fn long_day(date: Date) -> Text { locale.date(date, :full) }

// As in "Mar 8 – 14", or "Mar 29 – Apr 4".
pub fn week(monday: Date, today: Date) -> Text {
  sunday = dates.days_after(monday, 6)
  last = if sunday.month == monday.month {
    "{sunday.day}"
  } else {
    locale.date(sunday, :month_and_day)
  }

  year = if sunday.year == today.year { "" } else { ", {sunday.year}" }
  "{locale.date(monday, :month_and_day)} – {last}{year}"
}

// The name of a day in a Week, in which Monday is 0.
pub fn weekday(position: Int) -> Text { locale.weekday_name(position + 1, short: true) }

pub fn size_and_style(details: Details) -> Text {
  "{details.width} × {details.length} in · {details.style.label}"
}
