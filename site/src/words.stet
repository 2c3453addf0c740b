// How the screens word what they show.
import locale
import time { Date }
import ../../share/quilt { Details }

// As in "Fri, Mar 5". The year is left out when it's this one.
pub fn day(date: Date, today: Date) -> Text {
  rest = if date.year == today.year { locale.date(date, :month_and_day) } else { locale.date(date) }
  "{locale.date(date, :short_weekday)}, {rest}"
}

pub fn size_and_style(details: Details) -> Text {
  "{details.width} × {details.length} in · {details.style.label}"
}
