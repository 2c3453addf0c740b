// Which dates a quilt can be asked for.
import time { Date }

// Two years, which is longer than most engagements.
pub const days_ahead = 730

pub fn days_after(day: Date, count: Int) -> Date {
  day.plus_days(count) else panic("the studio's dates are far from the calendar's ends")
}

pub fn first_to_ask_for(today: Date) -> Date { days_after(today, 1) }
pub fn last_to_ask_for(today: Date) -> Date { days_after(today, days_ahead) }
