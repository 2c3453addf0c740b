// Reads the schedule out of the saved data.
import ../share/dates
import ../share/hours { DayHours }
import ./schedule { Calendar, Promise, Schedule }
import ./state { State }

pub fn calendar(db: State, now: Moment) -> Calendar {
  today = db.today(now)
  var days = List<DayHours>(), monday = today.monday()
  while monday <= dates.last_to_ask_for(today) {
    days.extend(db.week_of(monday))
    monday = dates.days_after(monday, 7)
  }

  at = today.weekday() - 1
  Calendar {
    today: today.day_number(),
    left_today: max(0, days[at] - db.hours_logged_on(today)),
    later_days: days[at + 1..at + 1 + dates.days_ahead],
  }
}

// Has every promise, or all but the one for the quilt `without`.
pub fn schedule(db: State, now: Moment, without: Str? = none) -> Schedule {
  var promises = List<Promise>()
  for row in db.jobs.all_by(it => it.due) {
    id = row.key()
    if row.value().promise(id) is some(promise) and without != some(id) { promises.push(promise) }
  }

  Schedule { calendar: calendar(db, now), promises }
}
