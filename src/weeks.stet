// The quilter's working hours, a week at a time.
import calls { Edit }
import time { Date }
import server/backend { Now, Staff }
import ../share/dates
import ../share/hours { Week }
import ./saved_schedule { hours_entered }
import ./state { State }

pub data WeekHours { key monday: Date, days: Week, is_entered: Bool }

pub data WeeksPage {
  today: Date,
  usual: Week,
  weeks: List<WeekHours>,
  due_dates: List<Date>,
  has_later: Bool,
}

pub type PageNumber = Int where 0 <= it <= 99

const weeks_per_page = 12

fn week_hours(db: State, monday: Date) -> WeekHours {
  WeekHours { monday, days: db.week_of(monday), is_entered: db.weeks.has(monday) }
}

// The Monday of each week that can have a promise in it, starting with this one.
fn open_weeks(today: Date) -> List<Date> {
  today.monday().through(dates.last_to_ask_for(today)).filter(day => day.weekday() == 1)
}

export query list(_: Staff, db: State, now: Now, page: PageNumber) -> WeeksPage {
  today = db.today(now)
  mondays = open_weeks(today)
  start = min(page * weeks_per_page, mondays.size)
  end = min(start + weeks_per_page, mondays.size)
  WeeksPage {
    today,
    usual: db.studio.usual_week,
    weeks: mondays[start..end].map(monday => week_hours(db, monday)),
    due_dates: saved_schedule.promised_rows(db.jobs).filter_map(((_, job)) => job.due()),
    has_later: end < mondays.size,
  }
}

export mutation set_usual(_: Staff, edit db: State, change: Edit<Week>) -> Week {
  db.studio.usual_week = change.over(db.studio.usual_week)
  db.studio.usual_week
}

// `days` reach the calendar on the seven days from `monday`, and on no others.
spec fn changes_one_week(before: State, after: State, monday: Date, days: Week) -> Bool {
  every date: Date {
    at = date.day_number() - monday.day_number()
    hours_entered(after, date) == if 0 <= at < 7 { days[at] } else { hours_entered(before, date) }
  }
}

export mutation set(_: Staff, edit db: State, now: Now, monday: Date, change: Edit<Week>) -> Week {
  claim if succeeds { changes_one_week(old db, db, monday, result) }

  check_is_open(monday, db.today(now))
  days = change.over(db.week_of(monday))
  db.weeks.put(monday, days)
  days
}

// Has a week follow the usual hours again. `change` has those, as she previewed them.
export mutation reset(
  _: Staff,
  edit db: State,
  now: Now,
  monday: Date,
  change: Edit<Week>,
) -> Week {
  claim if succeeds { changes_one_week(old db, db, monday, result) }

  check_is_open(monday, db.today(now))
  days = change.over(db.week_of(monday))
  if days != db.studio.usual_week {
    fail calls.invalid("Your usual hours have changed, so please look again.")
  }

  db.weeks.remove(monday)
  days
}

fn check_is_open(monday: Date, today: Date) {
  claim if succeeds { monday.weekday() == 1 }

  if monday < today.monday() { fail calls.invalid("That week is over.") }
  if not open_weeks(today).has(monday) {
    fail calls.invalid("Choose a week that starts on a Monday in the next two years.")
  }
}
