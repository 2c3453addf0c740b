// Reads the schedule out of the saved data.
import time { Date }
import ../share/dates
import ../share/hours { DayHours, Hours }
import ./backlog { Basis, Place, arriving, lacking, work_from }
import ./job { Job }
import ./schedule { Calendar, Day, Promise, Schedule }
import ./state { Jobs, State }

// What the quilter has entered for that date's week, or else her usual hours for that weekday.
pub spec fn hours_entered(db: State, date: Date) -> Hours {
  (db.weeks.row(date.monday()) else db.studio.usual_week)[date.weekday() - 1]
}

pub fn calendar(db: State, now: Moment) -> Calendar {
  // Each booking and flag rests on this, and so does the rule that checks the bookings.
  claim result.today == db.today(now).day_number() and result.later_days.size == 730
  claim every date: Date {
    ahead = date.day_number() - result.today
    if 1 <= ahead <= 730 { result.later_days[ahead - 1] == hours_entered(db, date) }
  }

  spec clock = db.local_time(now).time
  spec unlogged = max(0, hours_entered(db, db.today(now)) - db.hours_logged_on(db.today(now)))
  claim result.left_today == match clock.hour {
    20 => min(unlogged, 4)
    21 => min(unlogged, 3)
    22 => min(unlogged, 2)
    23 => min(unlogged, 1)
    else => unlogged
  }

  // In the evening, nothing counts on her working as much as an hour past midnight.
  spec done_at_minute = clock.hour * 60 + clock.minute + result.left_today.units * 6
  claim clock.hour < 20 or done_at_minute < 25 * 60

  today = db.today(now)
  var days = List<DayHours>(), monday = dates.days_after(today, 1 - today.weekday())
  while monday <= dates.last_to_ask_for(today) {
    invariant monday.weekday() == 1
      and monday.day_number() == today.monday().day_number() + days.size
    invariant every date: Date {
      at = date.day_number() - today.monday().day_number()
      if 0 <= at < days.size { days[at] == hours_entered(db, date) }
    }

    days.extend(db.week_of(monday))
    monday = dates.days_after(monday, 7)
  }

  at = today.weekday() - 1
  Calendar {
    today: today.day_number(),
    left_today: max(0, min(days[at] - db.hours_logged_on(today), most_left_today(db, now))),
    later_days: days[at + 1..at + 1 + dates.days_ahead],
  }
}

// She may have done today's work and not logged it, so the clock sets no limit until 20:00. That's
// after the day's last warnings have been mailed.
fn most_left_today(db: State, now: Moment) -> Hours {
  hour = db.local_time(now).time.hour
  if hour < 20 { 24 } else { Hours.units((24 - hour) * 10) }
}

// Has every promise that isn't on hold, or all but the one for the quilt `without`.
pub fn of(db: State, now: Moment, without: Str? = none) -> Schedule {
  claim result.calendar == calendar(db, now) and is_read_from(result, db.jobs, without)

  of_jobs(db.jobs, calendar(db, now), without)
}

pub fn of_jobs(jobs: Jobs, take calendar: Calendar, without: Str? = none) -> Schedule {
  claim result.calendar == old calendar and is_read_from(result, jobs, without)

  found = promises(jobs, calendar.today, without)
  spec saved = standing(jobs, calendar.today, without)
  prove every basis: Basis, promise: Promise {
    lacking(found, calendar, basis, promise) == lacking(saved, calendar, basis, promise)
  } by {
    backlog.same_work_is_as_short(found, saved, calendar, basis, promise)
  }

  Schedule { calendar, promises: found }
}

// It has the saved promises, so it leaves any promise as short as they do.
pub spec fn is_read_from(schedule: Schedule, jobs: Jobs, without: Str?) -> Bool {
  (found, days) = (schedule.promises, schedule.calendar)
  saved = standing(jobs, days.today, without)
  backlog.are_alike(found, saved, days.today) and every basis: Basis, promise: Promise {
    lacking(found, days, basis, promise) == lacking(saved, days, basis, promise)
  }
}

fn promises(jobs: Jobs, today: Day, without: Str? = none) -> List<Promise> {
  claim every promise in result {
    without != some(promise.quilt_id)
      and jobs.row(promise.quilt_id)?.promise(promise.quilt_id, today) == promise
  }

  claim every id: Text {
    if without != some(id) and jobs.row(id)?.promise(id, today) is some(promise) {
      result.has(promise)
    }
  }

  claim backlog.are_alike(result, standing(jobs, today, without), today)

  var found = List<Promise>()
  rows = promised_rows(jobs)
  for done, (id, job) in rows {
    invariant every place: Place, day: Day {
      arriving(found, today, place, day) == work_arriving(rows[..done], without, today, place, day)
    }

    invariant every (earlier_id, earlier) in rows[..done] {
      if without != some(earlier_id) and earlier.promise(earlier_id, today) is some(promise) {
        found.has(promise)
      }
    }

    if without != some(id) and job.promise(id, today) is some(promise) { found.push(promise) }
  }

  found
}

// Strangers can add any number of the other jobs, so this doesn't look at those.
pub fn promised_rows(jobs: Jobs) -> List<(Text, Job)> {
  spec promised = jobs.entries().filter(row => row.1.due() is not none)
  claim is_permutation(result, promised)

  rows = jobs.all_with_key(it => it.is_promised, true).to_list()
  prove every row in rows { promised.has(row) }
  prove every row in promised { rows.has(row) }
  prove rows.all_distinct(row => row.0)
  prove promised.all_distinct(row => row.0)
  rows
}

// The promises that aren't on hold, straight from the table.
pub spec fn standing(jobs: Jobs, today: Day, without: Str?) -> [Promise] {
  claim every promise in result {
    without != some(promise.quilt_id)
      and jobs.row(promise.quilt_id)?.promise(promise.quilt_id, today) == promise
  }

  claim every id: Text {
    if without != some(id) and jobs.row(id)?.promise(id, today) is some(promise) {
      result.has(promise)
    }
  }

  claim every place: Place, day: Day {
    arriving(result, today, place, day) == work_arriving(jobs.entries(), without, today, place, day)
  }

  promises_in(jobs.entries(), today, without)
}

spec fn promises_in(rows: [(Text, Job)], today: Day, without: Str?) -> [Promise] {
  claim every promise in result {
    any (id, job) in rows { without != some(id) and job.promise(id, today) == promise }
  }

  claim every (id, job) in rows {
    if without != some(id) and job.promise(id, today) is some(promise) { result.has(promise) }
  }

  claim every place: Place, day: Day {
    arriving(result, today, place, day) == work_arriving(rows, without, today, place, day)
  }

  (id, job) = rows.last() else return []
  own = if without == some(id) { none } else { job.promise(id, today) }
  backlog.plus(promises_in(rows[..rows.size - 1], today, without), own)
}

// The work that's at `place` or ahead of it, and that she can first start on `day`.
pub spec fn work_arriving(
  rows: [(Text, Job)],
  without: Str?,
  today: Day,
  place: Place,
  day: Day,
) -> Hours {
  rows.sum(row => {
    if without == some(row.0) {
      0
    } else {
      work_from(row.1.promise(row.0, today), today, place, day)
    }
  })
}

// The hours that the quilt is short of, or 0 if it has no promise or that's on hold.
pub spec fn shortfall(jobs: Jobs, calendar: Calendar, basis: Basis, id: Str) -> Hours {
  promise = jobs.contents().get(id)?.promise(id, calendar.today) else return 0
  lacking(standing(jobs, calendar.today, none), calendar, basis, promise)
}

// The quilt has a promise, and wouldn't be done in time.
pub spec fn is_endangered(db: State, now: Moment, id: Str) -> Bool {
  shortfall(db.jobs, calendar(db, now), :flags, id) > 0
}
