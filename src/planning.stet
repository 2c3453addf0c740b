// Reads the schedule out of the saved data.
import ../share/dates
import ../share/hours { DayHours, Hours }
import ./job { Job }
import ./schedule { Calendar, Day, Promise, Schedule, total_due }
import ./state { Jobs, State }

pub fn calendar(db: State, now: Moment) -> Calendar {
  today = db.today(now)
  var days = List<DayHours>(), monday = today.monday()
  while monday <= dates.last_to_ask_for(today) {
    days.extend(db.week_of(monday))
    monday = dates.days_after(monday, 7)
  }

  at = today.weekday() - 1
  Calendar {
    today: today.day_number(),
    left_today: max(0, days[at] - db.hours_logged_on(today)),
    later_days: days[at + 1..at + 1 + dates.days_ahead],
  }
}

// Has every promise, or all but the one for the quilt `without`.
pub fn schedule(db: State, now: Moment, without: Str? = none) -> Schedule {
  Schedule { calendar: calendar(db, now), promises: promises(db.jobs, without) }
}

pub fn promises(jobs: Jobs, without: Str? = none) -> List<Promise> {
  claim every promise in result {
    without != some(promise.quilt_id)
      and jobs.row(promise.quilt_id)?.promise(promise.quilt_id) == promise
  }

  claim every id: Text {
    if without != some(id) and jobs.row(id)?.promise(id) is some(promise) { result.has(promise) }
  }

  claim every day: Day {
    total_due(result, day) == work_due(jobs.entries(), without, day)
  }

  var found = List<Promise>()
  rows = jobs.all().to_list()
  for done, (id, job) in rows {
    invariant every day: Day {
      total_due(found, day) == work_due(rows[..done], without, day)
    }

    invariant every (earlier_id, earlier) in rows[..done] {
      if without != some(earlier_id) and earlier.promise(earlier_id) is some(promise) {
        found.has(promise)
      }
    }

    if without != some(id) and job.promise(id) is some(promise) { found.push(promise) }
  }

  found
}

pub spec fn work_due(rows: [(Text, Job)], without: Str?, day: Day) -> Hours {
  rows.sum(row => if without == some(row.0) { 0 } else { row.1.work_due_by(day) })
}
