// Gives a quilt its date, with the proof that doing so never makes another quilt late.
import calls
import time { Date }
import ./backlog { lacking }
import ./job { Job }
import ./planning { shortfall }
import ./schedule { Calendar, Day, Promise, Request, Schedule }
import ./state { Jobs }

// The quilt `dated_id` has all the hours that it needs, and no other promise has fewer than it had.
pub spec fn is_harmless(
  before: Jobs,
  after: Jobs,
  calendar: Calendar,
  with_today: Bool,
  dated_id: Str,
) -> Bool {
  after.row(dated_id)?.promise(dated_id, calendar.today) is not none and every id: Text {
    if after.row(id)?.promise(id, calendar.today) is some(promise) {
      was = lacking(planning.promises(before, calendar.today), calendar, with_today, promise)
      shortfall(after, calendar, with_today, id) <= if id == dated_id { 0 } else { was }
    }
  }
}

// From tomorrow on, the quilt takes no hour that's needed by a promise from `due` up to the date
// that it `held`. That covers a case which `is_harmless` allows: going ahead of a promise that
// shared the quilt's day and its risk.
pub spec fn passes_only_with_room(
  after: Jobs,
  calendar: Calendar,
  dated_id: Str,
  held: Day?,
  due: Day,
) -> Bool {
  others = planning.promises(after, calendar.today, without: dated_id)
  every promise in others {
    if is_passed(promise, held, due) {
      lacking(planning.promises(after, calendar.today), calendar, false, promise)
        <= lacking(others, calendar, false, promise)
    }
  }
}

pub fn is_passed(promise: Promise, held: Day?, due: Day) -> Bool {
  due <= promise.due <= (held else promise.due)
}

// What it means for a date to fit a saved quilt.
pub spec fn date_fits(jobs: Jobs, calendar: Calendar, id: Str, day: Day) -> Bool {
  opaque

  request = jobs.contents().get(id)?.request(id, calendar.today) else return false
  others = Schedule { calendar, promises: planning.promises(jobs, calendar.today, without: id) }
  calendar.today < day <= calendar.today + calendar.later_days.size
    and others.is_harmless(request, day)
}

// The schedule of the other quilts answers just that question.
pub proof fn schedule_knows_what_fits(jobs: Jobs, others: Schedule, request: Request, day: Day) {
  require jobs.row(request.quilt_id)?.request(request.quilt_id, others.calendar.today) == request
  require others.promises
    == planning.promises(jobs, others.calendar.today, without: request.quilt_id)
  claim others.fits(request, day) == date_fits(jobs, others.calendar, request.quilt_id, day)
}

pub proof fn a_held_date_that_fits_is_safe(jobs: Jobs, calendar: Calendar, id: Text, due: Date) {
  require jobs.row(id)?.due() == due
  claim if date_fits(jobs, calendar, id, due.day_number()) {
    shortfall(jobs, calendar, true, id) == 0
  }
}

pub fn book(edit jobs: Jobs, calendar: Calendar, id: Text, date: Date) {
  claim succeeds == date_fits(old jobs, calendar, id, date.day_number())
  claim if succeeds { jobs.differs_only_at(old jobs, id) }
  claim if succeeds {
    (old jobs).row(id) is some(was)
      and was.hours_left() is some(hours_left)
      and jobs.row(id) == Job {
        ..was,
        wanted: min(was.wanted, date),
        stage: :promised(date, hours_left),
        drop_off: was.offered_drop_off(calendar.today),
        asked_drop_off: none,
      }
  }

  claim if succeeds { jobs.row(id)?.due() == date }
  claim if succeeds {
    every with_today: Bool { is_harmless(old jobs, jobs, calendar, with_today, id) }
  }

  spec held = (old jobs).row(id)?.promise(id, calendar.today)?.due
  claim if succeeds {
    passes_only_with_room(jobs, calendar, id, held, date.day_number())
  }

  job = jobs.get(id) else fail calls.not_found()
  request =
    job.request(id, calendar.today) else fail calls.invalid("This quilt isn't waiting for a date.")
  others = Schedule { calendar, promises: planning.promises(jobs, calendar.today, without: id) }
  proof schedule_knows_what_fits(jobs, others, request, date.day_number())
  if not others.fits(request, date.day_number()) {
    fail calls.invalid("Sorry, that date no longer fits, so nothing has changed.")
  }

  // Whoever takes a sooner date than they asked for now wants that one.
  jobs.put(id, Job {
    ..job,
    wanted: min(job.wanted, date),
    stage: :promised(date, request.hours_left),
    drop_off: job.offered_drop_off(calendar.today),
    asked_drop_off: none,
  })
}
