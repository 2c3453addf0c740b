// Gives a quilt its date, with the proof that doing so never makes another quilt late.
import calls
import time { Date }
import ../share/hours { Hours }
import ./job { Job }
import ./planning { shortfall, work_due }
import ./schedule { Calendar, Day, Promise, Request, Schedule }
import ./state { Jobs }

// The quilt `dated_id` has all the hours that it needs, and no other promise has fewer than it had.
pub spec fn is_harmless(before: Jobs, after: Jobs, calendar: Calendar, dated_id: Str) -> Bool {
  every id: Text {
    if after.row(id)?.promise(id) is some(promise) {
      allowed = if id == dated_id { 0 } else { shortfall(before, calendar, promise.due) }
      shortfall(after, calendar, promise.due) <= allowed
    }
  }
}

// From tomorrow on, there are hours for all that's due on `due`, and by each later promise up to
// the date that the quilt `held`. This covers two cases that `is_harmless` allows: a date that
// needs today's hours, and going ahead of a promise that shared the quilt's day and its risk.
pub spec fn passes_only_with_room(after: Jobs, calendar: Calendar, held: Date?, due: Date) -> Bool {
  every id: Text {
    if after.row(id)?.promise(id) is some(promise) and is_passed(promise, held, due) {
      work_due(after.entries(), none, promise.due) <= calendar.hours_after_today(promise.due)
    }
  }
}

pub fn is_passed(promise: Promise, held: Date?, due: Date) -> Bool {
  day = due.day_number()
  promise.due == day or day < promise.due <= (held?.day_number() else promise.due)
}

// What it means for a date to fit a saved quilt. From tomorrow on, there are hours for it and for
// each promise that it would go ahead of. Those behind the date that it holds wait for it already.
pub spec fn date_fits(jobs: Jobs, calendar: Calendar, id: Str, day: Day) -> Bool {
  opaque

  request = jobs.contents().get(id)?.request(id) else return false
  calendar.today < day <= calendar.today + calendar.later_days.size
    and has_room(jobs, calendar, id, request.hours_left, day)
    and every other_id: Text {
      if other_id != id and jobs.row(other_id)?.promise(other_id) is some(other) {
        is_ahead = day <= other.due <= (request.held else other.due)
        if is_ahead { has_room(jobs, calendar, id, request.hours_left, other.due) }
      }
    }
}

spec fn has_room(jobs: Jobs, calendar: Calendar, id: Str, hours: Hours, by: Day) -> Bool {
  work_due(jobs.entries(), id, by) + hours <= calendar.hours_after_today(by)
}

// The schedule of the other quilts answers just that question.
pub proof fn schedule_knows_what_fits(jobs: Jobs, others: Schedule, request: Request, day: Day) {
  require jobs.row(request.quilt_id)?.request(request.quilt_id) == request
  require others.promises == planning.promises(jobs, without: request.quilt_id)
  claim others.fits(request, day) == date_fits(jobs, others.calendar, request.quilt_id, day)
}

pub proof fn a_held_date_that_fits_is_safe(jobs: Jobs, calendar: Calendar, id: Text, due: Date) {
  require jobs.row(id)?.due() == due
  claim if date_fits(jobs, calendar, id, due.day_number()) {
    shortfall(jobs, calendar, due.day_number()) == 0
  }
}

pub fn book(edit jobs: Jobs, calendar: Calendar, id: Text, date: Date) {
  claim succeeds == date_fits(old jobs, calendar, id, date.day_number())
  claim if succeeds { jobs.differs_only_at(old jobs, id) }
  claim if succeeds {
    (old jobs).row(id) is some(was)
      and was.hours_left() is some(hours_left)
      and jobs.row(id)
        == Job { ..was, wanted: min(was.wanted, date), stage: :promised(date, hours_left) }
  }

  claim if succeeds {
    is_harmless(old jobs, jobs, calendar, id) and jobs.row(id)?.due() == date
  }

  claim if succeeds {
    passes_only_with_room(jobs, calendar, (old jobs).row(id)?.due(), date)
  }

  job = jobs.get(id) else fail calls.not_found()
  request = job.request(id) else fail calls.invalid("This quilt isn't waiting for a date.")
  others = Schedule { calendar, promises: planning.promises(jobs, without: id) }
  proof schedule_knows_what_fits(jobs, others, request, date.day_number())
  if not others.fits(request, date.day_number()) {
    fail calls.invalid("Sorry, that date no longer fits, so nothing has changed.")
  }

  // Whoever takes a sooner date than they asked for now wants that one.
  wanted = min(job.wanted, date)
  jobs.put(id, Job { ..job, wanted, stage: :promised(date, request.hours_left) })

  prove every day: Day { adds_up(old jobs, jobs, id, day) } by {
    one_job_changes(old jobs, jobs, id, day)
  }
}

// Before and after, the work that's due by `day` is this quilt's, and the same work of the others.
spec fn adds_up(before: Jobs, after: Jobs, id: Text, day: Day) -> Bool {
  others = work_due(before.entries(), id, day)
  work_due(before.entries(), none, day) == others + (before.row(id)?.work_due_by(day) else 0)
    and work_due(after.entries(), none, day) == others + (after.row(id)?.work_due_by(day) else 0)
}

proof fn one_job_changes(before: Jobs, after: Jobs, id: Text, day: Day) {
  require after.differs_only_at(before, id)
  require before.row(id) is not none and after.row(id) is not none
  claim adds_up(before, after, id, day)

  prove work_due(after.entries(), id, day) == work_due(before.entries(), id, day)
}
