// Gives a quilt its date, with the proof that doing so never makes another quilt late.
import calls
import time { Date }
import ./job { Job }
import ./planning { shortfall, work_due }
import ./schedule { Calendar, Day, Schedule }
import ./state { Jobs }

// The quilt `dated_id` has all the hours that it needs, and no other promise has fewer than it had.
pub spec fn is_harmless(before: Jobs, after: Jobs, calendar: Calendar, dated_id: Str) -> Bool {
  every id: Text {
    if after.row(id)?.promise(id) is some(promise) {
      allowed = if id == dated_id { 0 } else { shortfall(before, calendar, promise.due) }
      shortfall(after, calendar, promise.due) <= allowed
    }
  }
}

pub fn book(edit jobs: Jobs, calendar: Calendar, id: Text, date: Date) {
  claim if succeeds { jobs.differs_only_at(old jobs, id) }
  claim if succeeds { jobs.row(id)?.customer_id == (old jobs).row(id)?.customer_id }
  claim if succeeds {
    is_harmless(old jobs, jobs, calendar, id) and jobs.row(id)?.due() == date
  }

  job = jobs.get(id) else fail calls.not_found()
  request = job.request(id) else fail calls.invalid("This quilt isn't waiting for a date.")
  others = Schedule { calendar, promises: planning.promises(jobs, without: id) }
  if not others.fits(request, date.day_number()) {
    fail calls.invalid("Sorry, that date no longer fits, so nothing has changed.")
  }

  // Whoever takes a sooner date than they asked for now wants that one.
  wanted = min(job.wanted, date)
  jobs.put(id, Job { ..job, wanted, stage: :promised(date, request.hours_left) })

  prove every day: Day { adds_up(old jobs, jobs, id, day) } by {
    one_job_changes(old jobs, jobs, id, day)
  }
}

// Before and after, the work that's due by `day` is this quilt's, and the same work of the others.
spec fn adds_up(before: Jobs, after: Jobs, id: Text, day: Day) -> Bool {
  others = work_due(before.entries(), id, day)
  work_due(before.entries(), none, day) == others + (before.row(id)?.work_due_by(day) else 0)
    and work_due(after.entries(), none, day) == others + (after.row(id)?.work_due_by(day) else 0)
}

proof fn one_job_changes(before: Jobs, after: Jobs, id: Text, day: Day) {
  require after.differs_only_at(before, id)
  require before.row(id) is not none and after.row(id) is not none
  claim adds_up(before, after, id, day)

  prove work_due(after.entries(), id, day) == work_due(before.entries(), id, day)
}
