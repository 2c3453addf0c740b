// Gives a quilt its date, and says what it means for that to make no other quilt late.
import calls
import time { Date }
import ./backlog { Basis, Place, arriving, plus, lacking, work_from }
import ./job { Job }
import ./saved_schedule { shortfall, standing, work_arriving }
import ./schedule { Calendar, Day, Promise, Request, Schedule }
import ./state { Jobs }

part lemmas/booking

pub fn book(edit jobs: Jobs, calendar: Calendar, id: Text, date: Date) {
  claim succeeds == date_fits(old jobs, calendar, id, date.day_number())
  claim if succeeds { jobs.differs_only_at(old jobs, id) }
  claim if succeeds {
    (old jobs).row(id) is some(was)
      and was.hours_left() is some(hours_left)
      and jobs.row(id) == Job {
        ..was,
        wanted: min(was.wanted, date),
        stage: :promised(date, hours_left),
        drop_off: was.offered_drop_off(calendar.today),
        asked_drop_off: none,
      }
  }

  claim if succeeds {
    every basis: Basis { is_harmless(old jobs, jobs, calendar, basis, id) }
  }

  spec held = (old jobs).row(id)?.promise(id, calendar.today)?.due
  claim if succeeds { jumps_no_tie(jobs, calendar, id, held, date.day_number()) }

  job = jobs.get(id) else fail calls.not_found()
  request =
    job.request(id, calendar.today) else fail calls.invalid("This quilt isn't waiting for a date.")
  others = saved_schedule.of_jobs(jobs, calendar, without: id)
  proof schedule_knows_what_fits(jobs, others, request, date.day_number())
  if not others.fits(request, date.day_number()) {
    fail calls.invalid("Sorry, that date no longer fits, so nothing has changed.")
  }

  // Whoever takes a sooner date than they asked for now wants that one.
  jobs.put(id, Job {
    ..job,
    wanted: min(job.wanted, date),
    stage: :promised(date, request.hours_left),
    drop_off: job.offered_drop_off(calendar.today),
    asked_drop_off: none,
  })

  proof a_promise_that_fits_is_harmless(old jobs, jobs, calendar, request, date.day_number())
}

// What it means for a date to fit a saved quilt.
pub spec fn date_fits(jobs: Jobs, calendar: Calendar, id: Str, day: Day) -> Bool {
  request = jobs.contents().get(id)?.request(id, calendar.today) else return false
  request_fits(jobs, calendar, request, day)
}

pub spec fn request_fits(jobs: Jobs, calendar: Calendar, request: Request, day: Day) -> Bool {
  opaque

  schedule.fits_among(standing(jobs, calendar.today, request.quilt_id), calendar, request, day)
}

// ## What no new date may do
// These compare the saved jobs before and after. Swaps and the store's rules are held to them too.

// The quilt `dated_id` has all the hours that it needs, and no other promise has fewer than it had.
pub spec fn is_harmless(
  before: Jobs,
  after: Jobs,
  calendar: Calendar,
  basis: Basis,
  dated_id: Str,
) -> Bool {
  after.row(dated_id)?.promise(dated_id, calendar.today) is not none and every id: Text {
    if after.row(id)?.promise(id, calendar.today) is some(promise) {
      was = lacking(standing(before, calendar.today, none), calendar, basis, promise)
      shortfall(after, calendar, basis, id) <= if id == dated_id { 0 } else { was }
    }
  }
}

// From tomorrow on, the quilt takes no hour that's needed by a promise that shared the date it
// `held`, unless it's now due after that. `is_harmless` covers every other promise that it passes,
// but would let it go ahead of one that shared its day and its risk.
pub spec fn jumps_no_tie(
  after: Jobs,
  calendar: Calendar,
  dated_id: Str,
  held: Day?,
  due: Day,
) -> Bool {
  others = standing(after, calendar.today, dated_id)
  every promise in others {
    if may_be_jumped(promise, held, due) {
      lacking(standing(after, calendar.today, none), calendar, :from_tomorrow, promise)
        <= lacking(others, calendar, :from_tomorrow, promise)
    }
  }
}

// It shared the date that the quilt `held`, and the quilt isn't now due after it.
pub fn may_be_jumped(promise: Promise, held: Day?, due: Day) -> Bool {
  held == promise.due and due <= promise.due
}
