// Gives a quilt its date, with the proof that doing so never makes another quilt late.
import calls
import time { Date }
import ./backlog { arriving, plus, lacking, work_from }
import ./job { Job }
import ./planning { shortfall, standing, work_arriving }
import ./schedule { Calendar, Day, Promise, Request, Schedule }
import ./state { Jobs }

// The quilt `dated_id` has all the hours that it needs, and no other promise has fewer than it had.
pub spec fn is_harmless(
  before: Jobs,
  after: Jobs,
  calendar: Calendar,
  with_today: Bool,
  dated_id: Str,
) -> Bool {
  after.row(dated_id)?.promise(dated_id, calendar.today) is not none and every id: Text {
    if after.row(id)?.promise(id, calendar.today) is some(promise) {
      was = lacking(standing(before, calendar.today, none), calendar, with_today, promise)
      shortfall(after, calendar, with_today, id) <= if id == dated_id { 0 } else { was }
    }
  }
}

// From tomorrow on, the quilt takes no hour that's needed by a promise that shared the date it
// `held`, unless it's now behind that. `is_harmless` covers every other promise that it passes, but
// would let it go ahead of one that shared its day and its risk.
pub spec fn passes_only_with_room(
  after: Jobs,
  calendar: Calendar,
  dated_id: Str,
  held: Day?,
  due: Day,
) -> Bool {
  others = standing(after, calendar.today, dated_id)
  every promise in others {
    if is_passed(promise, held, due) {
      lacking(standing(after, calendar.today, none), calendar, false, promise)
        <= lacking(others, calendar, false, promise)
    }
  }
}

pub fn is_passed(promise: Promise, held: Day?, due: Day) -> Bool {
  held == promise.due and due <= promise.due
}

// What it means for a date to fit a saved quilt.
pub spec fn date_fits(jobs: Jobs, calendar: Calendar, id: Str, day: Day) -> Bool {
  request = jobs.contents().get(id)?.request(id, calendar.today) else return false
  request_fits(jobs, calendar, request, day)
}

pub spec fn request_fits(jobs: Jobs, calendar: Calendar, request: Request, day: Day) -> Bool {
  opaque

  schedule.is_harmless(standing(jobs, calendar.today, request.quilt_id), calendar, request, day)
}

// The schedule of the other quilts answers just that question.
pub proof fn schedule_knows_what_fits(jobs: Jobs, others: Schedule, request: Request, day: Day) {
  spec (found, calendar) = (others.promises, others.calendar)
  spec saved = standing(jobs, calendar.today, request.quilt_id)

  require backlog.are_alike(found, saved, calendar.today)

  claim schedule.is_harmless(found, calendar, request, day)
    == request_fits(jobs, calendar, request, day)

  own = request.promised_for(day)
  prove every with_today: Bool, promise: Promise {
    lacking(found, calendar, with_today, promise) == lacking(saved, calendar, with_today, promise)
      and lacking(plus(found, own), calendar, with_today, promise)
        == lacking(plus(saved, own), calendar, with_today, promise)
      and lacking(plus(found, request.held), calendar, with_today, promise)
        == lacking(plus(saved, request.held), calendar, with_today, promise)
  } by {
    backlog.same_work_is_as_short(found, saved, calendar, with_today, promise)
    backlog.same_work_is_as_short(plus(found, own), plus(saved, own), calendar, with_today, promise)
    backlog.same_work_is_as_short(
      plus(found, request.held),
      plus(saved, request.held),
      calendar,
      with_today,
      promise,
    )
  }
}

pub proof fn a_held_date_that_fits_is_safe(jobs: Jobs, calendar: Calendar, id: Text, due: Date) {
  require jobs.row(id) is some(job)
    and job.due() == due
    and job.new_drop_off(calendar.today) is none
  claim if date_fits(jobs, calendar, id, due.day_number()) {
    shortfall(jobs, calendar, true, id) == 0
  }

  if jobs.row(id)?.promise(id, calendar.today) is some(promise) {
    is_one_among_others(jobs, jobs, calendar, true, id, promise)
  }
}

pub fn book(edit jobs: Jobs, calendar: Calendar, id: Text, date: Date) {
  claim succeeds == date_fits(old jobs, calendar, id, date.day_number())
  claim if succeeds { jobs.differs_only_at(old jobs, id) }
  claim if succeeds {
    (old jobs).row(id) is some(was)
      and was.hours_left() is some(hours_left)
      and jobs.row(id) == Job {
        ..was,
        wanted: min(was.wanted, date),
        stage: :promised(date, hours_left),
        drop_off: was.offered_drop_off(calendar.today),
        asked_drop_off: none,
      }
  }

  claim if succeeds { jobs.row(id)?.due() == date }
  claim if succeeds { is_harmless(old jobs, jobs, calendar, true, id) }
  claim if succeeds { is_harmless(old jobs, jobs, calendar, false, id) }

  spec held = (old jobs).row(id)?.promise(id, calendar.today)?.due
  claim if succeeds {
    passes_only_with_room(jobs, calendar, id, held, date.day_number())
  }

  job = jobs.get(id) else fail calls.not_found()
  request =
    job.request(id, calendar.today) else fail calls.invalid("This quilt isn't waiting for a date.")
  others = planning.schedule_of(jobs, calendar, without: id)
  proof schedule_knows_what_fits(jobs, others, request, date.day_number())
  if not others.fits(request, date.day_number()) {
    fail calls.invalid("Sorry, that date no longer fits, so nothing has changed.")
  }

  // Whoever takes a sooner date than they asked for now wants that one.
  jobs.put(id, Job {
    ..job,
    wanted: min(job.wanted, date),
    stage: :promised(date, request.hours_left),
    drop_off: job.offered_drop_off(calendar.today),
    asked_drop_off: none,
  })

  proof a_promise_that_fits_is_harmless(old jobs, jobs, calendar, request, date.day_number())
}

// What's said of a request that fits holds of the saved jobs, once the quilt has that promise.
pub proof fn a_promise_that_fits_is_harmless(
  before: Jobs,
  after: Jobs,
  calendar: Calendar,
  request: Request,
  day: Day,
) {
  spec (id, today, own) = (request.quilt_id, calendar.today, request.promised_for(day))

  require after.differs_only_at(before, id) and request_fits(before, calendar, request, day)
  require before.row(id) is some(was) and was.promise(id, today) == request.held
  require after.row(id)?.promise(id, today) == own

  claim is_harmless(before, after, calendar, true, id)
  claim is_harmless(before, after, calendar, false, id)
  claim passes_only_with_room(after, calendar, id, request.held?.due, day)

  harms_no_saved_promise(before, after, calendar, true, request, day)
  harms_no_saved_promise(before, after, calendar, false, request, day)

  others = standing(before, today, id)
  prove every promise in standing(after, today, id) {
    if is_passed(promise, request.held?.due, day) {
      lacking(standing(after, today, none), calendar, false, promise)
        <= lacking(standing(after, today, id), calendar, false, promise)
    }
  } by {
    prove others.has(promise)
    is_one_among_others(before, after, calendar, false, id, promise)
    if request.held is some(held) {
      schedule.only_order_matters(others, calendar, held, false, promise)
    }
  }
}

proof fn harms_no_saved_promise(
  before: Jobs,
  after: Jobs,
  calendar: Calendar,
  with_today: Bool,
  request: Request,
  day: Day,
) {
  spec (id, today, own) = (request.quilt_id, calendar.today, request.promised_for(day))
  spec others = standing(before, today, id)

  require after.differs_only_at(before, id)
  require before.row(id) is some(was) and was.promise(id, today) == request.held
  require after.row(id)?.promise(id, today) == own
  require schedule.has_hours(others, calendar, with_today, request, day)

  claim is_harmless(before, after, calendar, with_today, id)

  is_one_among_others(before, after, calendar, with_today, id, own)
  prove every other_id: Text {
    if other_id != id and after.row(other_id)?.promise(other_id, today) is some(promise) {
      others.has(promise)
    }
  }

  prove every promise in others {
    lacking(standing(after, today, none), calendar, with_today, promise)
      <= lacking(standing(before, today, none), calendar, with_today, promise)
  } by {
    is_one_among_others(before, before, calendar, with_today, id, promise)
    is_one_among_others(before, after, calendar, with_today, id, promise)
  }
}

// While a top is late, each promise is just as short as it would be without that quilt.
pub proof fn a_late_top_costs_nobody_else(
  jobs: Jobs,
  calendar: Calendar,
  with_today: Bool,
  late_id: Text,
  promise: Promise,
) {
  require jobs.row(late_id)?.drop_off is some(day) and day.day_number() < calendar.today
  claim lacking(standing(jobs, calendar.today, none), calendar, with_today, promise)
    == lacking(standing(jobs, calendar.today, late_id), calendar, with_today, promise)

  is_one_among_others(jobs, jobs, calendar, with_today, late_id, promise)
}

// If only the quilt `id` has changed, the promises come to the others' from before, and its own.
proof fn is_one_among_others(
  before: Jobs,
  after: Jobs,
  calendar: Calendar,
  with_today: Bool,
  id: Text,
  promise: Promise,
) {
  require after.differs_only_at(before, id)
  require before.row(id) is not none and after.row(id) is not none

  spec today = calendar.today
  spec own = after.row(id)?.promise(id, today)
  spec others = standing(before, today, id)
  spec (all, rest) = (standing(after, today, none), standing(after, today, id))
  claim lacking(all, calendar, with_today, promise)
    == lacking(plus(others, own), calendar, with_today, promise)
  claim lacking(rest, calendar, with_today, promise)
    == lacking(others, calendar, with_today, promise)

  prove every day: Day {
    arriving(rest, today, promise.due, day) == arriving(others, today, promise.due, day)
      and arriving(all, today, promise.due, day)
        == arriving(plus(others, own), today, promise.due, day)
  } by {
    one_job_changes(before, after, id, today, promise.due, day)
  }

  backlog.same_work_is_as_short(all, plus(others, own), calendar, with_today, promise)
  backlog.same_work_is_as_short(rest, others, calendar, with_today, promise)
}

proof fn one_job_changes(before: Jobs, after: Jobs, id: Text, today: Day, due: Day, day: Day) {
  require after.differs_only_at(before, id)
  require before.row(id) is not none and after.row(id) is not none

  spec others = work_arriving(before.entries(), id, today, due, day)
  claim work_arriving(after.entries(), id, today, due, day) == others
  claim work_arriving(after.entries(), none, today, due, day)
    == others + work_from(after.row(id)?.promise(id, today), today, due, day)
}

// ## Swapping two dates

// The quilts may differ in their hours and drop-off days, so both dates have to fit as new ones do.
// They're tested together, since neither may fit while the other quilt still holds it.
pub fn swap(edit jobs: Jobs, calendar: Calendar, sooner_id: Text, later_id: Text) {
  before = planning.schedule_of(jobs, calendar)
  held = jobs.get(later_id)?.due()?.day_number()
  exchange_dates(edit jobs, sooner_id, later_id)
  after = planning.schedule_of(jobs, calendar)
  rest = planning.schedule_of(jobs, calendar, without: later_id)

  fits = after.promises.all(promise => {
    short = after.shortfall(promise, with_today: false)
    if short == 0 { return true }
    promise.quilt_id != sooner_id
      and promise.quilt_id != later_id
      and short <= before.shortfall(promise, with_today: false)
      and after.shortfall(promise) <= before.shortfall(promise)
      and (promise.due != held or short <= rest.shortfall(promise, with_today: false))
  })

  // The store undoes the exchange. Saying whose quilt would be short would tell them about it.
  if not fits {
    fail calls.invalid(
      "Sorry, there aren't enough free hours for that swap, so nothing has changed."
    )
  }
}

fn exchange_dates(edit jobs: Jobs, id: Text, other_id: Text) {
  (some(job), some(other)) = (jobs.get(id), jobs.get(other_id)) else panic("both are saved")
  jobs.put(id, with_date_of(job, other))
  jobs.put(other_id, with_date_of(other, job))
}

fn with_date_of(job: Job, other: Job) -> Job {
  (:promised(_, hours_left), :promised(due, _)) =
    (job.stage, other.stage) else panic("both are promised")
  Job { ..job, wanted: due, stage: :promised(due, hours_left) }
}
