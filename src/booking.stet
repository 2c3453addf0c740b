// Gives a quilt its date, with the proof that doing so never makes another quilt late.
import calls
import time { Date }
import ./backlog { Basis, Place, arriving, plus, lacking, work_from }
import ./job { Job }
import ./planning { shortfall, standing, work_arriving }
import ./schedule { Calendar, Day, Promise, Request, Schedule }
import ./state { Jobs }

// The quilt `dated_id` has all the hours that it needs, and no other promise has fewer than it had.
pub spec fn is_harmless(
  before: Jobs,
  after: Jobs,
  calendar: Calendar,
  basis: Basis,
  dated_id: Str,
) -> Bool {
  after.row(dated_id)?.promise(dated_id, calendar.today) is not none and every id: Text {
    if after.row(id)?.promise(id, calendar.today) is some(promise) {
      was = lacking(standing(before, calendar.today, none), calendar, basis, promise)
      shortfall(after, calendar, basis, id) <= if id == dated_id { 0 } else { was }
    }
  }
}

// From tomorrow on, the quilt takes no hour that's needed by a promise that shared the date it
// `held`, unless it's now due after that. `is_harmless` covers every other promise that it passes,
// but would let it go ahead of one that shared its day and its risk.
pub spec fn jumps_no_tie(
  after: Jobs,
  calendar: Calendar,
  dated_id: Str,
  held: Day?,
  due: Day,
) -> Bool {
  others = standing(after, calendar.today, dated_id)
  every promise in others {
    if may_be_jumped(promise, held, due) {
      lacking(standing(after, calendar.today, none), calendar, :from_tomorrow, promise)
        <= lacking(others, calendar, :from_tomorrow, promise)
    }
  }
}

// It shared the date that the quilt `held`, and the quilt isn't now due after it.
pub fn may_be_jumped(promise: Promise, held: Day?, due: Day) -> Bool {
  held == promise.due and due <= promise.due
}

// What it means for a date to fit a saved quilt.
pub spec fn date_fits(jobs: Jobs, calendar: Calendar, id: Str, day: Day) -> Bool {
  request = jobs.contents().get(id)?.request(id, calendar.today) else return false
  request_fits(jobs, calendar, request, day)
}

pub spec fn request_fits(jobs: Jobs, calendar: Calendar, request: Request, day: Day) -> Bool {
  opaque

  schedule.fits_among(standing(jobs, calendar.today, request.quilt_id), calendar, request, day)
}

// The schedule of the other quilts answers just that question.
pub proof fn schedule_knows_what_fits(jobs: Jobs, others: Schedule, request: Request, day: Day) {
  spec (found, calendar) = (others.promises, others.calendar)
  spec saved = standing(jobs, calendar.today, request.quilt_id)

  require backlog.are_alike(found, saved, calendar.today)

  claim schedule.fits_among(found, calendar, request, day)
    == request_fits(jobs, calendar, request, day)

  own = request.promised_for(day)
  prove every basis: Basis, promise: Promise {
    lacking(found, calendar, basis, promise) == lacking(saved, calendar, basis, promise)
      and lacking(plus(found, own), calendar, basis, promise)
        == lacking(plus(saved, own), calendar, basis, promise)
      and lacking(plus(found, request.held), calendar, basis, promise)
        == lacking(plus(saved, request.held), calendar, basis, promise)
  } by {
    backlog.same_work_is_as_short(found, saved, calendar, basis, promise)
    backlog.same_work_is_as_short(plus(found, own), plus(saved, own), calendar, basis, promise)
    backlog.same_work_is_as_short(
      plus(found, request.held),
      plus(saved, request.held),
      calendar,
      basis,
      promise,
    )
  }
}

pub proof fn a_held_date_that_fits_is_safe(jobs: Jobs, calendar: Calendar, id: Text, due: Date) {
  require jobs.row(id) is some(job)
    and job.due() == due
    and job.new_drop_off(calendar.today) is none
  claim if date_fits(jobs, calendar, id, due.day_number()) {
    shortfall(jobs, calendar, :flags, id) == 0
  }

  if jobs.row(id)?.promise(id, calendar.today) is some(promise) {
    is_one_among_others(jobs, jobs, calendar, :flags, id, promise)
  }
}

pub fn book(edit jobs: Jobs, calendar: Calendar, id: Text, date: Date) {
  claim succeeds == date_fits(old jobs, calendar, id, date.day_number())
  claim if succeeds { jobs.differs_only_at(old jobs, id) }
  claim if succeeds {
    (old jobs).row(id) is some(was)
      and was.hours_left() is some(hours_left)
      and jobs.row(id) == Job {
        ..was,
        wanted: min(was.wanted, date),
        stage: :promised(date, hours_left),
        drop_off: was.offered_drop_off(calendar.today),
        asked_drop_off: none,
      }
  }

  claim if succeeds { jobs.row(id)?.due() == date }
  claim if succeeds {
    every basis: Basis { is_harmless(old jobs, jobs, calendar, basis, id) }
  }

  spec held = (old jobs).row(id)?.promise(id, calendar.today)?.due
  claim if succeeds { jumps_no_tie(jobs, calendar, id, held, date.day_number()) }

  job = jobs.get(id) else fail calls.not_found()
  request =
    job.request(id, calendar.today) else fail calls.invalid("This quilt isn't waiting for a date.")
  others = planning.schedule_of(jobs, calendar, without: id)
  proof schedule_knows_what_fits(jobs, others, request, date.day_number())
  if not others.fits(request, date.day_number()) {
    fail calls.invalid("Sorry, that date no longer fits, so nothing has changed.")
  }

  // Whoever takes a sooner date than they asked for now wants that one.
  jobs.put(id, Job {
    ..job,
    wanted: min(job.wanted, date),
    stage: :promised(date, request.hours_left),
    drop_off: job.offered_drop_off(calendar.today),
    asked_drop_off: none,
  })

  proof a_promise_that_fits_is_harmless(old jobs, jobs, calendar, request, date.day_number())
}

// What's said of a request that fits holds of the saved jobs, once the quilt has that promise.
pub proof fn a_promise_that_fits_is_harmless(
  before: Jobs,
  after: Jobs,
  calendar: Calendar,
  request: Request,
  day: Day,
) {
  spec (id, today, own) = (request.quilt_id, calendar.today, request.promised_for(day))

  require after.differs_only_at(before, id) and request_fits(before, calendar, request, day)
  require before.row(id) is some(was) and was.promise(id, today) == request.held
  require after.row(id)?.promise(id, today) == own

  claim every basis: Basis { is_harmless(before, after, calendar, basis, id) } by {
    harms_no_saved_promise(before, after, calendar, basis, request, day)
  }

  claim jumps_no_tie(after, calendar, id, request.held?.due, day)

  others = standing(before, today, id)
  prove every promise in standing(after, today, id) {
    if may_be_jumped(promise, request.held?.due, day) {
      lacking(standing(after, today, none), calendar, :from_tomorrow, promise)
        <= lacking(standing(after, today, id), calendar, :from_tomorrow, promise)
    }
  } by {
    prove others.has(promise)
    prove schedule.fits_on_basis(others, calendar, :from_tomorrow, request, day)
    is_one_among_others(before, after, calendar, :from_tomorrow, id, promise)
    if request.held is some(held) {
      schedule.only_order_matters(others, calendar, held, :from_tomorrow, promise)
    }
  }
}

proof fn harms_no_saved_promise(
  before: Jobs,
  after: Jobs,
  calendar: Calendar,
  basis: Basis,
  request: Request,
  day: Day,
) {
  spec (id, today, own) = (request.quilt_id, calendar.today, request.promised_for(day))
  spec others = standing(before, today, id)

  require after.differs_only_at(before, id)
  require before.row(id) is some(was) and was.promise(id, today) == request.held
  require after.row(id)?.promise(id, today) == own
  require schedule.fits_on_basis(others, calendar, basis, request, day)

  claim is_harmless(before, after, calendar, basis, id)

  is_one_among_others(before, after, calendar, basis, id, own)
  prove every other_id: Text {
    if other_id != id and after.row(other_id)?.promise(other_id, today) is some(promise) {
      others.has(promise)
    }
  }

  prove every promise in others {
    lacking(standing(after, today, none), calendar, basis, promise)
      <= lacking(standing(before, today, none), calendar, basis, promise)
  } by {
    is_one_among_others(before, before, calendar, basis, id, promise)
    is_one_among_others(before, after, calendar, basis, id, promise)
  }
}

// While a top is late, each promise is just as short as it would be without that quilt.
pub proof fn a_late_top_costs_nobody_else(
  jobs: Jobs,
  calendar: Calendar,
  basis: Basis,
  late_id: Text,
  promise: Promise,
) {
  require jobs.row(late_id)?.drop_off is some(day) and day.day_number() < calendar.today
  claim lacking(standing(jobs, calendar.today, none), calendar, basis, promise)
    == lacking(standing(jobs, calendar.today, late_id), calendar, basis, promise)

  is_one_among_others(jobs, jobs, calendar, basis, late_id, promise)
}

// If only the quilt `id` has changed, the promises come to the others' from before, and its own.
proof fn is_one_among_others(
  before: Jobs,
  after: Jobs,
  calendar: Calendar,
  basis: Basis,
  id: Text,
  promise: Promise,
) {
  require after.differs_only_at(before, id)
  require before.row(id) is not none and after.row(id) is not none

  spec today = calendar.today
  spec own = after.row(id)?.promise(id, today)
  spec others = standing(before, today, id)
  spec (all, rest) = (standing(after, today, none), standing(after, today, id))
  claim lacking(all, calendar, basis, promise)
    == lacking(plus(others, own), calendar, basis, promise)
  claim lacking(rest, calendar, basis, promise) == lacking(others, calendar, basis, promise)

  prove every day: Day {
    arriving(rest, today, basis.place_of(promise), day)
        == arriving(others, today, basis.place_of(promise), day)
      and arriving(all, today, basis.place_of(promise), day)
        == arriving(plus(others, own), today, basis.place_of(promise), day)
  } by {
    one_job_changes(before, after, id, today, basis.place_of(promise), day)
  }

  backlog.same_work_is_as_short(all, plus(others, own), calendar, basis, promise)
  backlog.same_work_is_as_short(rest, others, calendar, basis, promise)
}

proof fn one_job_changes(before: Jobs, after: Jobs, id: Text, today: Day, place: Place, day: Day) {
  require after.differs_only_at(before, id)
  require before.row(id) is not none and after.row(id) is not none

  spec others = work_arriving(before.entries(), id, today, place, day)
  claim work_arriving(after.entries(), id, today, place, day) == others
  claim work_arriving(after.entries(), none, today, place, day)
    == others + work_from(after.row(id)?.promise(id, today), today, place, day)
}

// ## Swapping two dates

// Both quilts have all their hours and no other promise has fewer than it had, however they're
// counted. The one that has gone ahead jumps no tie.
pub spec fn is_harmless_swap(
  before: Jobs,
  after: Jobs,
  calendar: Calendar,
  sooner_id: Str,
  later_id: Str,
) -> Bool {
  held = before.row(later_id)?.due()?.day_number()
  due = after.row(later_id)?.due()?.day_number() else return false
  jumps_no_tie(after, calendar, later_id, held, due) and every basis: Basis {
    is_harmless(before, after, calendar, basis, sooner_id)
      and is_harmless(before, after, calendar, basis, later_id)
  }
}

// What it means for two saved quilts to fit each other's dates.
pub spec fn swap_fits(jobs: Jobs, calendar: Calendar, sooner_id: Text, later_id: Text) -> Bool {
  opaque

  any after: Jobs {
    are_exchanged(jobs, after, sooner_id, later_id)
      and is_harmless_swap(jobs, after, calendar, sooner_id, later_id)
  }
}

// There's only one way to exchange two dates, so trying it settles the question.
proof fn one_exchange_decides(
  before: Jobs,
  after: Jobs,
  calendar: Calendar,
  sooner_id: Text,
  later_id: Text,
) {
  require are_exchanged(before, after, sooner_id, later_id)
  claim swap_fits(before, calendar, sooner_id, later_id)
    == is_harmless_swap(before, after, calendar, sooner_id, later_id)

  prove every other: Jobs {
    if are_exchanged(before, other, sooner_id, later_id) {
      is_harmless_swap(before, other, calendar, sooner_id, later_id)
        == is_harmless_swap(before, after, calendar, sooner_id, later_id)
    }
  } by {
    prove every id: Text { identical(other.row(id), after.row(id)) }
    prove every row in other.entries() {
      any it in after.entries() { identical(it, row) }
    }

    prove every row in after.entries() {
      any it in other.entries() { identical(it, row) }
    }

    same_members_sorted(other.entries(), after.entries(), (x, y) => x.0 < y.0)
  }
}

// Each has the other's date, which is also the one asked for, and nothing else has changed.
pub spec fn are_exchanged(before: Jobs, after: Jobs, id: Str, other_id: Str) -> Bool {
  has_date_of(before, after, id, other_id)
    and has_date_of(before, after, other_id, id)
    and every third: Text {
      third == id or third == other_id or identical(after.row(third), before.row(third))
    }
}

spec fn has_date_of(before: Jobs, after: Jobs, id: Str, other_id: Str) -> Bool {
  before.row(id) is some(was)
    and was.stage is :promised(_, hours_left)
    and before.row(other_id)?.due() is some(due)
    and identical(
      after.row(id),
      some(Job { ..was, wanted: due, stage: :promised(due, hours_left) }),
    )
}

// The quilts may differ in their hours and drop-off days, so both dates have to fit as new ones do.
// They're tested together, since neither may fit while the other quilt still holds it.
pub fn swap(edit jobs: Jobs, calendar: Calendar, sooner_id: Text, later_id: Text) {
  proved require jobs.row(sooner_id)?.promise(sooner_id, calendar.today) is some(sooner)
    and jobs.row(later_id)?.promise(later_id, calendar.today) is some(later)
    and sooner.due < later.due
  claim succeeds == swap_fits(old jobs, calendar, sooner_id, later_id)
  claim if fails refusal { identical(refusal, too_few_hours()) }
  claim if succeeds { are_exchanged(old jobs, jobs, sooner_id, later_id) }
  claim if succeeds {
    is_harmless_swap(old jobs, jobs, calendar, sooner_id, later_id)
  }

  // Nobody's quilt is any later for it.
  claim if succeeds {
    every id: Text, basis: Basis {
      shortfall(jobs, calendar, basis, id) <= shortfall(old jobs, calendar, basis, id)
    }
  }

  before = copy jobs
  exchange_dates(edit jobs, sooner_id, later_id)
  proof one_exchange_decides(before, jobs, calendar, sooner_id, later_id)

  // On a failure, the store undoes the exchange.
  if not leaves_enough_hours(before, jobs, calendar, sooner_id, later_id) { fail too_few_hours() }
}

// Saying whose quilt would be short would tell the customer about it.
pub fn too_few_hours() -> calls.CallError {
  calls.invalid("Sorry, there aren't enough free hours for that swap, so nothing has changed.")
}

fn leaves_enough_hours(
  before: Jobs,
  after: Jobs,
  calendar: Calendar,
  sooner_id: Str,
  later_id: Str,
) -> Bool {
  proved require after.row(sooner_id)?.promise(sooner_id, calendar.today) is not none
    and after.row(later_id)?.promise(later_id, calendar.today) is some(ahead)
    and before.row(later_id)?.due() is some(left)
    and ahead.due < left.day_number()
  claim result == is_harmless_swap(before, after, calendar, sooner_id, later_id)

  (was, all) = (planning.schedule_of(before, calendar), planning.schedule_of(after, calendar))
  others = planning.schedule_of(after, calendar, without: later_id)
  held = before.get(later_id)?.due()?.day_number()

  // A promise that has its hours without today's needs no other test.
  prove every basis: Basis, promise: Promise {
    lacking(all.promises, calendar, basis, promise)
      <= lacking(all.promises, calendar, :from_tomorrow, promise)
  } by {
    backlog.from_tomorrow_is_the_worst(all.promises, calendar, basis, promise)
  }

  is_enough = all.promises.all(promise => {
    short = all.shortfall(promise, basis: :from_tomorrow)
    if short == 0 { return true }
    if promise.quilt_id == sooner_id or promise.quilt_id == later_id { return false }
    is_harmed = short > was.shortfall(promise, basis: :from_tomorrow)
      or all.shortfall(promise) > was.shortfall(promise)
      or all.shortfall(promise, basis: :plan) > was.shortfall(promise, basis: :plan)
    is_jumped_tie = promise.due == held and short > others.shortfall(promise, basis: :from_tomorrow)
    not is_harmed and not is_jumped_tie
  })

  // The schedule has just the saved promises, so what's found of those holds of the table.
  prove every id: Text, basis: Basis {
    if is_enough and after.row(id)?.promise(id, calendar.today) is some(promise) {
      shortfall(after, calendar, basis, id)
        <= if id == sooner_id or id == later_id {
          0
        } else {
          lacking(standing(before, calendar.today, none), calendar, basis, promise)
        }
    }
  } by {
    if after.row(id)?.promise(id, calendar.today) is some(promise) {
      prove all.promises.has(promise) and promise.quilt_id == id
      prove shortfall(after, calendar, basis, id) == lacking(all.promises, calendar, basis, promise)
    }
  }

  prove every promise in standing(after, calendar.today, later_id) { all.promises.has(promise) }
  prove if is_enough {
    jumps_no_tie(after, calendar, later_id, held, after.row(later_id)?.due()?.day_number() else 0)
  }

  prove every basis: Basis {
    if is_enough { is_harmless(before, after, calendar, basis, sooner_id) }
  }

  prove every basis: Basis {
    if is_enough { is_harmless(before, after, calendar, basis, later_id) }
  }

  prove if is_enough {
    is_harmless_swap(before, after, calendar, sooner_id, later_id)
  }

  // And no harmless swap is refused.
  prove if is_harmless_swap(before, after, calendar, sooner_id, later_id) { is_enough } by {
    prove every promise in all.promises {
      after.row(promise.quilt_id)?.promise(promise.quilt_id, calendar.today) == promise
        and every basis: Basis {
          shortfall(after, calendar, basis, promise.quilt_id)
            == lacking(all.promises, calendar, basis, promise)
        }
    }

    prove every promise in all.promises {
      promise.quilt_id == later_id or standing(after, calendar.today, later_id).has(promise)
    }
  }

  is_enough
}

fn exchange_dates(edit jobs: Jobs, id: Text, other_id: Text) {
  (some(job), some(other)) = (jobs.get(id), jobs.get(other_id)) else panic("both are saved")
  jobs.put(id, with_date_of(job, other))
  jobs.put(other_id, with_date_of(other, job))
}

fn with_date_of(job: Job, other: Job) -> Job {
  (:promised(_, hours_left), :promised(due, _)) =
    (job.stage, other.stage) else panic("both are promised")
  Job { ..job, wanted: due, stage: :promised(due, hours_left) }
}
