// Carries what's known of a schedule over to the saved jobs. Nothing here runs.
part of booking

// The schedule of the other quilts finds just the dates that fit the saved ones.
pub proof fn schedule_knows_what_fits(jobs: Jobs, others: Schedule, request: Request, day: Day) {
  spec (found, calendar) = (others.promises, others.calendar)
  spec saved = standing(jobs, calendar.today, request.quilt_id)

  require backlog.are_alike(found, saved, calendar.today)

  claim schedule.fits_among(found, calendar, request, day)
    == request_fits(jobs, calendar, request, day)

  own = request.promised_for(day)
  prove every basis: Basis, promise: Promise {
    lacking(found, calendar, basis, promise) == lacking(saved, calendar, basis, promise)
      and lacking(plus(found, own), calendar, basis, promise)
        == lacking(plus(saved, own), calendar, basis, promise)
      and lacking(plus(found, request.held), calendar, basis, promise)
        == lacking(plus(saved, request.held), calendar, basis, promise)
  } by {
    backlog.same_work_is_as_short(found, saved, calendar, basis, promise)
    backlog.same_work_is_as_short(plus(found, own), plus(saved, own), calendar, basis, promise)
    backlog.same_work_is_as_short(
      plus(found, request.held),
      plus(saved, request.held),
      calendar,
      basis,
      promise,
    )
  }
}

pub proof fn a_held_date_that_fits_is_safe(jobs: Jobs, calendar: Calendar, id: Text, due: Date) {
  require jobs.row(id) is some(job)
    and job.due() == due
    and job.new_drop_off(calendar.today) is none
  claim if date_fits(jobs, calendar, id, due.day_number()) {
    shortfall(jobs, calendar, :flags, id) == 0
  }

  if jobs.row(id)?.promise(id, calendar.today) is some(promise) {
    is_one_among_others(jobs, jobs, calendar, :flags, id, promise)
  }
}

// What's said of a request that fits holds of the saved jobs, once the quilt has that promise.
pub proof fn a_promise_that_fits_is_harmless(
  before: Jobs,
  after: Jobs,
  calendar: Calendar,
  request: Request,
  day: Day,
) {
  spec (id, today, own) = (request.quilt_id, calendar.today, request.promised_for(day))

  require after.differs_only_at(before, id) and request_fits(before, calendar, request, day)
  require before.row(id) is some(was) and was.promise(id, today) == request.held
  require after.row(id)?.promise(id, today) == own

  claim every basis: Basis { is_harmless(before, after, calendar, basis, id) } by {
    harms_no_saved_promise(before, after, calendar, basis, request, day)
  }

  claim jumps_no_tie(after, calendar, id, request.held?.due, day)

  others = standing(before, today, id)
  prove every promise in standing(after, today, id) {
    if may_be_jumped(promise, request.held?.due, day) {
      lacking(standing(after, today, none), calendar, :from_tomorrow, promise)
        <= lacking(standing(after, today, id), calendar, :from_tomorrow, promise)
    }
  } by {
    prove others.has(promise)
    prove schedule.fits_on_basis(others, calendar, :from_tomorrow, request, day)
    is_one_among_others(before, after, calendar, :from_tomorrow, id, promise)
    if request.held is some(held) {
      schedule.only_order_matters(others, calendar, held, :from_tomorrow, promise)
    }
  }
}

proof fn harms_no_saved_promise(
  before: Jobs,
  after: Jobs,
  calendar: Calendar,
  basis: Basis,
  request: Request,
  day: Day,
) {
  spec (id, today, own) = (request.quilt_id, calendar.today, request.promised_for(day))
  spec others = standing(before, today, id)

  require after.differs_only_at(before, id)
  require before.row(id) is some(was) and was.promise(id, today) == request.held
  require after.row(id)?.promise(id, today) == own
  require schedule.fits_on_basis(others, calendar, basis, request, day)

  claim is_harmless(before, after, calendar, basis, id)

  is_one_among_others(before, after, calendar, basis, id, own)
  prove every other_id: Text {
    if other_id != id and after.row(other_id)?.promise(other_id, today) is some(promise) {
      others.has(promise)
    }
  }

  prove every promise in others {
    lacking(standing(after, today, none), calendar, basis, promise)
      <= lacking(standing(before, today, none), calendar, basis, promise)
  } by {
    is_one_among_others(before, before, calendar, basis, id, promise)
    is_one_among_others(before, after, calendar, basis, id, promise)
  }
}

// While a top is late, each promise is just as short as it would be without that quilt.
pub proof fn a_late_top_costs_nobody_else(
  jobs: Jobs,
  calendar: Calendar,
  basis: Basis,
  late_id: Text,
  promise: Promise,
) {
  require jobs.row(late_id)?.drop_off is some(day) and day.day_number() < calendar.today
  claim lacking(standing(jobs, calendar.today, none), calendar, basis, promise)
    == lacking(standing(jobs, calendar.today, late_id), calendar, basis, promise)

  is_one_among_others(jobs, jobs, calendar, basis, late_id, promise)
}

// If only the quilt `id` has changed, the promises come to the others' from before, and its own.
proof fn is_one_among_others(
  before: Jobs,
  after: Jobs,
  calendar: Calendar,
  basis: Basis,
  id: Text,
  promise: Promise,
) {
  require after.differs_only_at(before, id)
  require before.row(id) is not none and after.row(id) is not none

  spec today = calendar.today
  spec own = after.row(id)?.promise(id, today)
  spec others = standing(before, today, id)
  spec (all, rest) = (standing(after, today, none), standing(after, today, id))
  claim lacking(all, calendar, basis, promise)
    == lacking(plus(others, own), calendar, basis, promise)
  claim lacking(rest, calendar, basis, promise) == lacking(others, calendar, basis, promise)

  prove every day: Day {
    arriving(rest, today, basis.place_of(promise), day)
        == arriving(others, today, basis.place_of(promise), day)
      and arriving(all, today, basis.place_of(promise), day)
        == arriving(plus(others, own), today, basis.place_of(promise), day)
  } by {
    one_job_changes(before, after, id, today, basis.place_of(promise), day)
  }

  backlog.same_work_is_as_short(all, plus(others, own), calendar, basis, promise)
  backlog.same_work_is_as_short(rest, others, calendar, basis, promise)
}

proof fn one_job_changes(before: Jobs, after: Jobs, id: Text, today: Day, place: Place, day: Day) {
  require after.differs_only_at(before, id)
  require before.row(id) is not none and after.row(id) is not none

  spec others = work_arriving(before.entries(), id, today, place, day)
  claim work_arriving(after.entries(), id, today, place, day) == others
  claim work_arriving(after.entries(), none, today, place, day)
    == others + work_from(after.row(id)?.promise(id, today), today, place, day)
}
