// Why the shortcuts in fitting.stet find just the dates that fit. Nothing here runs.
part of schedule

// The hours that `promise` is short of, if the quilt joins the others with the promise `own`.
spec fn Schedule.shortfall_with(self, own: Promise?, basis: Basis, promise: Promise) -> Hours {
  lacking(plus(@promises, own), @calendar, basis, promise)
}

spec fn Schedule.is_on_time(self, request: Request, by: Day) -> Bool {
  @shortfall_with(request.promised_for(by), :from_tomorrow, request.promised_for(by)) == 0
}

spec fn Schedule.is_harmed(self, promise: Promise, request: Request, day: Day) -> Bool {
  (own, already) = (request.promised_for(day), request.ahead_of(promise))
  any basis: Basis {
    @shortfall_with(own, basis, promise) > @shortfall_with(already, basis, promise)
  }
}

spec fn Schedule.is_on_time_and_harms_none(self, request: Request, day: Day) -> Bool {
  @calendar.today < day <= @calendar.today + @calendar.later_days.size
    and @is_on_time(request, day)
    and every other in @promises { not @is_harmed(other, request, day) }
}

// For any quilt, whether or not it holds a date, and whatever is left of today.
proof fn time_and_harm_decide(others: Schedule, request: Request, day: Day) {
  claim others.is_on_time_and_harms_none(request, day)
    == fits_among(others.promises, others.calendar, request, day)

  // Neither the new promise nor the held one matters to another, except by being ahead of it.
  own = request.promised_for(day)
  from_tomorrow_is_enough(others, own, own)
  prove every basis: Basis, other: Promise {
    goes_by_order(others.promises, others.calendar, own, basis, other)
      and if request.held is some(held) {
        goes_by_order(others.promises, others.calendar, held, basis, other)
      }
  } by {
    only_order_matters(others.promises, others.calendar, own, basis, other)
    if request.held is some(held) {
      only_order_matters(others.promises, others.calendar, held, basis, other)
    }
  }
}

proof fn going_after_is_harmless(others: Schedule, promise: Promise, request: Request, day: Day) {
  claim day <= promise.due or not others.is_harmed(promise, request, day)

  own = request.promised_for(day)
  prove every basis: Basis {
    goes_by_order(others.promises, others.calendar, own, basis, promise)
      and if request.held is some(held) {
        goes_by_order(others.promises, others.calendar, held, basis, promise)
      }
  } by {
    only_order_matters(others.promises, others.calendar, own, basis, promise)
    if request.held is some(held) {
      only_order_matters(others.promises, others.calendar, held, basis, promise)
    }
  }
}

// The quilt brings the same work with either date, and `promise` waits for all of it with `held`.
proof fn staying_ahead_is_harmless(
  others: Schedule,
  held: Promise,
  moved: Promise,
  promise: Promise,
) {
  require held.due < promise.due
  require held.drop_off == moved.drop_off and held.hours_left == moved.hours_left
  claim every basis: Basis {
    others.shortfall_with(moved, basis, promise) <= others.shortfall_with(held, basis, promise)
  } by {
    (before, after) = (plus(others.promises, held), plus(others.promises, moved))
    backlog.less_work_is_no_worse(after, before, others.calendar, basis, promise)
  }
}

// A date that harms `promise` would also do so if it were any day before the promise's own.
proof fn a_later_date_is_no_worse(others: Schedule, promise: Promise, request: Request) {
  claim every day: Day, sooner: Day {
    if others.is_harmed(promise, request, day) {
      day <= promise.due and (sooner >= promise.due or others.is_harmed(promise, request, sooner))
    }
  } by {
    going_after_is_harmless(others, promise, request, day)
    if sooner < promise.due {
      staying_ahead_is_harmless(
        others,
        request.promised_for(sooner),
        request.promised_for(day),
        promise,
      )
    }
  }
}

proof fn from_tomorrow_is_enough(others: Schedule, own: Promise, promise: Promise) {
  claim every basis: Basis {
    others.shortfall_with(own, basis, promise)
      <= others.shortfall_with(own, :from_tomorrow, promise)
  } by {
    backlog.from_tomorrow_is_the_worst(plus(others.promises, own), others.calendar, basis, promise)
  }
}

// A quilt that's due after `other` makes no difference to it. One that isn't can only make it
// shorter.
pub spec fn goes_by_order(
  others: [Promise],
  calendar: Calendar,
  own: Promise,
  basis: Basis,
  other: Promise,
) -> Bool {
  short = lacking(plus(others, own), calendar, basis, other)
  alone = lacking(others, calendar, basis, other)
  if own.due > other.due { short == alone } else { short >= alone }
}

pub proof fn only_order_matters(
  others: [Promise],
  calendar: Calendar,
  own: Promise,
  basis: Basis,
  other: Promise,
) {
  claim goes_by_order(others, calendar, own, basis, other)

  all = plus(others, own)
  backlog.less_work_is_no_worse(others, all, calendar, basis, other)
  if own.due > other.due {
    backlog.less_work_is_no_worse(all, others, calendar, basis, other)
  }
}

// When she has every top, a date fits if there are hours from tomorrow for all that's due by then,
// and by each promise that it goes ahead of.
pub proof fn with_no_drop_offs_sums_decide(others: Schedule, request: Request, day: Day) {
  require others.calendar.today < day <= others.calendar.last_day()
  require request.drop_off is none and others.promises.all(it => it.drop_off is none)
  require if request.held is some(held) { held == request.promised_for(held.due) }

  claim fits_among(others.promises, others.calendar, request, day)
    == (others.sums_allow(request, day) and every other in others.promises {
      if day <= other.due <= (request.held?.due else other.due) {
        others.sums_allow(request, other.due)
      }
    })

  // Each shortfall that's compared is then a difference of two sums.
  own = request.promised_for(day)
  time_and_harm_decide(others, request, day)
  two_sums(others, own, own)
  prove every other in others.promises {
    others.is_harmed(other, request, day)
      == (day <= other.due
        and request.ahead_of(other) is none
        and not others.sums_allow(request, other.due))
  } by {
    going_after_is_harmless(others, other, request, day)
    from_tomorrow_is_enough(others, own, other)
    if request.ahead_of(other) is some(held) { staying_ahead_is_harmless(others, held, own, other) }
    two_sums(others, own, other)
    two_sums(others, none, other)
  }
}

proof fn two_sums(others: Schedule, own: Promise?, promise: Promise) {
  require promise.drop_off is none
    and own?.drop_off is none
    and others.promises.all(it => it.drop_off is none)

  spec more = if own is some(it) and it.due <= promise.due { it.hours_left } else { 0 }
  claim others.shortfall_with(own, :from_tomorrow, promise) == max(
    0,
    total_due(others.promises, promise.due)
      + more
      - backlog.hours_until(others.calendar, :from_tomorrow, promise.due),
  )

  backlog.with_every_top_it_is_two_sums(
    plus(others.promises, own),
    others.calendar,
    :from_tomorrow,
    promise,
  )
}

spec fn Schedule.sums_allow(self, request: Request, by: Day) -> Bool {
  total_due(@promises, by) + request.hours_left <= @calendar.hours_after_today(by)
}
