// What follows from the meaning of `lacking` in backlog.stet. Nothing here runs.
part of backlog

// Up to `place`, `a` never brings more work than `b` does.
pub spec fn is_lighter(a: [Promise], b: [Promise], today: Day, place: Place) -> Bool {
  every day: Day {
    arriving(a, today, place, day) <= arriving(b, today, place, day)
  }
}

// They have the same promises, in any order.
pub spec fn are_alike(a: [Promise], b: [Promise], today: Day) -> Bool {
  a.all(it => b.has(it)) and b.all(it => a.has(it)) and every place: Place, day: Day {
    arriving(a, today, place, day) == arriving(b, today, place, day)
  }
}

// With less work, a promise is never shorter.
pub proof fn less_work_is_no_worse(
  a: [Promise],
  b: [Promise],
  calendar: Calendar,
  basis: Basis,
  promise: Promise,
) {
  require is_lighter(a, b, calendar.today, basis.place_of(promise))
  claim lacking(a, calendar, basis, promise) <= lacking(b, calendar, basis, promise)
}

// Nor is it shorter for having today's hours as well, or for taking its turn.
pub proof fn from_tomorrow_is_the_worst(
  promises: [Promise],
  calendar: Calendar,
  basis: Basis,
  promise: Promise,
) {
  claim lacking(promises, calendar, basis, promise)
    <= lacking(promises, calendar, :from_tomorrow, promise)
}

pub proof fn same_work_is_as_short(
  a: [Promise],
  b: [Promise],
  calendar: Calendar,
  basis: Basis,
  promise: Promise,
) {
  require is_lighter(a, b, calendar.today, basis.place_of(promise))
    and is_lighter(b, a, calendar.today, basis.place_of(promise))
  claim lacking(a, calendar, basis, promise) == lacking(b, calendar, basis, promise)

  // Neither is worse than the other.
  less_work_is_no_worse(a, b, calendar, basis, promise)
  less_work_is_no_worse(b, a, calendar, basis, promise)
}

// A quilt that's on time has all its hours after its drop-off day, and by its date.
pub proof fn no_hour_comes_before_the_top(
  promises: [Promise],
  calendar: Calendar,
  basis: Basis,
  promise: Promise,
  drop_off: Day,
) {
  require promises.has(promise) and promise.drop_off == drop_off and drop_off >= calendar.today
  require lacking(promises, calendar, basis, promise) == 0
  claim promise.hours_left
    <= calendar.hours_after_today(promise.due) - calendar.hours_after_today(drop_off)

  prove every day: Day {
    if day > drop_off {
      undone_after(promises, calendar, basis, promise, day)
        >= promise.hours_left - (
          calendar.hours_after_today(max(drop_off, min(day, promise.due)))
            - calendar.hours_after_today(drop_off)
        )
    }
  } by {
    waits_for_top(promises, calendar, basis, promise, drop_off, day)
  }
}

proof fn waits_for_top(
  promises: [Promise],
  calendar: Calendar,
  basis: Basis,
  promise: Promise,
  drop_off: Day,
  day: Day,
) {
  require promises.has(promise)
    and promise.drop_off == drop_off
    and calendar.today <= drop_off < day
  claim undone_after(promises, calendar, basis, promise, day)
    >= promise.hours_left - (
      calendar.hours_after_today(max(drop_off, min(day, promise.due)))
        - calendar.hours_after_today(drop_off)
    )
  decreases day - drop_off

  if day - 1 > drop_off {
    waits_for_top(promises, calendar, basis, promise, drop_off, day - 1)
  }
}

// When she has every top, a promise lacks the work that's due by then, less the hours until then.
pub proof fn with_every_top_it_is_two_sums(
  promises: [Promise],
  calendar: Calendar,
  basis: Basis,
  promise: Promise,
) {
  require promise.drop_off is none and promises.all(it => it.drop_off is none)
  require basis is not :plan
  claim lacking(promises, calendar, basis, promise)
    == max(0, total_due(promises, promise.due) - hours_until(calendar, basis, promise.due))

  prove every day: Day {
    if day >= calendar.today {
      undone_after(promises, calendar, basis, promise, day) == max(
        0,
        total_due(promises, promise.due) - hours_until(calendar, basis, min(day, promise.due)),
      )
    }
  } by {
    only_shrinks(promises, calendar, basis, promise, day)
  }
}

proof fn only_shrinks(
  promises: [Promise],
  calendar: Calendar,
  basis: Basis,
  promise: Promise,
  day: Day,
) {
  require promises.all(it => it.drop_off is none) and day >= calendar.today
  require basis is not :plan
  claim undone_after(promises, calendar, basis, promise, day) == max(
    0,
    total_due(promises, promise.due) - hours_until(calendar, basis, min(day, promise.due)),
  )
  decreases day - calendar.today

  if day > calendar.today { only_shrinks(promises, calendar, basis, promise, day - 1) }
}

pub spec fn hours_until(calendar: Calendar, basis: Basis, day: Day) -> Hours {
  if day < calendar.today { return 0 }
  hours_of(calendar, basis, calendar.today) + calendar.hours_after_today(day)
}
