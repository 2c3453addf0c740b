// Works out how many hours a promise is short of.
//
// Each day, the quilter works on whatever is due soonest among the tops that she has. So quilts
// that are due later make no difference to a promise, and it's enough to follow one backlog from
// day to day: the work that's due by its date, in her hands and not yet done. Going last, the quilt
// is finished on the first day that she has its top and clears that backlog.
import time
import ../share/hours { Hours }
import ./schedule { Calendar, Day, Promise, total_due }

// The ways to count a promise's hours.
pub type Basis =
  // It goes last among those that share its date.
  | flags
  // The same, without today's hours.
  | from_tomorrow
  // It takes its turn among them, so the backlog leaves out those that the plan has after it.
  | plan

// A place in the quilter's line.
pub type Place = last_on(Day) | turn_of(Promise)

pub fn Basis.place_of(self, promise: Promise) -> Place {
  if self is :plan { :turn_of(promise) } else { :last_on(promise.due) }
}

// Whether the quilt is in that place, or ahead of it.
fn Place.counts(self, promise: Promise) -> Bool {
  match self {
    :last_on(due) => promise.due <= due
    :turn_of(own) => promise.turn() <= own.turn()
  }
}

// Returns 0 if `promise` is done in time, and otherwise the backlog at the end of its date. `extra`
// is one more promise, for trying out a date.
pub fn shortfall(
  promises: List<Promise>,
  extra: Promise?,
  calendar: Calendar,
  basis: Basis,
  promise: Promise,
) -> Hours {
  claim result == lacking(plus(promises, extra), calendar, basis, promise)
  claim never panics

  (today, due, place) = (calendar.today, promise.due, basis.place_of(promise))
  first = promise.first_day(today)
  last = max(first, min(due, calendar.last_day()))

  // A list has at most 2^48 items, and a job 9,990 tenths of an hour, so no sum here overflows.
  prove promises.size <= 281_474_976_710_656

  // The work that she can first start today, tomorrow, and so on.
  var arrivals = List.filled(last - today + 1, Hours.units(0))
  for done, other in promises {
    invariant every i, arrived in arrivals {
      arrived == arriving(promises[..done], today, place, today + i) and arrived >= 0
    }

    invariant arrivals.sum(it => it.units) <= done * 9990

    add_arrival(edit arrivals, today, place, other)
  }

  prove every arrived in arrivals { arrived.units <= promises.size * 9990 }

  if extra is some(other) { add_arrival(edit arrivals, today, place, other) }

  spec all = plus(promises, extra)
  prove every i, arrived in arrivals { arrived == arriving(all, today, place, today + i) }
  var undone: Hours = 0
  for days_on, arrived in arrivals {
    invariant undone == undone_after(all, calendar, basis, promise, today + days_on - 1)
    invariant 0 <= undone.units <= arrivals[..days_on].sum(it => it.units)
    invariant every earlier in first..today + days_on {
      undone_after(all, calendar, basis, promise, earlier) > 0
    }

    prove arrivals[..days_on + 1].sum(it => it.units) <= arrivals.sum(it => it.units)
    day = today + days_on
    hours = if day <= due { calendar.hours_on(day, basis) } else { 0 }
    undone = max(0, undone + arrived - hours)
    if undone == 0 and day >= first { return 0 }
  }

  undone
}

fn add_arrival(edit arrivals: [Hours], today: time.DayNumber, place: Place, promise: Promise) {
  days_on = promise.first_day(today) - today
  if place.counts(promise) and days_on < arrivals.size { arrivals[days_on] += promise.hours_left }
}

// ## What that means

// She can first work on the quilt on `day`.
spec fn starts_on(promise: Promise, today: Day, day: Day) -> Bool {
  if promise.drop_off is some(drop_off) and drop_off >= today {
    day == drop_off + 1
  } else {
    day == today
  }
}

pub spec fn work_from(promise: Promise?, today: Day, place: Place, day: Day) -> Hours {
  if promise is some(it) and place.counts(it) and starts_on(it, today, day) {
    it.hours_left
  } else {
    0
  }
}

// The work that's at `place` or ahead of it, and that she can first start on `day`.
pub spec fn arriving(promises: [Promise], today: Day, place: Place, day: Day) -> Hours {
  promises.sum(promise => work_from(promise, today, place, day))
}

pub spec fn plus(promises: [Promise], extra: Promise?) -> [Promise] {
  if extra is some(promise) { promises + [promise] } else { promises }
}

// The backlog at the end of `day`. Hours after the promised date are too late to count.
spec fn undone_after(
  promises: [Promise],
  calendar: Calendar,
  basis: Basis,
  promise: Promise,
  day: Day,
) -> Hours {
  claim result >= 0
  decreases max(0, day - calendar.today + 1)

  if day < calendar.today { return 0 }
  before = undone_after(promises, calendar, basis, promise, day - 1)
  hours = if day <= promise.due { hours_of(calendar, basis, day) } else { 0 }
  max(0, before + arriving(promises, calendar.today, basis.place_of(promise), day) - hours)
}

spec fn hours_of(calendar: Calendar, basis: Basis, day: Day) -> Hours {
  if day == calendar.today {
    return if basis is :from_tomorrow { 0 } else { calendar.left_today }
  }

  if calendar.today < day <= calendar.today + calendar.later_days.size {
    return calendar.later_days[day - calendar.today - 1]
  }

  0
}

// The hours that `promise` is short of, when `promises` has it and all the others.
pub spec fn lacking(
  promises: [Promise],
  calendar: Calendar,
  basis: Basis,
  promise: Promise,
) -> Hours {
  opaque

  claim result >= 0

  first = max(calendar.today, if promise.drop_off is some(day) { day + 1 } else { calendar.today })
  last = max(first, min(promise.due, calendar.today + calendar.later_days.size))
  is_done = any day in first..=last { undone_after(promises, calendar, basis, promise, day) == 0 }

  if is_done { 0 } else { undone_after(promises, calendar, basis, promise, last) }
}

// ## What follows from it

// Up to `place`, `a` never brings more work than `b` does.
pub spec fn is_lighter(a: [Promise], b: [Promise], today: Day, place: Place) -> Bool {
  every day: Day {
    arriving(a, today, place, day) <= arriving(b, today, place, day)
  }
}

// They have the same promises, in any order.
pub spec fn are_alike(a: [Promise], b: [Promise], today: Day) -> Bool {
  a.all(it => b.has(it)) and b.all(it => a.has(it)) and every place: Place, day: Day {
    arriving(a, today, place, day) == arriving(b, today, place, day)
  }
}

// With less work, a promise is never shorter.
pub proof fn less_work_is_no_worse(
  a: [Promise],
  b: [Promise],
  calendar: Calendar,
  basis: Basis,
  promise: Promise,
) {
  require is_lighter(a, b, calendar.today, basis.place_of(promise))
  claim lacking(a, calendar, basis, promise) <= lacking(b, calendar, basis, promise)
}

// Nor is it shorter for having today's hours as well, or for taking its turn.
pub proof fn from_tomorrow_is_the_worst(
  promises: [Promise],
  calendar: Calendar,
  basis: Basis,
  promise: Promise,
) {
  claim lacking(promises, calendar, basis, promise)
    <= lacking(promises, calendar, :from_tomorrow, promise)
}

pub proof fn same_work_is_as_short(
  a: [Promise],
  b: [Promise],
  calendar: Calendar,
  basis: Basis,
  promise: Promise,
) {
  require is_lighter(a, b, calendar.today, basis.place_of(promise))
    and is_lighter(b, a, calendar.today, basis.place_of(promise))
  claim lacking(a, calendar, basis, promise) == lacking(b, calendar, basis, promise)

  // Neither is worse than the other.
  less_work_is_no_worse(a, b, calendar, basis, promise)
  less_work_is_no_worse(b, a, calendar, basis, promise)
}

// A quilt that's on time has all its hours after its drop-off day, and by its date.
pub proof fn no_hour_comes_before_the_top(
  promises: [Promise],
  calendar: Calendar,
  basis: Basis,
  promise: Promise,
  drop_off: Day,
) {
  require promises.has(promise) and promise.drop_off == drop_off and drop_off >= calendar.today
  require lacking(promises, calendar, basis, promise) == 0
  claim promise.hours_left
    <= calendar.hours_after_today(promise.due) - calendar.hours_after_today(drop_off)

  prove every day: Day {
    if day > drop_off {
      undone_after(promises, calendar, basis, promise, day)
        >= promise.hours_left - (
          calendar.hours_after_today(max(drop_off, min(day, promise.due)))
            - calendar.hours_after_today(drop_off)
        )
    }
  } by {
    waits_for_top(promises, calendar, basis, promise, drop_off, day)
  }
}

proof fn waits_for_top(
  promises: [Promise],
  calendar: Calendar,
  basis: Basis,
  promise: Promise,
  drop_off: Day,
  day: Day,
) {
  require promises.has(promise)
    and promise.drop_off == drop_off
    and calendar.today <= drop_off < day
  claim undone_after(promises, calendar, basis, promise, day)
    >= promise.hours_left - (
      calendar.hours_after_today(max(drop_off, min(day, promise.due)))
        - calendar.hours_after_today(drop_off)
    )
  decreases day - drop_off

  if day - 1 > drop_off {
    waits_for_top(promises, calendar, basis, promise, drop_off, day - 1)
  }
}

// When she has every top, a promise lacks the work that's due by then, less the hours until then.
pub proof fn with_every_top_it_is_two_sums(
  promises: [Promise],
  calendar: Calendar,
  basis: Basis,
  promise: Promise,
) {
  require promise.drop_off is none and promises.all(it => it.drop_off is none)
  require basis is not :plan
  claim lacking(promises, calendar, basis, promise)
    == max(0, total_due(promises, promise.due) - hours_until(calendar, basis, promise.due))

  prove every day: Day {
    if day >= calendar.today {
      undone_after(promises, calendar, basis, promise, day) == max(
        0,
        total_due(promises, promise.due) - hours_until(calendar, basis, min(day, promise.due)),
      )
    }
  } by {
    only_shrinks(promises, calendar, basis, promise, day)
  }
}

proof fn only_shrinks(
  promises: [Promise],
  calendar: Calendar,
  basis: Basis,
  promise: Promise,
  day: Day,
) {
  require promises.all(it => it.drop_off is none) and day >= calendar.today
  require basis is not :plan
  claim undone_after(promises, calendar, basis, promise, day) == max(
    0,
    total_due(promises, promise.due) - hours_until(calendar, basis, min(day, promise.due)),
  )
  decreases day - calendar.today

  if day > calendar.today { only_shrinks(promises, calendar, basis, promise, day - 1) }
}

pub spec fn hours_until(calendar: Calendar, basis: Basis, day: Day) -> Hours {
  if day < calendar.today { return 0 }
  hours_of(calendar, basis, calendar.today) + calendar.hours_after_today(day)
}
