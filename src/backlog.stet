// Works out how many hours a promise is short of.
//
// Each day, the quilter works on whatever is due soonest among the tops that she has. So quilts
// that are due later make no difference to a promise, and it's enough to follow one backlog from
// day to day: the work that's due by its date, in her hands and not yet done. Going last, the quilt
// is finished on the first day that she has its top and clears that backlog.
import time
import ../share/hours { Hours }
import ./schedule { Calendar, Day, Promise, total_due }

part lemmas/backlog

// The ways to count a promise's hours.
pub type Basis =
  // It goes last among those that share its date.
  | flags
  // The same, without today's hours.
  | from_tomorrow
  // It takes its turn among them, so the backlog leaves out those that the plan has after it.
  | plan

// A place in the quilter's line.
pub type Place = last_on(Day) | turn_of(Promise)

pub fn Basis.place_of(self, promise: Promise) -> Place {
  if self is :plan { :turn_of(promise) } else { :last_on(promise.due) }
}

// Whether the quilt is in that place, or ahead of it.
fn Place.counts(self, promise: Promise) -> Bool {
  match self {
    :last_on(due) => promise.due <= due
    :turn_of(own) => promise.turn() <= own.turn()
  }
}

// Returns 0 if `promise` is done in time, and otherwise the backlog at the end of its date. `extra`
// is one more promise, for trying out a date.
pub fn shortfall(
  promises: List<Promise>,
  extra: Promise?,
  calendar: Calendar,
  basis: Basis,
  promise: Promise,
) -> Hours {
  claim result == lacking(plus(promises, extra), calendar, basis, promise)
  claim never panics

  (today, due, place) = (calendar.today, promise.due, basis.place_of(promise))
  first = promise.first_day(today)
  last = max(first, min(due, calendar.last_day()))

  // A list has at most 2^48 items, and a job 9,990 tenths of an hour, so no sum here overflows.
  prove promises.size <= 281_474_976_710_656

  // The work that she can first start today, tomorrow, and so on.
  var arrivals = List.filled(last - today + 1, Hours.units(0))
  for done, other in promises {
    invariant every i, arrived in arrivals {
      arrived == arriving(promises[..done], today, place, today + i) and arrived >= 0
    }

    invariant arrivals.sum(it => it.units) <= done * 9990

    add_arrival(edit arrivals, today, place, other)
  }

  prove every arrived in arrivals { arrived.units <= promises.size * 9990 }

  if extra is some(other) { add_arrival(edit arrivals, today, place, other) }

  spec all = plus(promises, extra)
  prove every i, arrived in arrivals { arrived == arriving(all, today, place, today + i) }
  var undone: Hours = 0
  for days_on, arrived in arrivals {
    invariant undone == undone_after(all, calendar, basis, promise, today + days_on - 1)
    invariant 0 <= undone.units <= arrivals[..days_on].sum(it => it.units)
    invariant every earlier in first..today + days_on {
      undone_after(all, calendar, basis, promise, earlier) > 0
    }

    prove arrivals[..days_on + 1].sum(it => it.units) <= arrivals.sum(it => it.units)
    day = today + days_on
    hours = if day <= due { calendar.hours_on(day, basis) } else { 0 }
    undone = max(0, undone + arrived - hours)
    if undone == 0 and day >= first { return 0 }
  }

  undone
}

fn add_arrival(edit arrivals: [Hours], today: time.DayNumber, place: Place, promise: Promise) {
  days_on = promise.first_day(today) - today
  if place.counts(promise) and days_on < arrivals.size { arrivals[days_on] += promise.hours_left }
}

// ## What that means

// She can first work on the quilt on `day`.
spec fn starts_on(promise: Promise, today: Day, day: Day) -> Bool {
  if promise.drop_off is some(drop_off) and drop_off >= today {
    day == drop_off + 1
  } else {
    day == today
  }
}

pub spec fn work_from(promise: Promise?, today: Day, place: Place, day: Day) -> Hours {
  if promise is some(it) and place.counts(it) and starts_on(it, today, day) {
    it.hours_left
  } else {
    0
  }
}

// The work that's at `place` or ahead of it, and that she can first start on `day`.
pub spec fn arriving(promises: [Promise], today: Day, place: Place, day: Day) -> Hours {
  promises.sum(promise => work_from(promise, today, place, day))
}

pub spec fn plus(promises: [Promise], extra: Promise?) -> [Promise] {
  if extra is some(promise) { promises + [promise] } else { promises }
}

// The backlog at the end of `day`. Hours after the promised date are too late to count.
spec fn undone_after(
  promises: [Promise],
  calendar: Calendar,
  basis: Basis,
  promise: Promise,
  day: Day,
) -> Hours {
  claim result >= 0
  decreases max(0, day - calendar.today + 1)

  if day < calendar.today { return 0 }
  before = undone_after(promises, calendar, basis, promise, day - 1)
  hours = if day <= promise.due { hours_of(calendar, basis, day) } else { 0 }
  max(0, before + arriving(promises, calendar.today, basis.place_of(promise), day) - hours)
}

spec fn hours_of(calendar: Calendar, basis: Basis, day: Day) -> Hours {
  if day == calendar.today {
    return if basis is :from_tomorrow { 0 } else { calendar.left_today }
  }

  if calendar.today < day <= calendar.today + calendar.later_days.size {
    return calendar.later_days[day - calendar.today - 1]
  }

  0
}

// The hours that `promise` is short of, when `promises` has it and all the others.
pub spec fn lacking(
  promises: [Promise],
  calendar: Calendar,
  basis: Basis,
  promise: Promise,
) -> Hours {
  opaque

  claim result >= 0

  first = max(calendar.today, if promise.drop_off is some(day) { day + 1 } else { calendar.today })
  last = max(first, min(promise.due, calendar.today + calendar.later_days.size))
  is_done = any day in first..=last { undone_after(promises, calendar, basis, promise, day) == 0 }

  if is_done { 0 } else { undone_after(promises, calendar, basis, promise, last) }
}
