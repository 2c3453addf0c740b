// Works out how many hours a promise is short of.
//
// Each day, the quilter works on whatever is due soonest among the tops that she has. So quilts
// that are due later make no difference to a promise, and it's enough to follow one backlog from
// day to day: the work that's due by its date, in her hands and not yet done. Going last, the quilt
// is finished on the first day that she has its top and clears that backlog.
import ../share/hours { Hours }
import ./schedule { Calendar, Day, Promise }

// Returns 0 if `promise` is done in time, and otherwise the work that's due by its date and still
// undone. `extra` is one more promise, for trying out a date.
pub fn shortfall(
  promises: [Promise],
  extra: Promise?,
  calendar: Calendar,
  with_today: Bool,
  promise: Promise,
) -> Hours {
  claim result == lacking(joined(promises, extra), calendar, with_today, promise)

  (today, due) = (calendar.today, promise.due)
  first = promise.first_day(today)
  last = max(first, min(due, calendar.last_day()))

  // The work that she can first start today, tomorrow, and so on.
  var arrivals = List.filled(last - today + 1, Hours.units(0))
  for other in promises { add_arrival(edit arrivals, today, due, other) }
  if extra is some(other) { add_arrival(edit arrivals, today, due, other) }

  var undone: Hours = 0
  for days_on, arrived in arrivals {
    day = today + days_on
    hours = if day <= due { calendar.hours_on(day, with_today) } else { 0 }
    undone = max(0, undone + arrived - hours)
    if undone == 0 and day >= first { return 0 }
  }

  undone
}

fn add_arrival(edit arrivals: [Hours], today: Day, due: Day, promise: Promise) {
  days_on = promise.first_day(today) - today
  if promise.due <= due and days_on < arrivals.size { arrivals[days_on] += promise.hours_left }
}

// ## What that means

// She can first work on the quilt on `day`.
spec fn starts_on(promise: Promise, today: Day, day: Day) -> Bool {
  if promise.drop_off is some(drop_off) and drop_off >= today {
    day == drop_off + 1
  } else {
    day == today
  }
}

pub spec fn work_from(promise: Promise?, today: Day, due: Day, day: Day) -> Hours {
  if promise is some(it) and it.due <= due and starts_on(it, today, day) {
    it.hours_left
  } else {
    0
  }
}

// The work that's due by `due`, and that she can first start on `day`.
pub spec fn arriving(promises: [Promise], today: Day, due: Day, day: Day) -> Hours {
  promises.sum(promise => work_from(promise, today, due, day))
}

pub spec fn joined(promises: [Promise], extra: Promise?) -> [Promise] {
  if extra is some(promise) { promises + [promise] } else { promises }
}

// The backlog at the end of `day`. Hours after `due` are too late to count.
spec fn undone_after(
  promises: [Promise],
  calendar: Calendar,
  with_today: Bool,
  due: Day,
  day: Day,
) -> Hours {
  claim result >= 0

  if day < calendar.today { return 0 }
  before = undone_after(promises, calendar, with_today, due, day - 1)
  hours = if day <= due { hours_of(calendar, with_today, day) } else { 0 }
  max(0, before + arriving(promises, calendar.today, due, day) - hours)
}

spec fn hours_of(calendar: Calendar, with_today: Bool, day: Day) -> Hours {
  if day == calendar.today {
    return if with_today { calendar.left_today } else { 0 }
  }

  if calendar.today < day <= calendar.today + calendar.later_days.size {
    return calendar.later_days[day - calendar.today - 1]
  }

  0
}

// The hours that `promise` is short of, when `promises` has it and all the others.
pub spec fn lacking(
  promises: [Promise],
  calendar: Calendar,
  with_today: Bool,
  promise: Promise,
) -> Hours {
  first = max(calendar.today, if promise.drop_off is some(day) { day + 1 } else { calendar.today })
  last = max(first, min(promise.due, calendar.today + calendar.later_days.size))
  is_done = any day in first..=last {
    undone_after(promises, calendar, with_today, promise.due, day) == 0
  }

  if is_done {
    0
  } else {
    undone_after(promises, calendar, with_today, promise.due, last)
  }
}
