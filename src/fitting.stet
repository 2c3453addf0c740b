// Decides which dates fit a quilt, and finds the earliest.
part of schedule

// A quilt that's looking for a date. `held` is the promise that it would give up, if any.
pub data Request {
  quilt_id: Text,
  hours_left: JobHours,
  drop_off: time.DayNumber? = none,
  held: Promise? = none,
}

pub fn Request.promised_for(self, due: Day) -> Promise {
  Promise { quilt_id: @quilt_id, due, hours_left: @hours_left, drop_off: @drop_off }
}

// ## What it means for a date to fit

// It's in the calendar, and fits however the hours are counted.
pub spec fn fits_among(others: [Promise], calendar: Calendar, request: Request, day: Day) -> Bool {
  calendar.today < day <= calendar.today + calendar.later_days.size
    and every basis: Basis { fits_on_basis(others, calendar, basis, request, day) }
}

pub spec fn fits_on_basis(
  others: [Promise],
  calendar: Calendar,
  basis: Basis,
  request: Request,
  day: Day,
) -> Bool {
  own = request.promised_for(day)
  (before, after) = (plus(others, request.held), plus(others, own))
  is_on_time = lacking(after, calendar, basis, own) == 0
  harms_none = every other in others {
    lacking(after, calendar, basis, other) <= lacking(before, calendar, basis, other)
  }

  // If there isn't time for all that's due on the day that it holds, going first would make it the
  // others who are late, though their shortfall wouldn't show that.
  jumps_no_tie = every other in others {
    if request.held?.due == other.due and day <= other.due {
      lacking(after, calendar, basis, other) <= lacking(others, calendar, basis, other)
    }
  }

  is_on_time and harms_none and jumps_no_tie
}

// ## Finding such a date
// These are asked of a schedule that has only the other quilts' promises.

pub fn Schedule.fits(self, request: Request, day: Day) -> Bool {
  claim result == fits_among(@promises, @calendar, request, day)
  claim never panics

  proof time_and_harm_decide(self, request, day)
  @calendar.today < day <= @calendar.last_day()
    and @would_be_on_time(request, day)
    and @promises.all(promise => not @would_harm(promise, request, day))
}

// Returns the first day that fits, from `wanted` on, or none if the calendar has none.
pub fn Schedule.earliest_fit(self, request: Request, wanted: Day) -> Day? {
  claim if result is some(found) {
    wanted <= found and fits_among(@promises, @calendar, request, found)
  }

  claim every day: Day {
    if wanted <= day and fits_among(@promises, @calendar, request, day) {
      result is some(found) and found <= day
    }
  }

  prove every day: Day {
    fits_among(@promises, @calendar, request, day) == @is_on_time_and_harms_none(request, day)
  } by {
    time_and_harm_decide(self, request, day)
  }

  // Trying `fits` on each day would ask about every promise hundreds of times.
  var first = max(wanted, @calendar.today + 1)
  for done, promise in @promises {
    invariant every earlier in @promises[..done] {
      every day: Day { day < first or not @is_harmed(earlier, request, day) }
    }

    invariant every day in wanted..first { not @is_on_time_and_harms_none(request, day) }

    // Every date before the promise's own comes to the same.
    proof a_later_date_is_no_worse(self, promise, request)
    if @would_harm(promise, request, first) {
      first = if @would_harm(promise, request, promise.due) { promise.due + 1 } else { promise.due }
    }
  }

  for day in first..=@calendar.last_day() {
    invariant every earlier in first..day { not @is_on_time(request, earlier) }

    if @would_be_on_time(request, day) { return day }
  }

  none
}

// Today's hours are left out, since there's no telling how much of today is left.
fn Schedule.would_be_on_time(self, request: Request, by: Day) -> Bool {
  claim result == @is_on_time(request, by)

  own = request.promised_for(by)
  backlog.shortfall(@promises, own, @calendar, :from_tomorrow, own) == 0
}

// Whether `promise` would become short or shorter, or fall behind or further behind in the plan, if
// the quilt were promised for `day`.
fn Schedule.would_harm(self, promise: Promise, request: Request, day: Day) -> Bool {
  claim result == @is_harmed(promise, request, day)

  proof going_after_is_harmless(self, promise, request, day)
  if day > promise.due { return false }
  (own, already) = (request.promised_for(day), request.ahead_of(promise))
  if already is some(held) and held.drop_off == own.drop_off and held.hours_left == own.hours_left {
    proof staying_ahead_is_harmless(self, held, own, promise)
    return false
  }

  proof from_tomorrow_is_enough(self, own, promise)
  from_tomorrow = backlog.shortfall(@promises, own, @calendar, :from_tomorrow, promise)
  if from_tomorrow == 0 { return false }
  from_tomorrow > backlog.shortfall(@promises, already, @calendar, :from_tomorrow, promise)
    or backlog.shortfall(@promises, own, @calendar, :flags, promise)
      > backlog.shortfall(@promises, already, @calendar, :flags, promise)
    or backlog.shortfall(@promises, own, @calendar, :plan, promise)
      > backlog.shortfall(@promises, already, @calendar, :plan, promise)
}

// What the quilt holds, if `promise` is waiting for it already. One that shares its date isn't, so
// jumping a tie counts as harm.
fn Request.ahead_of(self, promise: Promise) -> Promise? {
  if @held is some(held) and held.due < promise.due { held } else { none }
}
