// Decides which dates fit, and which promises are at risk.
//
// The quilter works on whatever is due soonest among the tops that she has. backlog.stet says how
// short of hours that leaves a promise, and everything here asks it.
import time
import ../share/hours { DayHours, Hours, JobHours }
import ./backlog { Basis, plus, lacking }

// A date, as its `day_number`.
pub type Day = Int

// `drop_off` is the day by which its top will come, or none if she has it.
pub data Promise {
  quilt_id: Text,
  due: Day,
  hours_left: JobHours,
  drop_off: time.DayNumber? = none,
}

// `later_days` has the quilter's hours for tomorrow, and for each day after it.
pub data Calendar { today: time.DayNumber, left_today: DayHours, later_days: List<DayHours> }

pub data Schedule { calendar: Calendar, promises: List<Promise> }

// A quilt that's looking for a date. `held` is the promise that it would give up, if any.
pub data Request {
  quilt_id: Text,
  hours_left: JobHours,
  drop_off: time.DayNumber? = none,
  held: Promise? = none,
}

// The first day on which she can work on it.
pub fn Promise.first_day(self, today: Day) -> Day {
  if @drop_off is some(day) { max(today, day + 1) } else { today }
}

// The plan goes in this order. Of two that are due together, the one that's nearer done goes first.
pub fn Promise.turn(self) -> (Day, Int, Str) { (@due, @hours_left.units, @quilt_id[..]) }

pub fn Request.promised_for(self, due: Day) -> Promise {
  Promise { quilt_id: @quilt_id, due, hours_left: @hours_left, drop_off: @drop_off }
}

pub fn Calendar.last_day(self) -> Day { @today + @later_days.size }

pub fn Calendar.hours_on(self, day: Day, basis: Basis = :flags) -> DayHours {
  if day == @today and basis is not :from_tomorrow { return @left_today }
  if @today < day <= @last_day() { @later_days[day - @today - 1] } else { 0 }
}

// The hours from tomorrow through `day`.
pub spec fn Calendar.hours_after_today(self, day: Day) -> Hours {
  @later_days[..max(0, min(day - @today, @later_days.size))].sum(hours => hours)
}

pub spec fn total_due(promises: [Promise], day: Day) -> Hours {
  promises.sum(promise => if promise.due <= day { promise.hours_left } else { 0 })
}

// How many hours one of its promises is short of, or 0 if it will be done in time.
pub fn Schedule.shortfall(self, promise: Promise, basis: Basis = :flags) -> Hours {
  claim result == lacking(@promises, @calendar, basis, promise)

  backlog.shortfall(@promises, none, @calendar, basis, promise)
}

pub fn Schedule.is_at_risk(self, promise: Promise) -> Bool {
  claim result == (lacking(@promises, @calendar, :flags, promise) > 0)

  // When she has every top, that's a matter of two sums.
  spec work = @promises.filter(it => it.due <= promise.due).sum(it => it.hours_left)
  spec days = min(promise.due - @calendar.today, @calendar.later_days.size)
  claim if promise.drop_off is none and @promises.all(it => it.drop_off is none) {
    if days < 0 {
      result == (work > 0)
    } else {
      result == (work > @calendar.left_today + @calendar.later_days[..days].sum(hours => hours))
    }
  }

  prove if promise.drop_off is none and @promises.all(it => it.drop_off is none) {
    lacking(@promises, @calendar, :flags, promise)
      == max(0, work - backlog.hours_until(@calendar, :flags, promise.due))
  } by {
    backlog.with_every_top_it_is_two_sums(@promises, @calendar, :flags, promise)
  }

  @shortfall(promise) > 0
}

// Every promise that's at risk, with the soonest first.
pub fn Schedule.at_risk(self) -> List<Promise> {
  claim is_permutation(result, @promises.filter(promise => @is_at_risk(promise)))

  @promises.filter(promise => @is_at_risk(promise)).sorted_by(promise => promise.due)
}

// ## Finding a date
// These are asked of a schedule that has only the other quilts' promises.

// Today's hours are left out, since there's no telling how much of today is left.
fn Schedule.would_be_on_time(self, request: Request, by: Day) -> Bool {
  claim result == @is_on_time(request, by)

  own = request.promised_for(by)
  backlog.shortfall(@promises, own, @calendar, :from_tomorrow, own) == 0
}

// Whether `promise` would become short or shorter, or fall behind or further behind in the plan, if
// the quilt were promised for `day`.
fn Schedule.would_harm(self, promise: Promise, request: Request, day: Day) -> Bool {
  claim result == @is_harmed(promise, request, day)

  proof going_after_is_harmless(self, promise, request, day)
  if day > promise.due { return false }
  (own, already) = (request.promised_for(day), request.ahead_of(promise))
  if already is some(held) and held.drop_off == own.drop_off and held.hours_left == own.hours_left {
    proof staying_ahead_is_harmless(self, held, own, promise)
    return false
  }

  proof from_tomorrow_is_enough(self, own, promise)
  from_tomorrow = backlog.shortfall(@promises, own, @calendar, :from_tomorrow, promise)
  if from_tomorrow == 0 { return false }
  from_tomorrow > backlog.shortfall(@promises, already, @calendar, :from_tomorrow, promise)
    or backlog.shortfall(@promises, own, @calendar, :flags, promise)
      > backlog.shortfall(@promises, already, @calendar, :flags, promise)
    or backlog.shortfall(@promises, own, @calendar, :plan, promise)
      > backlog.shortfall(@promises, already, @calendar, :plan, promise)
}

// What the quilt holds, if `promise` is waiting for it already. One that shares its date isn't, so
// jumping a tie counts as harm.
fn Request.ahead_of(self, promise: Promise) -> Promise? {
  if @held is some(held) and held.due < promise.due { held } else { none }
}

pub fn Schedule.fits(self, request: Request, day: Day) -> Bool {
  claim result == fits_among(@promises, @calendar, request, day)
  claim never panics

  proof time_and_harm_decide(self, request, day)
  @calendar.today < day <= @calendar.last_day()
    and @would_be_on_time(request, day)
    and @promises.all(promise => not @would_harm(promise, request, day))
}

// Returns the first day that fits, from `wanted` on, or none if the calendar has none.
pub fn Schedule.earliest_fit(self, request: Request, wanted: Day) -> Day? {
  claim if result is some(found) {
    wanted <= found and fits_among(@promises, @calendar, request, found)
  }

  claim every day: Day {
    if wanted <= day and fits_among(@promises, @calendar, request, day) {
      result is some(found) and found <= day
    }
  }

  prove every day: Day {
    fits_among(@promises, @calendar, request, day) == @is_on_time_and_harms_none(request, day)
  } by {
    time_and_harm_decide(self, request, day)
  }

  // Trying `fits` on each day would ask about every promise hundreds of times.
  var first = max(wanted, @calendar.today + 1)
  for done, promise in @promises {
    invariant every earlier in @promises[..done] {
      every day: Day { day < first or not @is_harmed(earlier, request, day) }
    }

    invariant every day in wanted..first { not @is_on_time_and_harms_none(request, day) }

    // Every date before the promise's own comes to the same.
    proof a_later_date_is_no_worse(self, promise, request)
    if @would_harm(promise, request, first) {
      first = if @would_harm(promise, request, promise.due) { promise.due + 1 } else { promise.due }
    }
  }

  for day in first..=@calendar.last_day() {
    invariant every earlier in first..day { not @is_on_time(request, earlier) }

    if @would_be_on_time(request, day) { return day }
  }

  none
}

// ## What's proved about a date that fits

// What it means for a date to fit, however the hours are counted.
pub spec fn fits_among(others: [Promise], calendar: Calendar, request: Request, day: Day) -> Bool {
  calendar.today < day <= calendar.today + calendar.later_days.size
    and every basis: Basis { fits_on_basis(others, calendar, basis, request, day) }
}

pub spec fn fits_on_basis(
  others: [Promise],
  calendar: Calendar,
  basis: Basis,
  request: Request,
  day: Day,
) -> Bool {
  own = request.promised_for(day)
  (before, after) = (plus(others, request.held), plus(others, own))
  is_on_time = lacking(after, calendar, basis, own) == 0
  harms_none = every other in others {
    lacking(after, calendar, basis, other) <= lacking(before, calendar, basis, other)
  }

  // If there isn't time for all that's due on the day that it holds, going first would make it the
  // others who are late, though their shortfall wouldn't show that.
  jumps_no_tie = every other in others {
    if request.held?.due == other.due and day <= other.due {
      lacking(after, calendar, basis, other) <= lacking(others, calendar, basis, other)
    }
  }

  is_on_time and harms_none and jumps_no_tie
}

// The hours that `promise` is short of, if the quilt joins the others with the promise `own`.
spec fn Schedule.shortfall_with(self, own: Promise?, basis: Basis, promise: Promise) -> Hours {
  lacking(plus(@promises, own), @calendar, basis, promise)
}

spec fn Schedule.is_on_time(self, request: Request, by: Day) -> Bool {
  @shortfall_with(request.promised_for(by), :from_tomorrow, request.promised_for(by)) == 0
}

spec fn Schedule.is_harmed(self, promise: Promise, request: Request, day: Day) -> Bool {
  (own, already) = (request.promised_for(day), request.ahead_of(promise))
  any basis: Basis {
    @shortfall_with(own, basis, promise) > @shortfall_with(already, basis, promise)
  }
}

spec fn Schedule.is_on_time_and_harms_none(self, request: Request, day: Day) -> Bool {
  @calendar.today < day <= @calendar.today + @calendar.later_days.size
    and @is_on_time(request, day)
    and every other in @promises { not @is_harmed(other, request, day) }
}

// For any quilt, whether or not it holds a date, and whatever is left of today.
proof fn time_and_harm_decide(others: Schedule, request: Request, day: Day) {
  claim others.is_on_time_and_harms_none(request, day)
    == fits_among(others.promises, others.calendar, request, day)

  // Neither the new promise nor the held one matters to another, except by being ahead of it.
  own = request.promised_for(day)
  from_tomorrow_is_enough(others, own, own)
  prove every basis: Basis, other: Promise {
    goes_by_order(others.promises, others.calendar, own, basis, other)
      and if request.held is some(held) {
        goes_by_order(others.promises, others.calendar, held, basis, other)
      }
  } by {
    only_order_matters(others.promises, others.calendar, own, basis, other)
    if request.held is some(held) {
      only_order_matters(others.promises, others.calendar, held, basis, other)
    }
  }
}

proof fn going_after_is_harmless(others: Schedule, promise: Promise, request: Request, day: Day) {
  claim day <= promise.due or not others.is_harmed(promise, request, day)

  own = request.promised_for(day)
  prove every basis: Basis {
    goes_by_order(others.promises, others.calendar, own, basis, promise)
      and if request.held is some(held) {
        goes_by_order(others.promises, others.calendar, held, basis, promise)
      }
  } by {
    only_order_matters(others.promises, others.calendar, own, basis, promise)
    if request.held is some(held) {
      only_order_matters(others.promises, others.calendar, held, basis, promise)
    }
  }
}

// The quilt brings the same work with either date, and `promise` waits for all of it with `held`.
proof fn staying_ahead_is_harmless(
  others: Schedule,
  held: Promise,
  moved: Promise,
  promise: Promise,
) {
  require held.due < promise.due
  require held.drop_off == moved.drop_off and held.hours_left == moved.hours_left
  claim every basis: Basis {
    others.shortfall_with(moved, basis, promise) <= others.shortfall_with(held, basis, promise)
  } by {
    (before, after) = (plus(others.promises, held), plus(others.promises, moved))
    backlog.less_work_is_no_worse(after, before, others.calendar, basis, promise)
  }
}

// A date that harms `promise` would also do so if it were any day before the promise's own.
proof fn a_later_date_is_no_worse(others: Schedule, promise: Promise, request: Request) {
  claim every day: Day, sooner: Day {
    if others.is_harmed(promise, request, day) {
      day <= promise.due and (sooner >= promise.due or others.is_harmed(promise, request, sooner))
    }
  } by {
    going_after_is_harmless(others, promise, request, day)
    if sooner < promise.due {
      staying_ahead_is_harmless(
        others,
        request.promised_for(sooner),
        request.promised_for(day),
        promise,
      )
    }
  }
}

proof fn from_tomorrow_is_enough(others: Schedule, own: Promise, promise: Promise) {
  claim every basis: Basis {
    others.shortfall_with(own, basis, promise)
      <= others.shortfall_with(own, :from_tomorrow, promise)
  } by {
    backlog.from_tomorrow_is_the_worst(plus(others.promises, own), others.calendar, basis, promise)
  }
}

// A quilt that's due after `other` makes no difference to it. One that isn't can only make it
// shorter.
pub spec fn goes_by_order(
  others: [Promise],
  calendar: Calendar,
  own: Promise,
  basis: Basis,
  other: Promise,
) -> Bool {
  short = lacking(plus(others, own), calendar, basis, other)
  alone = lacking(others, calendar, basis, other)
  if own.due > other.due { short == alone } else { short >= alone }
}

pub proof fn only_order_matters(
  others: [Promise],
  calendar: Calendar,
  own: Promise,
  basis: Basis,
  other: Promise,
) {
  claim goes_by_order(others, calendar, own, basis, other)

  all = plus(others, own)
  backlog.less_work_is_no_worse(others, all, calendar, basis, other)
  if own.due > other.due {
    backlog.less_work_is_no_worse(all, others, calendar, basis, other)
  }
}

// When she has every top, a date fits if there are hours from tomorrow for all that's due by then,
// and by each promise that it goes ahead of.
pub proof fn with_no_drop_offs_sums_decide(others: Schedule, request: Request, day: Day) {
  require others.calendar.today < day <= others.calendar.last_day()
  require request.drop_off is none and others.promises.all(it => it.drop_off is none)
  require if request.held is some(held) { held == request.promised_for(held.due) }

  claim fits_among(others.promises, others.calendar, request, day)
    == (others.sums_allow(request, day) and every other in others.promises {
      if day <= other.due <= (request.held?.due else other.due) {
        others.sums_allow(request, other.due)
      }
    })

  // Each shortfall that's compared is then a difference of two sums.
  own = request.promised_for(day)
  time_and_harm_decide(others, request, day)
  two_sums(others, own, own)
  prove every other in others.promises {
    others.is_harmed(other, request, day)
      == (day <= other.due
        and request.ahead_of(other) is none
        and not others.sums_allow(request, other.due))
  } by {
    going_after_is_harmless(others, other, request, day)
    from_tomorrow_is_enough(others, own, other)
    if request.ahead_of(other) is some(held) { staying_ahead_is_harmless(others, held, own, other) }
    two_sums(others, own, other)
    two_sums(others, none, other)
  }
}

proof fn two_sums(others: Schedule, own: Promise?, promise: Promise) {
  require promise.drop_off is none
    and own?.drop_off is none
    and others.promises.all(it => it.drop_off is none)

  spec more = if own is some(it) and it.due <= promise.due { it.hours_left } else { 0 }
  claim others.shortfall_with(own, :from_tomorrow, promise) == max(
    0,
    total_due(others.promises, promise.due)
      + more
      - backlog.hours_until(others.calendar, :from_tomorrow, promise.due),
  )

  backlog.with_every_top_it_is_two_sums(
    plus(others.promises, own),
    others.calendar,
    :from_tomorrow,
    promise,
  )
}

spec fn Schedule.sums_allow(self, request: Request, by: Day) -> Bool {
  total_due(@promises, by) + request.hours_left <= @calendar.hours_after_today(by)
}
