// Decides which dates fit, and which promises are at risk.
//
// The quilter works on whatever is due soonest among the tops that she has. backlog.stet says how
// short of hours that leaves a promise, and everything here asks it.
import time
import ../share/hours { DayHours, Hours, JobHours }
import ./backlog { joined, lacking }

// A date, as its `day_number`.
pub type Day = Int

// `drop_off` is the day by which its top will come, or none if she has it.
pub data Promise {
  quilt_id: Text,
  due: Day,
  hours_left: JobHours,
  drop_off: time.DayNumber? = none,
}

// `later_days` has the quilter's hours for tomorrow, and for each day after it.
pub data Calendar { today: time.DayNumber, left_today: DayHours, later_days: List<DayHours> }

pub data Schedule { calendar: Calendar, promises: List<Promise> }

// A quilt that's looking for a date. `held` is the promise that it would give up, if any.
pub data Request {
  quilt_id: Text,
  hours_left: JobHours,
  drop_off: time.DayNumber? = none,
  held: Promise? = none,
}

// The first day on which she can work on it.
pub fn Promise.first_day(self, today: Day) -> Day {
  if @drop_off is some(day) { max(today, day + 1) } else { today }
}

pub fn Request.promised_for(self, due: Day) -> Promise {
  Promise { quilt_id: @quilt_id, due, hours_left: @hours_left, drop_off: @drop_off }
}

pub fn Calendar.last_day(self) -> Day { @today + @later_days.size }

pub fn Calendar.hours_on(self, day: Day, with_today: Bool = true) -> DayHours {
  if day == @today and with_today { return @left_today }
  if @today < day <= @last_day() { @later_days[day - @today - 1] } else { 0 }
}

// The hours from tomorrow through `day`.
pub spec fn Calendar.hours_after_today(self, day: Day) -> Hours {
  @later_days[..max(0, min(day - @today, @later_days.size))].sum(hours => hours)
}

pub spec fn total_due(promises: [Promise], day: Day) -> Hours {
  promises.sum(promise => if promise.due <= day { promise.hours_left } else { 0 })
}

// How many hours one of its promises is short of, or 0 if it will be done in time.
pub fn Schedule.shortfall(self, promise: Promise, with_today: Bool = true) -> Hours {
  claim result == lacking(@promises, @calendar, with_today, promise)

  backlog.shortfall(@promises, none, @calendar, with_today, promise)
}

pub fn Schedule.is_at_risk(self, promise: Promise) -> Bool {
  claim result == (lacking(@promises, @calendar, true, promise) > 0)

  // When she has every top, that's a matter of two sums.
  spec work = @promises.filter(it => it.due <= promise.due).sum(it => it.hours_left)
  spec days = min(promise.due - @calendar.today, @calendar.later_days.size)
  claim if promise.drop_off is none and @promises.all(it => it.drop_off is none) {
    if days < 0 {
      result == (work > 0)
    } else {
      result == (work > @calendar.left_today + @calendar.later_days[..days].sum(hours => hours))
    }
  }

  @shortfall(promise) > 0
}

// Every promise that's at risk, with the soonest first.
pub fn Schedule.at_risk(self) -> List<Promise> {
  claim is_permutation(result, @promises.filter(promise => @is_at_risk(promise)))

  @promises.filter(promise => @is_at_risk(promise)).sorted_by(promise => promise.due)
}

// ## Finding a date
// These are asked of a schedule that has only the other quilts' promises.

// Today's hours are left out, since there's no telling how much of today is left.
fn Schedule.has_room(self, request: Request, by: Day) -> Bool {
  own = request.promised_for(by)
  backlog.shortfall(@promises, own, @calendar, false, own) == 0
}

// Whether `promise` would become short, or shorter, if the quilt were put ahead of it. Any date up
// to its own comes to the same. One that's behind the date that the quilt holds is waiting for it
// already, but one that shares that date isn't.
fn Schedule.must_stay_ahead(self, promise: Promise, request: Request) -> Bool {
  ahead = request.promised_for(promise.due)
  waited_for = if request.held is some(held) and held.due < promise.due { some(held) } else { none }
  [false, true].any(with_today => {
    short = backlog.shortfall(@promises, ahead, @calendar, with_today, promise)
    short > 0 and short > backlog.shortfall(@promises, waited_for, @calendar, with_today, promise)
  })
}

pub fn Schedule.fits(self, request: Request, day: Day) -> Bool {
  claim never panics

  @calendar.today < day <= @calendar.last_day()
    and @has_room(request, day)
    and @promises.all(promise => promise.due < day or not @must_stay_ahead(promise, request))
}

// Returns the first day that fits, from `wanted` on, or none if the calendar has none.
pub fn Schedule.earliest_fit(self, request: Request, wanted: Day) -> Day? {
  claim if result is some(found) { wanted <= found and @fits(request, found) }
  claim every day: Day {
    if wanted <= day and @fits(request, day) { result is some(found) and found <= day }
  }

  // Trying `fits` on each day would ask about every promise hundreds of times.
  var first = max(wanted, @calendar.today + 1)
  for done, promise in @promises {
    invariant every earlier in @promises[..done] {
      earlier.due < first or not @must_stay_ahead(earlier, request)
    }

    if promise.due >= first and @must_stay_ahead(promise, request) { first = promise.due + 1 }
  }

  for day in first..=@calendar.last_day() {
    if @has_room(request, day) { return day }
  }

  none
}

// ## What's proved about a date that fits

// The hours that `promise` is short of, if the quilt joins the others with the promise `own`.
pub spec fn Schedule.shortfall_with(
  self,
  own: Promise?,
  with_today: Bool,
  promise: Promise,
) -> Hours {
  lacking(joined(@promises, own), @calendar, with_today, promise)
}

// What it means for a date to fit, both with today's hours and without them.
pub spec fn Schedule.is_harmless(self, request: Request, day: Day) -> Bool {
  own = request.promised_for(day)
  every with_today: Bool {
    is_on_time = @shortfall_with(own, with_today, own) == 0
    makes_none_shorter = every other in @promises {
      @shortfall_with(own, with_today, other) <= @shortfall_with(request.held, with_today, other)
    }

    // If there isn't time for all that's due on the day that it holds, going first would make it
    // the others who are late, though their shortfall wouldn't show that.
    jumps_no_tie = every other in @promises {
      if request.held?.due == other.due and day <= other.due {
        @shortfall_with(own, with_today, other) <= @shortfall_with(none, with_today, other)
      }
    }

    is_on_time and makes_none_shorter and jumps_no_tie
  }
}

pub proof fn a_date_that_fits_harms_nobody(others: Schedule, request: Request, day: Day) {
  require others.fits(request, day)
  claim others.is_harmless(request, day)
}

// For any quilt, whether or not it holds a date, and whatever is left of today.
pub proof fn a_date_is_only_refused_for_harm(others: Schedule, request: Request, day: Day) {
  require others.calendar.today < day <= others.calendar.last_day()
  claim others.fits(request, day) == others.is_harmless(request, day)
}

// When she has every top, a date fits if there are hours from tomorrow for all that's due by then,
// and by each promise that it goes ahead of.
pub proof fn with_no_drop_offs_sums_decide(others: Schedule, request: Request, day: Day) {
  require others.calendar.today < day <= others.calendar.last_day()
  require request.drop_off is none and others.promises.all(it => it.drop_off is none)
  require if request.held is some(held) { held == request.promised_for(held.due) }

  claim others.fits(request, day)
    == (others.sums_allow(request, day) and every other in others.promises {
      if day <= other.due <= (request.held?.due else other.due) {
        others.sums_allow(request, other.due)
      }
    })
}

spec fn Schedule.sums_allow(self, request: Request, by: Day) -> Bool {
  total_due(@promises, by) + request.hours_left <= @calendar.hours_after_today(by)
}
