// Decides which dates fit, and which promises are at risk.
//
// The quilter works in order of due date. So a promise is kept if all the work that's due by its
// day is no more than the hours that she has until then, and everything here compares those two.
import time
import ../share/hours { DayHours, Hours, JobHours }

// A date, as its `day_number`.
pub type Day = Int

pub data Promise { quilt_id: Text, due: Day, hours_left: JobHours }

// `later_days` has the quilter's hours for tomorrow, and for each day after it.
pub data Calendar { today: time.DayNumber, left_today: DayHours, later_days: List<DayHours> }

pub data Schedule { calendar: Calendar, promises: List<Promise> }

// A quilt that's looking for a date. `held` is the one that it has been promised already, if any.
pub data Request { quilt_id: Text, hours_left: JobHours, held: Day? = none }

pub fn Calendar.last_day(self) -> Day { @today + @later_days.size }

// The hours from tomorrow through `day`.
pub fn Calendar.hours_after_today(self, day: Day) -> Hours {
  @later_days[..day.clamp(@today, @last_day()) - @today].sum(hours => hours)
}

// The hours from now through `day`. There are none for a day that has passed.
pub fn Calendar.hours_until(self, day: Day) -> Hours {
  if day < @today { 0 } else { @left_today + @hours_after_today(day) }
}

pub fn total_due(promises: [Promise], day: Day) -> Hours {
  promises.sum(promise => if promise.due <= day { promise.hours_left } else { 0 })
}

fn Schedule.work_due_by(self, day: Day) -> Hours { total_due(@promises, day) }

// How many more hours it would take to keep every promise that's due by `day`.
pub fn Schedule.shortfall(self, day: Day) -> Hours {
  max(0, @work_due_by(day) - @calendar.hours_until(day))
}

pub fn Schedule.is_at_risk(self, promise: Promise) -> Bool {
  // The other claims here share their sums with the code, so this one spells them out afresh.
  spec work = @promises.filter(it => it.due <= promise.due).sum(it => it.hours_left)
  spec days = min(promise.due - @calendar.today, @calendar.later_days.size)
  claim if days < 0 {
    result == (work > 0)
  } else {
    result == (work > @calendar.left_today + @calendar.later_days[..days].sum(hours => hours))
  }

  @shortfall(promise.due) > 0
}

// Every promise that's at risk, with the soonest first.
pub fn Schedule.at_risk(self) -> List<Promise> {
  claim is_permutation(result, @promises.filter(promise => @is_at_risk(promise)))

  @promises.filter(promise => @is_at_risk(promise)).sorted_by(promise => promise.due)
}

// ## Finding a date
// These are asked of a schedule that has only the other quilts' promises.

// Today's hours are left out, since there's no telling how much of today is left.
fn Schedule.has_room(self, hours: JobHours, by: Day) -> Bool {
  @work_due_by(by) + hours <= @calendar.hours_after_today(by)
}

// Whether `promise` can't afford to have the quilt put ahead of it. One that's behind the date that
// the quilt holds is waiting for it already, and loses nothing.
fn Schedule.must_stay_ahead(self, promise: Promise, request: Request) -> Bool {
  is_behind_already = request.held is some(held) and held < promise.due
  not is_behind_already and not @has_room(request.hours_left, promise.due)
}

pub fn Schedule.fits(self, request: Request, day: Day) -> Bool {
  claim never panics

  @calendar.today < day <= @calendar.last_day()
    and @has_room(request.hours_left, day)
    and @promises.all(promise => promise.due < day or not @must_stay_ahead(promise, request))
}

// Returns the first day that fits, from `wanted` on, or none if the calendar has none.
pub fn Schedule.earliest_fit(self, request: Request, wanted: Day) -> Day? {
  claim if result is some(found) { wanted <= found and @fits(request, found) }
  claim every day: Day {
    if wanted <= day and @fits(request, day) { result is some(found) and found <= day }
  }

  // Trying `fits` on each day would ask about every promise hundreds of times.
  var first = max(wanted, @calendar.today + 1)
  for done, promise in @promises {
    invariant every earlier in @promises[..done] {
      earlier.due < first or not @must_stay_ahead(earlier, request)
    }

    if promise.due >= first and @must_stay_ahead(promise, request) { first = promise.due + 1 }
  }

  for day in first..=@calendar.last_day() {
    if @has_room(request.hours_left, day) { return day }
  }

  none
}

// ## What's proved about a date that fits

// The hours that are lacking by day `by`, if the quilt joins the others with that `due` date.
spec fn Schedule.shortfall_with(self, request: Request, due: Day?, by: Day) -> Hours {
  own = if due is some(day) and day <= by { request.hours_left } else { 0 }
  max(0, @work_due_by(by) + own - @calendar.hours_until(by))
}

pub proof fn a_date_that_fits_harms_nobody(others: Schedule, request: Request, day: Day) {
  require others.fits(request, day)

  // The quilt itself will be on time.
  claim others.shortfall_with(request, day, day) == 0

  // No other promise becomes late, and one that's short of hours already gets no shorter.
  claim every promise in others.promises {
    others.shortfall_with(request, day, promise.due)
      <= others.shortfall_with(request, request.held, promise.due)
  }
}

// A new quilt is only refused a date if it, or a promise that it would go ahead of, would then be
// short of hours. That's with none of today's.
pub proof fn a_harmless_date_fits(others: Schedule, request: Request, day: Day) {
  require request.held is none and others.calendar.left_today == 0
  require others.calendar.today < day <= others.calendar.last_day()
  require others.shortfall_with(request, day, day) == 0
  require every promise in others.promises {
    promise.due < day or others.shortfall_with(request, day, promise.due) == 0
  }

  claim others.fits(request, day)
}

// As `shortfall_with`, if she does no more work today.
spec fn Schedule.shortfall_from_tomorrow(self, request: Request, due: Day?, by: Day) -> Hours {
  own = if due is some(day) and day <= by { request.hours_left } else { 0 }
  max(0, @work_due_by(by) + own - @calendar.hours_after_today(by))
}

// For any quilt, whether or not it holds a date, and whatever is left of today.
pub proof fn a_date_is_only_refused_for_harm(others: Schedule, request: Request, day: Day) {
  require others.calendar.today < day <= others.calendar.last_day()

  spec is_on_time = others.shortfall_from_tomorrow(request, day, day) == 0
  spec makes_none_shorter = every promise in others.promises {
    others.shortfall_from_tomorrow(request, day, promise.due)
      <= others.shortfall_from_tomorrow(request, request.held, promise.due)
  }

  // If there isn't time for all that's due on the day that it holds, going first would make it the
  // others who are late, though the sums wouldn't show that.
  spec jumps_no_tie = every promise in others.promises {
    if request.held == promise.due and day < promise.due {
      others.shortfall_from_tomorrow(request, day, promise.due) == 0
    }
  }

  claim others.fits(request, day) == (is_on_time and makes_none_shorter and jumps_no_tie)
}
