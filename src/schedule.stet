// The quilter's calendar and her promises, and which of those are at risk.
//
// She works on whatever is due soonest among the tops that she has. backlog.stet says how short of
// hours that leaves a promise, and fitting.stet asks it which new dates fit.
import time
import ../share/hours { DayHours, Hours, JobHours }
import ./backlog { Basis, plus, lacking }

part fitting, lemmas/fitting

// A date, as its `day_number`.
pub type Day = Int

// `drop_off` is the day by which its top will come, or none if she has it.
pub data Promise {
  quilt_id: Text,
  due: Day,
  hours_left: JobHours,
  drop_off: time.DayNumber? = none,
}

// `later_days` has the quilter's hours for tomorrow, and for each day after it.
pub data Calendar { today: time.DayNumber, left_today: DayHours, later_days: List<DayHours> }

pub data Schedule { calendar: Calendar, promises: List<Promise> }

// The first day on which she can work on it.
pub fn Promise.first_day(self, today: Day) -> Day {
  if @drop_off is some(day) { max(today, day + 1) } else { today }
}

// The plan goes in this order. Of two that are due together, the one that's nearer done goes first.
pub fn Promise.turn(self) -> (Day, Int, Str) { (@due, @hours_left.units, @quilt_id[..]) }

pub fn Calendar.last_day(self) -> Day { @today + @later_days.size }

pub fn Calendar.hours_on(self, day: Day, basis: Basis = :flags) -> DayHours {
  if day == @today and basis is not :from_tomorrow { return @left_today }
  if @today < day <= @last_day() { @later_days[day - @today - 1] } else { 0 }
}

// The hours from tomorrow through `day`.
pub spec fn Calendar.hours_after_today(self, day: Day) -> Hours {
  @later_days[..max(0, min(day - @today, @later_days.size))].sum(hours => hours)
}

pub spec fn total_due(promises: [Promise], day: Day) -> Hours {
  promises.sum(promise => if promise.due <= day { promise.hours_left } else { 0 })
}

// How many hours one of its promises is short of, or 0 if it will be done in time.
pub fn Schedule.shortfall(self, promise: Promise, basis: Basis = :flags) -> Hours {
  claim result == lacking(@promises, @calendar, basis, promise)

  backlog.shortfall(@promises, none, @calendar, basis, promise)
}

pub fn Schedule.is_at_risk(self, promise: Promise) -> Bool {
  claim result == (lacking(@promises, @calendar, :flags, promise) > 0)

  // When she has every top, that's a matter of two sums.
  spec work = @promises.filter(it => it.due <= promise.due).sum(it => it.hours_left)
  spec days = min(promise.due - @calendar.today, @calendar.later_days.size)
  claim if promise.drop_off is none and @promises.all(it => it.drop_off is none) {
    if days < 0 {
      result == (work > 0)
    } else {
      result == (work > @calendar.left_today + @calendar.later_days[..days].sum(hours => hours))
    }
  }

  prove if promise.drop_off is none and @promises.all(it => it.drop_off is none) {
    lacking(@promises, @calendar, :flags, promise)
      == max(0, work - backlog.hours_until(@calendar, :flags, promise.due))
  } by {
    backlog.with_every_top_it_is_two_sums(@promises, @calendar, :flags, promise)
  }

  @shortfall(promise) > 0
}

// Every promise that's at risk, with the soonest first.
pub fn Schedule.at_risk(self) -> List<Promise> {
  claim is_permutation(result, @promises.filter(promise => @is_at_risk(promise)))

  @promises.filter(promise => @is_at_risk(promise)).sorted_by(promise => promise.due)
}
