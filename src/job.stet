// A job is a quilt as the schedule sees it. What the quilt is, and what's said about it, are kept
// apart in private tables.
import time { Date }
import ../share/hours { JobHours, SessionHours }
import ./schedule { Day, Promise, Request }

pub type Stage =
  | requested
  | estimated(hours_left: JobHours)
  | promised(due: Date, hours_left: JobHours)
  | finished
  | collected
  | withdrawn

pub data Job {
  customer_id: Text,
  requested_at: Moment,
  wanted: Date,
  stage: Stage = :requested,
  has_unread_message: Bool = false,

  // The day by which its top will come, if its customer named one, until the top is checked in.
  drop_off: Date? = none,

  // Another that they've asked for. It may have lapsed, so read it with `new_drop_off`.
  asked_drop_off: Date? = none,
}

// A stretch of the quilter's work on one job.
pub data Session { day: Date, hours: SessionHours }

// Whether there's still quilting to be done.
pub fn Job.is_open(self) -> Bool { @stage is not (:finished | :collected | :withdrawn) }

// The drop-off day, for as long as the quilter is waiting for the top.
pub fn Job.awaited_on(self) -> Date? {
  if @is_open() { @drop_off } else { none }
}

pub fn Job.hours_left(self) -> JobHours? {
  match @stage {
    :estimated(hours_left) | :promised(_, hours_left) => hours_left
    else => none
  }
}

// The promised date, for as long as the promise is still to be kept.
pub fn Job.due(self) -> Date? {
  if @stage is :promised(due, _) { due } else { none }
}

// Its drop-off day has passed without a check-in.
pub fn Job.is_top_late(self, today: Day) -> Bool {
  @awaited_on() is some(day) and day.day_number() < today
}

// The drop-off day that a promised quilt would change to, if its customer accepted their offer.
pub fn Job.new_drop_off(self, today: Day) -> Date? {
  day = try @asked_drop_off
  if @due() is not none and @drop_off is not none and day.day_number() >= today {
    day
  } else {
    none
  }
}

// The drop-off day that its offers count on.
pub fn Job.offered_drop_off(self, today: Day) -> Date? {
  if @new_drop_off(today) is some(day) { day } else { @drop_off }
}

// Returns none while the top is late, which puts the promise on hold.
pub fn Job.promise(self, id: Str, today: Day) -> Promise? {
  // Every flag, offer and rule rests on this.
  spec is_on_hold = @drop_off is some(day) and day.day_number() < today
  claim result?.due == if is_on_hold { none } else { @due()?.day_number() }
  claim if result is some(it) {
    it.hours_left == @hours_left() and it.drop_off == @drop_off?.day_number()
  }

  if @is_top_late(today) { none } else { @promise_even_on_hold(id) }
}

// For showing a promise. Anything about hours needs `promise`.
pub fn Job.promise_even_on_hold(self, id: Str) -> Promise? {
  :promised(due, hours_left) = @stage else return none
  Promise { quilt_id: id, due: due.day_number(), hours_left, drop_off: @drop_off?.day_number() }
}

// Returns none unless the job can be given a date.
pub fn Job.request(self, id: Str, today: Day) -> Request? {
  // Every offer rests on this. A request for another day counts until that day has passed.
  spec is_asking = @due() is not none
    and @drop_off is not none
    and @asked_drop_off is some(asked)
    and asked.day_number() >= today
  spec day = if is_asking { @asked_drop_off?.day_number() } else { @drop_off?.day_number() }
  claim (result is none) == (@hours_left() is none or (day is some(named) and named < today))
  claim if result is some(it) {
    it.hours_left == @hours_left() and it.drop_off == day and it.held == @promise(id, today)
  }

  if @is_top_late(today) and @new_drop_off(today) is none { return none }
  Request {
    quilt_id: id,
    hours_left: try @hours_left(),
    drop_off: @offered_drop_off(today)?.day_number(),
    held: @promise(id, today),
  }
}
