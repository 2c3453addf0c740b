import random
import ./model { Few, calendar_of, crowded, is_set_back_in_tie, played_shortfall }

// Today is day 0, and there are four hours on each of the next ten days.
fn steady(promises: List<Promise>, left_today: DayHours = 0) -> Schedule {
  Schedule { calendar: Calendar { today: 0, left_today, later_days: List.filled(10, 4) }, promises }
}

fn promise_for(due: Day, hours_left: JobHours) -> Promise {
  Promise { quilt_id: "due on {due}", due, hours_left }
}

fn request_for(hours_left: JobHours, held: Day? = none) -> Request {
  Request {
    quilt_id: "new",
    hours_left,
    held: held.map(due => Promise { quilt_id: "new", due, hours_left }),
  }
}

test "the wanted day is offered if it fits, and otherwise the first that does" {
  expect steady([]).earliest_fit(request_for(8), 5) == 5
  expect steady([]).earliest_fit(request_for(8), 1) == 2
  expect steady([]).earliest_fit(request_for(8.1), 1) == 3
  expect steady([]).earliest_fit(request_for(1), -30) == 1
  expect steady([]).earliest_fit(request_for(40), 1) == 10
  expect steady([]).earliest_fit(request_for(40.1), 1) is none
  expect steady([]).earliest_fit(request_for(1), 11) is none
}

test "a rush goes ahead of a promise only if that has the hours to spare" {
  booked = steady([promise_for(5, 16)])
  expect booked.earliest_fit(request_for(4), 1) == 1
  expect booked.earliest_fit(request_for(4.1), 1) == 6
}

test "nothing goes ahead of a promise that's at risk, however far off it is" {
  expect steady([promise_for(8, 33)]).earliest_fit(request_for(0.1), 1) == 9
}

test "today's hours can save a promise, but aren't offered" {
  booked = steady([promise_for(1, 7)], left_today: 3)
  expect not booked.is_at_risk(booked.promises[0])
  expect steady([], left_today: 8).earliest_fit(request_for(6), 1) == 2
}

test "an overdue quilt is at risk, and still takes its hours" {
  booked = steady([promise_for(-1, 6)], left_today: 8)
  expect booked.shortfall(booked.promises[0]) == 6
  expect booked.earliest_fit(request_for(4), 1) == 3
}

test "two quilts that are due together are both at risk if there's only time for one" {
  booked = steady([promise_for(2, 5), promise_for(2, 4), promise_for(3, 3)])
  expect booked.promises.map(it => booked.is_at_risk(it)) == [true, true, false]
}

test "a promise can move later without falling behind one that was already waiting for it" {
  others = steady([promise_for(8, 33)])
  expect others.earliest_fit(request_for(10, held: 2), 2) == 3
}

test "a promise can't jump ahead of one that shares its day and its risk" {
  expect steady([promise_for(3, 10)]).earliest_fit(request_for(4, held: 3), 1) == 4
}

// ## Against a quilter who works through the quilts an hour at a time

data Drawn { due: Few, hours: Few }

// Returns how many hours she has worked when each promise is finished, in the order given. Of those
// that are due together, she starts with the one that's given first.
fn hours_taken(promises: [Promise]) -> List<Int> {
  var taken = List.filled(promises.size, 0), used = 0
  for i in List.filled_by(promises.size, i => i).sorted_by(i => promises[i].due) {
    used += promises[i].hours_left.units / 10
    taken[i] = used
  }

  taken
}

// Returns the day on which each promise is finished, or 99 if it never is. `days` starts tomorrow.
fn stitch(days: [Few], promises: [Promise], left_today: Few = 0) -> List<Day> {
  var slots = List.filled(left_today, 0)
  for i, hours in days { slots.grow_by(hours, i + 1) }
  hours_taken(promises).map(used => slots.get(used - 1) else 99)
}

test "the schedule agrees with working through the quilts" (
  days: [Few; 6],
  drawn: List<Drawn>,
  new: Drawn,
) {
  promises =
    drawn[..min(drawn.size, 4)].map(it => promise_for(it.due, Hours.units(it.hours * 10 + 10)))
  booked = Schedule { calendar: calendar_of([0] + days), promises }

  finished = stitch(days, promises)
  for promise in promises {
    is_any_late_that_day = any i in 0..promises.size {
      promises[i].due == promise.due and finished[i] > promise.due
    }

    expect booked.is_at_risk(promise) == is_any_late_that_day
  }

  request = request_for(Hours.units(new.hours * 10 + 10))
  works = [1, 2, 3, 4, 5, 6].filter(day => {
    all = promises + [promise_for(day, request.hours_left)]
    then = stitch(days, all)
    every i in 0..all.size { all[i].due < day or then[i] <= all[i].due }
  })

  expect booked.earliest_fit(request, new.due) == works.first_where(day => day >= new.due)
}

// Every date here is a day earlier than it's drawn, so some are today's, and some are overdue.
test "moving a date agrees with working through the quilts, with some of today left" (
  days: [Few; 6],
  left_today: Few,
  drawn: List<Drawn>,
  moving: Drawn,
) {
  promises =
    drawn[..min(drawn.size, 4)].map(it => promise_for(it.due - 1, Hours.units(it.hours * 10 + 10)))
  others = Schedule { calendar: calendar_of([left_today] + days), promises }

  finished = stitch(days, promises, left_today: left_today)
  for promise in promises {
    is_any_late_that_day = any i in 0..promises.size {
      promises[i].due == promise.due and finished[i] > promise.due
    }

    expect others.is_at_risk(promise) == is_any_late_that_day
  }

  hours: JobHours = Hours.units(moving.hours * 10 + 10)
  for held in [none, some(moving.due - 1)] {
    works = [1, 2, 3, 4, 5, 6].filter(day => can_move(days, promises, hours, held, day))
    for day in -1..=7 {
      request = request_for(hours, held: held)
      expect others.fits(request, day) == works.has(day)
      expect others.earliest_fit(request, day) == works.first_where(it => it >= day)
    }
  }
}

// She does no more today, and each tie goes the worst way for whoever is asked about.
fn can_move(days: [Few], others: List<Promise>, hours: JobHours, held: Day?, day: Day) -> Bool {
  if stitch(days, others + [promise_for(day, hours)])[others.size] > day { return false }

  before = hours_taken(if held is some(due) { others + [promise_for(due, hours)] } else { others })
  moved = [promise_for(day, hours)] + others
  (after, finished) = (hours_taken(moved), stitch(days, moved))
  every i in 0..others.size {
    finished[i + 1] <= others[i].due or after[i + 1] <= before[i]
  }
}

// ## Tops that are still to come

fn coming(drop_off: time.DayNumber, due: Day, hours_left: JobHours) -> Promise {
  Promise { ..promise_for(due, hours_left), drop_off }
}

test "a top gets hours only from the day after its drop-off day" {
  expect steady([], left_today: 8).earliest_fit(Request { ..request_for(8), drop_off: 4 }, 1) == 6
  expect steady([]).earliest_fit(Request { ..request_for(0.1), drop_off: 10 }, 1) is none
  booked = steady([coming(0, 1, 5)], left_today: 8)
  expect booked.shortfall(booked.promises[0]) == 1
}

test "a promise that waits for its top holds up only the rushes that would make it shorter" {
  booked = steady([coming(4, 6, 12), promise_for(6, 4)])
  expect booked.promises.map(it => booked.shortfall(it)) == [4, 0]
  expect booked.earliest_fit(request_for(12), 1) == 3
  expect booked.earliest_fit(request_for(12.1), 1) == 8
}

test "a promise can't jump a tie for the hours that a top is waiting for" {
  others = steady([coming(1, 3, 8)])
  expect others.earliest_fit(request_for(4, held: 3), 1) == 1
  expect others.earliest_fit(request_for(8, held: 3), 1) == 4
}

fn played_fit(days: [Few], others: List<Promise>, request: Request, day: Day) -> Bool {
  after = others + [Promise { ..promise_for(day, request.hours_left), drop_off: request.drop_off }]
  before = if request.held is some(held) { others + [held] } else { copy others }
  for today in [days[0], 0] {
    var hours: List<Few> = [today]
    hours.extend(days[1..])
    if played_shortfall(hours, after, others.size) > 0 { return false }
    for i, other in others {
      short = played_shortfall(hours, after, i)
      if short > played_shortfall(hours, before, i) { return false }
      is_jumped = request.held?.due == other.due and day < other.due
      if is_jumped and short > played_shortfall(hours, others, i) { return false }
    }
  }

  every i in 0..others.size { not is_set_back_in_tie(days, before, after, i) }
}

// Draws overdue quilts too. A top is still to come only if its day is from today, and before `due`.
fn drawn_promise(drawn: Drawn, drop_off: Few) -> Promise {
  promise = promise_for(drawn.due - 1, Hours.units(drawn.hours * 10 + 10))
  if 1 <= drop_off <= promise.due { Promise { ..promise, drop_off: drop_off - 1 } } else { promise }
}

test "with drop-off days, flags and offers agree with playing out each hour" (seed: u32) {
  // The generator's own values are too often at the ends of their ranges to make a close call.
  var rng = random.new(seed)
  for _ in 0..10 {
    days: List<Few> = List.filled_by(7, _ => rng.below(7))
    drawn = List.filled_by(1 + rng.below(5), _ => {
      drawn_promise(Drawn { due: rng.below(7), hours: rng.below(7) }, rng.below(6))
    })

    (moving, promises) = (drawn[0], drawn[1..].map(it => copy it))
    others = Schedule { calendar: calendar_of(days), promises }
    for i, promise in promises {
      expect others.shortfall(promise).units == played_shortfall(days, promises, i) * 10
    }

    drop_off: time.DayNumber? = if rng.below(3) == 0 { none } else { rng.below(5) }
    for held in [none, some(moving)] {
      request = Request { ..request_for(moving.hours_left), drop_off, held }
      works = [1, 2, 3, 4, 5, 6].filter(day => played_fit(days, promises, request, day))
      for day in -1..=7 {
        expect others.fits(request, day) == works.has(day)
        expect others.earliest_fit(request, day) == works.first_where(it => it >= day)
      }
    }
  }
}

// ## Flagged quilts that share a date

test "in a crowded week, offers for each drop-off day agree with playing out each hour" (
  seed: u32,
) {
  var rng = random.new(seed)
  (days, promises) = crowded(edit rng)
  others = Schedule { calendar: calendar_of(days), promises: promises[1..] }
  for drop_off in 0..4 {
    request = Request {
      quilt_id: "0",
      hours_left: promises[0].hours_left,
      drop_off,
      held: promises[0],
    }

    works = [1, 2, 3, 4, 5, 6].filter(day => played_fit(days, others.promises, request, day))
    for day in 0..=7 {
      expect others.fits(request, day) == works.has(day)
      expect others.earliest_fit(request, day) == works.first_where(it => it >= day)
    }
  }
}
