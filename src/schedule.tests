// Today is day 0, and there are four hours on each of the next ten days.
fn steady(promises: List<Promise>, left_today: DayHours = 0) -> Schedule {
  Schedule { calendar: Calendar { today: 0, left_today, later_days: List.filled(10, 4) }, promises }
}

fn promised(due: Day, hours_left: JobHours) -> Promise {
  Promise { quilt_id: "due on {due}", due, hours_left }
}

fn asking(hours_left: JobHours, held: Day? = none) -> Request {
  Request { quilt_id: "new", hours_left, held }
}

test "the wanted day is offered if it fits, and otherwise the first that does" {
  expect steady([]).earliest_fit(asking(8), 5) == 5
  expect steady([]).earliest_fit(asking(8), 1) == 2
  expect steady([]).earliest_fit(asking(8.1), 1) == 3
  expect steady([]).earliest_fit(asking(1), -30) == 1
  expect steady([]).earliest_fit(asking(40), 1) == 10
  expect steady([]).earliest_fit(asking(40.1), 1) is none
  expect steady([]).earliest_fit(asking(1), 11) is none
}

test "a rush goes ahead of a promise only if that has the hours to spare" {
  booked = steady([promised(5, 16)])
  expect booked.earliest_fit(asking(4), 1) == 1
  expect booked.earliest_fit(asking(4.1), 1) == 6
}

test "nothing goes ahead of a promise that's at risk, however far off it is" {
  expect steady([promised(8, 33)]).earliest_fit(asking(0.1), 1) == 9
}

test "today's hours can save a promise, but aren't offered" {
  booked = steady([promised(1, 7)], left_today: 3)
  expect not booked.is_at_risk(booked.promises[0])
  expect steady([], left_today: 8).earliest_fit(asking(6), 1) == 2
}

test "an overdue quilt is at risk, and still takes its hours" {
  booked = steady([promised(-1, 6)], left_today: 8)
  expect booked.shortfall(-1) == 6
  expect booked.earliest_fit(asking(4), 1) == 3
}

test "two quilts that are due together are both at risk if there's only time for one" {
  booked = steady([promised(2, 5), promised(2, 4), promised(3, 3)])
  expect booked.promises.map(it => booked.is_at_risk(it)) == [true, true, false]
}

test "a promise can move later without falling behind one that was already waiting for it" {
  others = steady([promised(8, 33)])
  expect others.earliest_fit(asking(10, held: 2), 2) == 3
}

test "a promise can't jump ahead of one that shares its day and its risk" {
  expect steady([promised(3, 10)]).earliest_fit(asking(4, held: 3), 1) == 4
}

// ## Against a quilter who works through the quilts an hour at a time

type Few = Int where 0 <= it <= 6
data Drawn { due: Few, hours: Few }

// Returns how many hours she has worked when each promise is finished, in the order given. Of those
// that are due together, she starts with the one that's given first.
fn hours_taken(promises: [Promise]) -> List<Int> {
  var taken = List.filled(promises.size, 0), used = 0
  for i in List.filled_by(promises.size, i => i).sorted_by(i => promises[i].due) {
    used += promises[i].hours_left.units / 10
    taken[i] = used
  }

  taken
}

// Returns the day on which each promise is finished, or 99 if it never is. `days` starts tomorrow.
fn stitch(days: [Few], promises: [Promise], left_today: Few = 0) -> List<Day> {
  var slots = List.filled(left_today, 0)
  for i, hours in days { slots.grow_by(hours, i + 1) }
  hours_taken(promises).map(used => slots.get(used - 1) else 99)
}

test "the schedule agrees with working through the quilts" (
  days: [Few; 6],
  drawn: List<Drawn>,
  new: Drawn,
) {
  promises =
    drawn[..min(drawn.size, 4)].map(it => promised(it.due, Hours.units(it.hours * 10 + 10)))
  later_days: List<DayHours> = days.map(hours => Hours.units(hours * 10))
  booked = Schedule { calendar: Calendar { today: 0, left_today: 0, later_days }, promises }

  finished = stitch(days, promises)
  for promise in promises {
    is_any_late_that_day = any i in 0..promises.size {
      promises[i].due == promise.due and finished[i] > promise.due
    }

    expect booked.is_at_risk(promise) == is_any_late_that_day
  }

  request = asking(Hours.units(new.hours * 10 + 10))
  works = [1, 2, 3, 4, 5, 6].filter(day => {
    all = promises + [promised(day, request.hours_left)]
    then = stitch(days, all)
    every i in 0..all.size { all[i].due < day or then[i] <= all[i].due }
  })

  expect booked.earliest_fit(request, new.due) == works.first_where(day => day >= new.due)
}

// Every date here is a day earlier than it's drawn, so some are today's, and some are overdue.
test "moving a date agrees with working through the quilts, with some of today left" (
  days: [Few; 6],
  left_today: Few,
  drawn: List<Drawn>,
  moving: Drawn,
) {
  promises =
    drawn[..min(drawn.size, 4)].map(it => promised(it.due - 1, Hours.units(it.hours * 10 + 10)))
  later_days: List<DayHours> = days.map(hours => Hours.units(hours * 10))
  calendar = Calendar { today: 0, left_today: Hours.units(left_today * 10), later_days }
  others = Schedule { calendar, promises }

  finished = stitch(days, promises, left_today: left_today)
  for promise in promises {
    is_any_late_that_day = any i in 0..promises.size {
      promises[i].due == promise.due and finished[i] > promise.due
    }

    expect others.is_at_risk(promise) == is_any_late_that_day
  }

  hours: JobHours = Hours.units(moving.hours * 10 + 10)
  for held in [none, some(moving.due - 1)] {
    works = [1, 2, 3, 4, 5, 6].filter(day => can_move(days, promises, hours, held, day))
    for day in -1..=7 {
      request = asking(hours, held: held)
      expect others.fits(request, day) == works.has(day)
      expect others.earliest_fit(request, day) == works.first_where(it => it >= day)
    }
  }
}

// She does no more today, and each tie goes the worst way for whoever is asked about.
fn can_move(days: [Few], others: List<Promise>, hours: JobHours, held: Day?, day: Day) -> Bool {
  if stitch(days, others + [promised(day, hours)])[others.size] > day { return false }

  before = hours_taken(if held is some(due) { others + [promised(due, hours)] } else { others })
  moved = [promised(day, hours)] + others
  (after, finished) = (hours_taken(moved), stitch(days, moved))
  every i in 0..others.size {
    finished[i + 1] <= others[i].due or after[i + 1] <= before[i]
  }
}
