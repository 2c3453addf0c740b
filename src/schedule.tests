// Today is day 0, and there are four hours on each of the next ten days.
fn steady(promises: List<Promise>, left_today: DayHours = 0) -> Schedule {
  Schedule { calendar: Calendar { today: 0, left_today, later_days: List.filled(10, 4) }, promises }
}

fn promised(due: Day, hours_left: JobHours) -> Promise {
  Promise { quilt_id: "due on {due}", due, hours_left }
}

fn asking(hours_left: JobHours, held: Day? = none) -> Request {
  Request { quilt_id: "new", hours_left, held }
}

test "the wanted day is offered if it fits, and otherwise the first that does" {
  expect steady([]).earliest_fit(asking(8), 5) == 5
  expect steady([]).earliest_fit(asking(8), 1) == 2
  expect steady([]).earliest_fit(asking(8.1), 1) == 3
  expect steady([]).earliest_fit(asking(1), -30) == 1
  expect steady([]).earliest_fit(asking(40), 1) == 10
  expect steady([]).earliest_fit(asking(40.1), 1) is none
  expect steady([]).earliest_fit(asking(1), 11) is none
}

test "a rush goes ahead of a promise only if that has the hours to spare" {
  booked = steady([promised(5, 16)])
  expect booked.earliest_fit(asking(4), 1) == 1
  expect booked.earliest_fit(asking(4.1), 1) == 6
}

test "nothing goes ahead of a promise that's at risk, however far off it is" {
  expect steady([promised(8, 33)]).earliest_fit(asking(0.1), 1) == 9
}

test "today's hours can save a promise, but aren't offered" {
  booked = steady([promised(1, 7)], left_today: 3)
  expect not booked.is_at_risk(booked.promises[0])
  expect steady([], left_today: 8).earliest_fit(asking(6), 1) == 2
}

test "an overdue quilt is at risk, and still takes its hours" {
  booked = steady([promised(-1, 6)], left_today: 8)
  expect booked.shortfall(-1) == 6
  expect booked.earliest_fit(asking(4), 1) == 3
}

test "two quilts that are due together are both at risk if there's only time for one" {
  booked = steady([promised(2, 5), promised(2, 4), promised(3, 3)])
  expect booked.promises.map(it => booked.is_at_risk(it)) == [true, true, false]
}

test "a promise can move later without falling behind one that was already waiting for it" {
  others = steady([promised(8, 33)])
  expect others.earliest_fit(asking(10, held: 2), 2) == 3
}

test "a promise can't jump ahead of one that shares its day and its risk" {
  expect steady([promised(3, 10)]).earliest_fit(asking(4, held: 3), 1) == 4
}

// ## Against a quilter who works through the quilts an hour at a time

type Few = Int where 0 <= it <= 6
data Drawn { due: Few, hours: Few }

// Returns the day on which each promise is finished, in the order given, or 99 if it never is.
fn stitch(days: [Few], promises: [Promise]) -> List<Day> {
  var slots = List<Day>(), finished = List.filled(promises.size, 99), used = 0
  for i, hours in days { slots.grow_by(hours, i + 1) }
  order = List.filled_by(promises.size, i => i).sorted_by(i => promises[i].due)
  for i in order {
    used += promises[i].hours_left.units / 10
    finished[i] = slots.get(used - 1) else 99
  }

  finished
}

test "the schedule agrees with working through the quilts" (
  days: [Few; 6],
  drawn: List<Drawn>,
  new: Drawn,
) {
  promises =
    drawn[..min(drawn.size, 4)].map(it => promised(it.due, Hours.units(it.hours * 10 + 10)))
  later_days: List<DayHours> = days.map(hours => Hours.units(hours * 10))
  booked = Schedule { calendar: Calendar { today: 0, left_today: 0, later_days }, promises }

  finished = stitch(days, promises)
  for promise in promises {
    is_any_late_that_day = any i in 0..promises.size {
      promises[i].due == promise.due and finished[i] > promise.due
    }

    expect booked.is_at_risk(promise) == is_any_late_that_day
  }

  request = asking(Hours.units(new.hours * 10 + 10))
  works = [1, 2, 3, 4, 5, 6].filter(day => {
    all = promises + [promised(day, request.hours_left)]
    then = stitch(days, all)
    every i in 0..all.size { all[i].due < day or then[i] <= all[i].due }
  })

  expect booked.earliest_fit(request, new.due) == works.first_where(day => day >= new.due)
}
