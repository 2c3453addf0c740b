import time
import ../share/hours { DayHours }
import ./model { Few, calendar_of }
import ./schedule { Calendar, Promise }

test "quilts take the hours in order of due date, and skip days off" {
  schedule = Schedule {
    calendar: Calendar { today: 10, left_today: 1.5, later_days: [0, 4, 4] },
    promises: [
      Promise { quilt_id: "later", due: 13, hours_left: 9 },
      Promise { quilt_id: "sooner", due: 12, hours_left: 3 },
    ],
  }

  expect stretches(schedule).map(it => "{it.quilt_id} {it.day} {it.hours}")
    == ["sooner 10 1.5", "sooner 12 1.5", "later 12 2.5", "later 13 4.0"]
}

test "she works on a later quilt until the top that's due sooner comes" {
  schedule = Schedule {
    calendar: Calendar { today: 10, left_today: 2, later_days: [4, 4, 4, 4] },
    promises: [
      Promise { quilt_id: "later", due: 14, hours_left: 9 },
      Promise { quilt_id: "sooner", due: 13, hours_left: 6, drop_off: 11 },
      Promise { quilt_id: "beyond", due: 16, hours_left: 1, drop_off: 15 },
    ],
  }

  expect stretches(schedule).map(it => "{it.quilt_id} {it.day} {it.hours}") == [
    "sooner 12 4.0",
    "sooner 13 2.0",
    "later 10 2.0",
    "later 11 4.0",
    "later 13 2.0",
    "later 14 1.0",
  ]
}

test "a promise is flagged just when the plan has work that's due by its day left undone" (
  left_today: Few,
  days: [Few; 6],
  drawn: [(Few, Few); 3],
) {
  schedule = Schedule {
    calendar: calendar_of([left_today] + days, today: 1),
    promises: List.filled_by(3, i => {
      Promise { quilt_id: "{i}", due: drawn[i].0, hours_left: Hours.units(drawn[i].1 * 10 + 5) }
    }),
  }

  planned = stretches(schedule)
  for promise in schedule.promises {
    is_undone = schedule.promises.any(other => {
      done = planned.filter(it => it.quilt_id == other.quilt_id and it.day <= promise.due)
      other.due <= promise.due and done.sum(it => it.hours) < other.hours_left
    })

    expect schedule.is_at_risk(promise) == is_undone
  }
}

// `days` has to reach the last date that can be drawn, which is day 7.
fn drawn_schedule(days: [Few], drawn: [(Few, Few, Few)]) -> Schedule {
  Schedule {
    calendar: calendar_of(days, today: 1),
    promises: List.filled_by(4, i => {
      (last, size, day) = drawn[i]
      drop_off: time.DayNumber? = if 1 <= day <= last { day } else { none }
      Promise { quilt_id: "{i}", due: last + 1, hours_left: Hours.units(size * 10 + 5), drop_off }
    }),
  }
}

test "with drop-off days, the plan is late only for flagged quilts, and by the hours in the flag" (
  days: [Few; 7],
  drawn: [(Few, Few, Few); 4],
) {
  schedule = drawn_schedule(days, drawn)
  planned = stretches(schedule)
  for i, hours in days {
    expect planned.filter(it => it.day == i + 1).sum(it => it.hours) <= Hours.units(hours * 10)
  }

  for promise in schedule.promises {
    own = planned.filter(it => it.quilt_id == promise.quilt_id)
    expect own.all(it => it.day > (promise.drop_off else 0))
    if not schedule.is_at_risk(promise) {
      expect own.filter(it => it.day <= promise.due).sum(it => it.hours) == promise.hours_left
      continue
    }

    undone = schedule.promises.filter(other => other.due <= promise.due).sum(other => {
      done = planned.filter(it => it.quilt_id == other.quilt_id and it.day <= promise.due)
      other.hours_left - done.sum(it => it.hours)
    })

    expect schedule.shortfall(promise) == undone
  }
}

test "a quilt is short in its turn by just what the plan leaves undone of it and those ahead" (
  days: [Few; 7],
  drawn: [(Few, Few, Few); 4],
) {
  schedule = drawn_schedule(days, drawn)
  planned = stretches(schedule)
  for promise in schedule.promises {
    undone = schedule.promises.filter(other => other.turn() <= promise.turn()).map(other => {
      done = planned.filter(it => it.quilt_id == other.quilt_id and it.day <= promise.due)
      (other == promise, other.hours_left - done.sum(it => it.hours))
    })

    expect schedule.shortfall(promise, basis: :plan)
      == if undone.has((true, 0)) { 0 } else { undone.sum(it => it.1) }
  }
}
