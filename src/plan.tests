import ../share/hours { DayHours }
import ./schedule { Calendar }

test "quilts take the hours in order of due date, and skip days off" {
  schedule = Schedule {
    calendar: Calendar { today: 10, left_today: 1.5, later_days: [0, 4, 4] },
    promises: [
      Promise { quilt_id: "later", due: 13, hours_left: 9 },
      Promise { quilt_id: "sooner", due: 12, hours_left: 3 },
    ],
  }

  expect stretches(schedule).map(it => "{it.quilt_id} {it.day} {it.hours}")
    == ["sooner 10 1.5", "sooner 12 1.5", "later 12 2.5", "later 13 4.0"]
}

type Few = Int where 0 <= it <= 5

test "a promise is flagged just when the plan has work that's due by its day left undone" (
  left_today: Few,
  days: [Few; 5],
  drawn: [(Few, Few); 3],
) {
  later_days: List<DayHours> = days.map(hours => Hours.units(hours * 10))
  schedule = Schedule {
    calendar: Calendar { today: 1, left_today: Hours.units(left_today * 10), later_days },
    promises: List.filled_by(3, i => {
      Promise { quilt_id: "{i}", due: drawn[i].0, hours_left: Hours.units(drawn[i].1 * 10 + 5) }
    }),
  }

  planned = stretches(schedule)
  for promise in schedule.promises {
    is_undone = schedule.promises.any(other => {
      done = planned.filter(it => it.quilt_id == other.quilt_id and it.day <= promise.due)
      other.due <= promise.due and done.sum(it => it.hours) < other.hours_left
    })

    expect schedule.is_at_risk(promise) == is_undone
  }
}
