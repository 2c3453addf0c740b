// Lays the promised work out on the calendar, in order of due date and as early as it can go. Flags
// don't depend on it, and offers only on its order, which is `Promise.turn`.
import ../share/hours { Hours }
import ./schedule { Day, Schedule }

// The hours that one quilt gets on one day.
pub data Stretch { quilt_id: Text, day: Day, hours: Hours }

// Each quilt takes the first hours that those ahead of it have left, once its top is in. Work that
// the calendar has no room for is left out.
pub fn stretches(schedule: Schedule) -> List<Stretch> {
  // No quilt gets an hour on or before its drop-off day.
  claim every stretch in result {
    any promise in schedule.promises {
      promise.quilt_id == stretch.quilt_id
        and if promise.drop_off is some(day) { stretch.day > day }
    }
  }

  today = schedule.calendar.today
  var free = List.filled_by(schedule.calendar.later_days.size + 1, days_on => {
    schedule.calendar.hours_on(today + days_on)
  })

  var planned = List<Stretch>(), full_days = 0
  for promise in schedule.promises.sorted_by(promise => promise.turn()) {
    while full_days < free.size and free[full_days] == 0 { full_days += 1 }
    var needed: Hours = promise.hours_left
    for days_on in max(full_days, promise.first_day(today) - today)..free.size {
      hours = min(free[days_on], needed)
      if hours == 0 { continue }
      planned.push(Stretch { quilt_id: promise.quilt_id, day: today + days_on, hours })
      free[days_on] -= hours
      needed -= hours
      if needed == 0 { break }
    }
  }

  planned
}
