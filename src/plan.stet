// Lays the promised work out on the calendar, in order of due date and as early as it can go. This
// is only a guide for the quilter. Offers and flags don't depend on it.
import ../share/hours { Hours }
import ./schedule { Day, Promise, Schedule }

// The hours that one quilt gets on one day.
pub data Stretch { quilt_id: Text, day: Day, hours: Hours }

pub fn in_order(schedule: Schedule) -> List<Promise> {
  // Of two that are due together, the one that's nearer done goes first.
  schedule.promises.sorted_by(promise => (promise.due, promise.hours_left.units))
}

// Work that the calendar has no room for is left out.
pub fn stretches(schedule: Schedule) -> List<Stretch> {
  calendar = schedule.calendar
  var planned = List<Stretch>(), days_on = 0, free: Hours = calendar.left_today
  for promise in in_order(schedule) {
    var needed: Hours = promise.hours_left
    while needed > 0 {
      if free == 0 {
        free = calendar.later_days.get(days_on) else return planned
        days_on += 1
        continue
      }

      hours = min(free, needed)
      planned.push(Stretch { quilt_id: promise.quilt_id, day: calendar.today + days_on, hours })
      free -= hours
      needed -= hours
    }
  }

  planned
}
