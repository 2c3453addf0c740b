import ./job { Session }
import ./quilts { march }

test "each day of the calendar has its own week's hours, whichever weekday it is today" {
  var db = State {}
  db.studio.usual_week = [1, 2, 3, 4, 5, 6, 7]
  db.weeks.put(march(8), [11, 12, 13, 14, 15, 16, 17])
  from_march_1: List<DayHours> = [1, 2, 3, 4, 5, 6, 7, 11, 12, 13, 14, 15, 16, 17, 1, 2, 3]

  day = each(1..10)
  found = calendar(db, march(day).start_of_day())
  expect found.left_today == from_march_1[day - 1]
  expect found.later_days[..17 - day] == from_march_1[day..]
  expect found.last_day() == march(day + 730).day_number()
}

test "working longer than planned leaves no hours today, and takes none from tomorrow" {
  var db = State {}
  db.studio.usual_week = [4, 4, 4, 4, 4, 0, 0]
  db.sessions.put(("rings", "1"), Session { day: march(1), hours: 9 })
  found = calendar(db, march(1).start_of_day())
  expect found.left_today == 0 and found.later_days[0] == 4
}
