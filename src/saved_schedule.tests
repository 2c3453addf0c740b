import time
import ./job { Session }
import ./scenes { march }

test "each day of the calendar has its own week's hours, whichever weekday it is today" {
  var db = State {}
  db.studio.usual_week = [1, 2, 3, 4, 5, 6, 7]
  db.weeks.put(march(8), [11, 12, 13, 14, 15, 16, 17])
  from_march_1: List<DayHours> = [1, 2, 3, 4, 5, 6, 7, 11, 12, 13, 14, 15, 16, 17, 1, 2, 3]

  day = each(1..10)
  found = calendar(db, march(day).start_of_day())
  expect found.left_today == from_march_1[day - 1]
  expect found.later_days[..17 - day] == from_march_1[day..]
  expect found.last_day() == march(day + 730).day_number()
}

test "working longer than planned leaves no hours today, and takes none from tomorrow" {
  var db = State {}
  db.studio.usual_week = [4, 4, 4, 4, 4, 0, 0]
  db.sessions.put(("rings", "1"), Session { day: march(1), hours: 9 })
  found = calendar(db, march(1).start_of_day())
  expect found.left_today == 0 and found.later_days[0] == 4
}

test "from 20:00 at the studio, today's unlogged hours are cut to the time until midnight" {
  // Kolkata is five and a half hours ahead of UTC.
  (utc, logged, left): (Str, Hours, Hours) = each(
    ("14:29:59", 0.5, 11.5),
    ("14:30:00", 0.5, 4),
    ("15:29:59", 0.5, 4),
    ("15:30:00", 0.5, 3),
    ("16:30:00", 6, 2),
    ("16:30:00", 10.5, 1.5),
    ("18:29:59", 0.5, 1),
    ("18:29:59", 13, 0),
    ("18:30:00", 13, 12),
  )

  var db = State {}
  db.studio.time_zone = "Asia/Kolkata"
  db.studio.usual_week = [12, 12, 12, 12, 12, 0, 0]
  db.sessions.put(("rings", "1"), Session { day: march(2), hours: logged })
  found = calendar(db, time.parse("2027-03-02T{utc}Z") else panic("it's a time"))
  expect found.left_today == left and found.later_days[0] == 12
}

test "the calendar starts on the studio's day, on both sides of a change of the clocks" {
  // Los Angeles goes from 8 hours behind UTC to 7 on Sunday, March 14.
  (time_zone, utc, day) = each(
    ("America/Los_Angeles", "2027-03-08T07:59:59Z", 7),
    ("America/Los_Angeles", "2027-03-08T08:00:00Z", 8),
    ("America/Los_Angeles", "2027-03-15T06:59:59Z", 14),
    ("America/Los_Angeles", "2027-03-15T07:00:00Z", 15),
    ("Pacific/Auckland", "2027-03-07T10:59:59Z", 7),
    ("Pacific/Auckland", "2027-03-07T11:00:00Z", 8),
  )

  var db = State {}
  db.studio.time_zone = time_zone
  db.studio.usual_week = [1, 2, 3, 4, 5, 6, 1.2]
  db.sessions.put(("rings", "1"), Session { day: march(day), hours: 0.5 })
  db.sessions.put(("rings", "2"), Session { day: march(day - 1), hours: 0.2 })
  found = calendar(db, time.parse(utc) else panic("it's a time"))
  expect found.today == march(day).day_number()
  expect found.left_today == if day % 7 == 0 { 0.7 } else { 0.5 }
}
