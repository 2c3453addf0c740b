// Tells customers when their promise becomes at risk, when it's safe again, and when it's on hold.
//
// The screens flag a promise at once. This check runs at each of UTC's hours, and not at each
// change, since time alone can endanger a promise, and the quilter may cut one week and then add to
// another.
import time { Date }
import server/saved_state { Tx }
import ./history
import ./saved_schedule
import ./schedule { Day, Schedule }
import ./spells
import ./state { State }

pub fn hourly_check(edit db: State, edit tx: Tx) {
  // Waiting for midmorning gives her time to log yesterday's work.
  if db.local_time(tx.now).time.hour is not 10..=19 { return }

  schedule = saved_schedule.of(db, tx.now)
  tell_of_safe_dates(edit db, edit tx, schedule)
  warn_of_risks(edit db, edit tx, schedule)
  warn_of_late_tops(edit db, edit tx, schedule.calendar.today)
}

fn tell_of_safe_dates(edit db: State, edit tx: Tx, schedule: Schedule) {
  for id in spells.end_at_check(edit db, schedule) {
    history.record(edit db, edit tx, id, :back_on_track)
  }
}

fn warn_of_risks(edit db: State, edit tx: Tx, schedule: Schedule) {
  for promise in schedule.at_risk() {
    (id, due) = (promise.quilt_id, Date.from_day_number(promise.due))
    if spells.is_under_way(db, id) { continue }
    spells.begin(edit db, id, due)
    history.record(edit db, edit tx, id, :at_risk(due))
  }
}

// Each drop-off day that's missed gets one warning.
fn warn_of_late_tops(edit db: State, edit tx: Tx, today: Day) {
  for (id, job) in saved_schedule.promised_rows(db.jobs) {
    day = job.drop_off else continue
    if not job.is_top_late(today) or db.missed_days.get(id) == day { continue }
    db.missed_days.put(id, day)
    history.record(edit db, edit tx, id, :top_late(day))
  }
}
