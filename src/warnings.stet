// Tells customers when their promise becomes at risk, when it's safe again, and when it's on hold.
//
// The screens flag a promise at once. This runs on the hour, and not at each change, since time
// alone can endanger a promise, and since the quilter may cut one week and then add to another.
import time { Date }
import server/saved_state { Tx }
import ./history
import ./planning
import ./state { State }

pub fn update(edit db: State, edit tx: Tx) {
  // Waiting for midmorning gives her time to log yesterday's work.
  if db.local_time(tx.now).time.hour is not 10..=19 { return }

  // A warning stands while its promise is on hold, so they still hear if the date turns out safe.
  schedule = planning.schedule(db, tx.now)
  for (id, warned_of) in db.warnings.all().to_list() {
    job = db.jobs.get(id)
    if job?.due() != warned_of {
      db.warnings.remove(id)
    } else if job?.promise(id, schedule.calendar.today) is some(promise)
        and not schedule.is_at_risk(promise) {
      db.warnings.remove(id)
      history.record(edit db, edit tx, id, :back_on_track)
    }
  }

  for promise in schedule.at_risk() {
    if db.warnings.has(promise.quilt_id) { continue }
    due = Date.from_day_number(promise.due)
    db.warnings.insert(promise.quilt_id, due)
    history.record(edit db, edit tx, promise.quilt_id, :at_risk(due))
  }

  for (id, job) in planning.promised_rows(db.jobs) {
    day = job.drop_off else continue
    if not job.is_late(schedule.calendar.today) or db.missed_days.get(id) == day { continue }
    db.missed_days.put(id, day)
    history.record(edit db, edit tx, id, :top_late(day))
  }
}
