// Tells customers when their promise becomes at risk, when it's safe again, and when it's on hold.
//
// The screens flag a promise at once. The check runs on the hour, and not at each change, since
// time alone can endanger a promise, and the quilter may cut one week and then add to another.
import time { Date }
import server/saved_state { Tx }
import ./history
import ./planning
import ./rules
import ./state { State }

pub fn update(edit db: State, edit tx: Tx) {
  // Waiting for midmorning gives her time to log yesterday's work.
  if db.local_time(tx.now).time.hour is not 10..=19 { return }

  // A warning stands while its promise is on hold, so they still hear if the date turns out safe.
  schedule = planning.schedule(db, tx.now)
  for (id, warned_of) in db.warnings.all().to_list() {
    job = db.jobs.get(id)
    if job?.due() != warned_of {
      forget(edit db, id)
    } else if job?.promise(id, schedule.calendar.today) is some(promise)
        and not schedule.is_at_risk(promise) {
      forget(edit db, id)
      history.record(edit db, edit tx, id, :back_on_track)
    }
  }

  for promise in schedule.at_risk() {
    (id, due) = (promise.quilt_id, Date.from_day_number(promise.due))
    if stands(db, id) { continue }
    db.warnings.put(id, due)
    db.ended_spells.remove(id)
    history.record(edit db, edit tx, id, :at_risk(due))
  }

  for (id, job) in planning.promised_rows(db.jobs) {
    day = job.drop_off else continue
    if not job.is_late(schedule.calendar.today) or db.missed_days.get(id) == day { continue }
    db.missed_days.put(id, day)
    history.record(edit db, edit tx, id, :top_late(day))
  }
}

fn forget(edit db: State, id: Str) {
  db.warnings.remove(id)
  db.ended_spells.remove(id)
}

// There's a warning about the date that the quilt holds, and its spell of risk hasn't been ended.
pub fn stands(db: State, id: Str) -> Bool {
  db.jobs.get(id)?.due() is some(due) and db.warnings.get(id) == due and not db.ended_spells.has(id)
}

// This runs with every change. The warnings stay, so that the next check can give the good news.
pub fn end_spells(before: State, edit after: State, now: Moment) {
  // The proof of the rule about warnings relies on this.
  claim every id: Text {
    (old after.ended_spells).row(id) is none or after.ended_spells.row(id) is not none
  }

  for id in made_safe(before, after, now) { after.ended_spells.put(id, ()) }
}

// If a change makes a new promise, these are the warned quilts that it makes safe, whoever's they
// are. Otherwise it's left to the next check, since the quilter may add hours and then cut others.
fn made_safe(before: State, after: State, now: Moment) -> List<Text> {
  has_no_new_promise = after.jobs.all_changes(before.jobs, (_, old_job, new_job) => {
    not rules.is_new_promise(old_job, new_job, before.today(now).day_number())
  })

  if has_no_new_promise { return [] }
  (was, schedule) = (planning.schedule(before, now), planning.schedule(after, now))
  today = schedule.calendar.today
  after.warnings.all().keys().filter(id => {
    promise = after.jobs.get(id)?.promise(id, today) else return false
    is_new = before.jobs.get(id)?.promise(id, today) != promise
    not schedule.is_at_risk(promise) and (is_new or was.is_at_risk(promise))
  })
}
