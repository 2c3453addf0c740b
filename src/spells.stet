// Keeps track of each quilt's spell of risk, so that its customer is warned once of each.
//
// A spell begins when the hourly check warns of a date, which is then saved in `db.warnings`. It
// ends in one of three ways, each of which has a function below:
// 1. The check finds that the date is safe, or that the quilt no longer has it.
// 2. A new promise makes it safe, whether that's by an acceptance, a swap or a late check-in.
// 3. Its mail is dropped, because the flag went before that could be sent.
//
// The first forgets the warning. The others keep it, and add the quilt to `db.ended_spells`, so the
// next check can either give the good news or begin another spell. No other file edits either
// table.
import time { Date }
import ./rules
import ./saved_schedule
import ./schedule { Schedule }
import ./state { State }

pub fn is_under_way(db: State, id: Str) -> Bool {
  db.jobs.get(id)?.due() is some(due) and db.warnings.get(id) == due and not db.ended_spells.has(id)
}

pub fn begin(edit db: State, id: Str, due: Date) {
  db.warnings.put(id, due)
  db.ended_spells.remove(id)
}

// Returns the quilts whose dates have turned out safe. A warning is kept while its promise is on
// hold, so that its customer can still hear that.
pub fn end_at_check(edit db: State, schedule: Schedule) -> List<Text> {
  var safe = List<Text>()
  for (id, warned_of) in db.warnings.all().to_list() {
    job = db.jobs.get(id)
    if job?.due() == warned_of {
      promise = job?.promise(id, schedule.calendar.today) else continue
      if schedule.is_at_risk(promise) { continue }
      safe.push(id)
    }

    db.warnings.remove(id)
    db.ended_spells.remove(id)
  }

  safe
}

// This runs with every change. One that makes no new promise is left to the next check, since the
// quilter may add hours and then cut others.
pub fn end_by_new_promise(before: State, edit after: State, now: Moment) {
  // The proof of the rule about warnings relies on this.
  claim every id: Text {
    (old after.ended_spells).row(id) is none or after.ended_spells.row(id) is not none
  }

  has_no_new_promise = after.jobs.all_changes(before.jobs, (_, old_job, new_job) => {
    not rules.is_new_promise(old_job, new_job, before.today(now).day_number())
  })

  if has_no_new_promise { return }
  for id in made_safe(before, after, now) { after.ended_spells.put(id, ()) }
}

// The warned quilts that a change makes safe, whoever's they are.
fn made_safe(before: State, after: State, now: Moment) -> List<Text> {
  (was, schedule) = (saved_schedule.of(before, now), saved_schedule.of(after, now))
  today = schedule.calendar.today
  after.warnings.all().keys().filter(id => {
    promise = after.jobs.get(id)?.promise(id, today) else return false
    is_new = before.jobs.get(id)?.promise(id, today) != promise
    not schedule.is_at_risk(promise) and (is_new or was.is_at_risk(promise))
  })
}

// A spell has only one mail, so if it went on, its customer would never be sent one.
pub fn end_by_dropped_mail(edit db: State, id: Str) {
  if db.warnings.has(id) { db.ended_spells.put(id, ()) }
}
