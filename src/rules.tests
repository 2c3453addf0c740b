// These tests break each rule on purpose. The mutations never do, so nothing else would notice if
// one were weakened or removed.
import time { Date }
import server/private_rows { Private }
import server/saved_state
import ../share/hours { JobHours, week_off }
import ./job { Job, Session, Stage }
import ./roles { Role }
import ./scenes { described, march }
import ./state { Description, Entry }

fn job_of(customer_id: Str) -> Job {
  Job { customer_id, requested_at: Moment.epoch(), wanted: march(20) }
}

fn titled(title: Str) -> Description { Description { details: described(title) } }

fn at_stage(customer_id: Str, stage: Stage) -> Job { Job { ..job_of(customer_id), stage } }

// Ann's Rings takes 12 of the 20 hours until Friday, March 5. Bo's Stars has an estimate and no
// date. Ann's Geese has no estimate yet, her Cabin has been started, and her Baby is finished.
fn sample_state() -> State {
  var sample = State {}
  sample.studio.usual_week = [4, 4, 4, 4, 4, 0, 0]
  sample.jobs.insert("rings", at_stage("ann", :promised(march(5), 12)))
  sample.jobs.insert("stars", at_stage("bo", :estimated(9)))
  sample.jobs.insert("geese", job_of("ann"))
  sample.jobs.insert("cabin", at_stage("ann", :promised(march(26), 2)))
  sample.jobs.insert("baby", at_stage("ann", :finished))
  for id in ["cabin", "baby"] {
    sample.sessions.insert((id, "1"), Session { day: march(0), hours: 1 })
  }

  sample.details.insert("rings", Private("ann", titled("Rings")))
  sample.history.insert(("rings", 0), entry_for("ann"))
  sample
}

// Returns the name of the rule that stops `user_id` from making this edit on March 1, if any does.
fn objection(user_id: Str, make_edit: fn(edit State)) -> Text? {
  objection_from(sample_state(), user_id, make_edit)
}

fn objection_from(before: State, user_id: Str, make_edit: fn(edit State)) -> Text? {
  role = if user_id == "quilter" { Role.quilter } else { Role.customer }
  var after = copy before, tx = saved_state.fake_tx(user_id, march(1).start_of_day(), role.rank())
  make_edit(edit after)
  saved_state.run_rules(before, after, edit tx)
  tx.broken_rule.map(rule => "{rule.text()}")
}

test "only the quilter can set someone else's name" {
  expect objection(each("ann", "quilter"), db => db.names.put("ann", "Ann")) is none
  expect objection("bo", db => db.names.put("ann", "Ann"))
    == "only the quilter can set someone else's name"
}

test "a quilt stays with the customer who added it" {
  rule = "a quilt stays with the customer who added it"
  expect objection("bo", db => put_job(edit db, "new", job_of("bo"))) is none
  expect objection("bo", db => put_job(edit db, "new", job_of("ann"))) == rule
  expect objection(each("ann", "quilter"), db => put_job(edit db, "rings", job_of("bo"))) == rule
  expect objection(each("ann", "quilter"), db => db.jobs.remove("rings")) == rule
}

test "a customer can't change another's job" {
  sooner = Job { ..at_stage("ann", :promised(march(5), 12)), wanted: march(9) }
  expect objection("ann", db => put_job(edit db, "rings", sooner)) is none
  expect objection("bo", db => put_job(edit db, "rings", sooner))
    == "a customer can't change another's job"
}

test "only its customer describes a quilt" {
  expect objection("ann", db => db.details.put("geese", Private("ann", titled("New")))) is none
  renamed = Private(each("ann", "bo"), titled("New"))
  expect objection(each("bo", "quilter"), db => db.details.put(each("geese", "rings"), renamed))
    == "only its customer describes a quilt"
}

test "a description is fixed once the quilt has its estimate" {
  (customer_id, id) = each(("bo", "stars"), ("ann", "rings"), ("ann", "baby"))
  expect objection(customer_id, db => db.details.put(id, Private(customer_id, titled("New"))))
    == "a description is fixed once the quilt has its estimate"
}

test "a customer can't withdraw a quilt that has been worked on" {
  expect objection("quilter", db => set_stage(edit db, "cabin", :withdrawn)) is none
  expect objection("ann", db => set_stage(edit db, "cabin", :withdrawn))
    == "a customer can't withdraw a quilt that has been worked on"
}

test "work is only logged or removed while a quilt is promised" {
  rule = "work is only logged or removed while a quilt is promised"
  session = Session { day: march(1), hours: 2 }
  expect objection("quilter", db => db.sessions.put(("rings", "1"), session)) is none
  expect objection("quilter", db => db.sessions.remove(("cabin", "1"))) is none
  expect objection("quilter", db => db.sessions.put((each("stars", "none"), "1"), session)) == rule
  expect objection("quilter", db => db.sessions.remove(("baby", "1"))) == rule
}

test "work is only logged for a day from when its quilt was added until today" {
  rule = "work is only logged for a day from when its quilt was added until today"
  var before = sample_state()
  _ = before.jobs.update("cabin", job => { job.requested_at = march(0).start_of_day() })
  before.sessions.put(("cabin", "old"), Session { day: march(-9), hours: 2 })
  expect objection_from(before, "quilter", db => db.sessions.remove(("cabin", "old"))) is none

  (day, is_allowed) = each((-1, false), (0, true), (1, true), (2, false))
  session = Session { day: march(day), hours: 2 }
  expect objection_from(before, "quilter", db => db.sessions.put(("cabin", "2"), session))
    == if is_allowed { none } else { some(rule) }
}

test "no work is logged that gives a quilt more than 24 hours in a day" {
  rule = "no work is logged that gives a quilt more than 24 hours in a day"
  var before = sample_state()
  before.sessions.put(("cabin", "2"), Session { day: march(1), hours: 20 })
  (id, session, is_allowed): (Text, Session, Bool) = each(
    ("cabin", Session { day: march(1), hours: 4 }, true),
    ("cabin", Session { day: march(1), hours: 4.1 }, false),
    ("cabin", Session { day: march(0), hours: 23 }, true),
    ("rings", Session { day: march(1), hours: 24 }, true),
  )

  expect objection_from(before, "quilter", db => db.sessions.put((id, "3"), session))
    == if is_allowed { none } else { some(rule) }
}

test "a day that an older release overfilled stops no other work, and its sessions can be removed" {
  var before = sample_state()
  for id in ["2", "3", "4"] {
    before.sessions.put(("cabin", id), Session { day: march(0), hours: 20 })
  }

  session = Session { day: march(1), hours: 2 }
  expect objection_from(before, "quilter", db => db.sessions.put(("cabin", "5"), session)) is none
  expect objection_from(before, "quilter", db => db.sessions.remove(("cabin", "2"))) is none
  expect objection_from(before, "quilter", db => set_stage(edit db, "cabin", :finished)) is none
}

test "only the quilter runs the studio" {
  rule = "only the quilter runs the studio"
  expect objection("quilter", db => db.studio.time_zone = "Asia/Tokyo") is none
  expect objection("ann", db => db.studio.time_zone = "Asia/Tokyo") == rule
  expect objection("quilter", db => db.weeks.put(march(1), week_off)) is none
  expect objection("ann", db => db.weeks.put(march(1), week_off)) == rule
  session = Session { day: march(1), hours: 2 }
  expect objection("ann", db => db.sessions.put(("rings", "1"), session)) == rule
}

fn set_stage(edit db: State, id: Str, stage: Stage) {
  job = db.jobs.get(id) else panic("it's in the sample")
  put_job(edit db, id, Job { ..job, stage })
}

// Adds to the history too, as each mutation does.
fn put_job(edit db: State, id: Str, job: Job) {
  db.jobs.put(id, job)
  db.history.put((id, db.history.count_under(id)), entry_for(job.customer_id))
}

fn entry_for(customer_id: Str) -> Private<Entry> {
  Private(customer_id, Entry { at: Moment.epoch(), event: :finished })
}

test "only its customer sets or moves a quilt's date" {
  rule = "only its customer sets or moves a quilt's date"
  later = Stage.promised(march(12), 12)
  expect objection("ann", db => set_stage(edit db, "rings", later)) is none
  expect objection("quilter", db => set_stage(edit db, "rings", later)) == rule
  expect objection("quilter", db => set_stage(edit db, "stars", :promised(march(12), 9))) == rule
}

test "a new date can be kept, and makes no other quilt late" {
  rule = "a new date can be kept, and makes no other quilt late"
  expect objection("bo", db => set_stage(edit db, "stars", :promised(march(9), 9))) is none
  expect objection("bo", db => set_stage(edit db, "stars", :promised(march(3), 9))) == rule
  expect objection("ann", db => set_stage(edit db, "rings", :promised(march(2), 12))) == rule
}

const today_rule: Text = "a new date counts on none of today's hours"

test "a new date needs none of today's hours" {
  expect objection("ann", db => set_stage(edit db, "rings", :promised(march(4), 12))) is none
  expect objection("ann", db => set_stage(edit db, "rings", :promised(march(3), 12))) == today_rule
  expect objection("bo", db => set_stage(edit db, "stars", :promised(march(8), 9))) == today_rule
  expect objection("ann", db => set_stage(edit db, "cabin", :promised(march(1), 2))) == today_rule
}

test "a quilt can't go ahead of one that shares its day and its risk, but can fall behind it" {
  var tied = sample_state()
  set_stage(edit tied, "stars", :promised(march(5), 9))
  expect objection_from(tied, "bo", db => set_stage(edit db, "stars", :promised(march(4), 9)))
    == "a new date jumps no tie"
  expect objection_from(tied, "bo", db => set_stage(edit db, "stars", :promised(march(9), 9)))
    is none
}

test "two dates that change together can pass a promise at risk, unless that makes it shorter" {
  (hours, rule): (JobHours, Text?) =
    each((2, none), (2.1, "a new date can be kept, and makes no other quilt late"))

  var before = sample_state()
  set_stage(edit before, "stars", :promised(march(5), 9))
  set_stage(edit before, "geese", :promised(march(2), 2))
  set_stage(edit before, "cabin", :promised(march(26), hours))
  found = objection_from(before, "ann", db => {
    set_stage(edit db, "geese", :promised(march(26), 2))
    set_stage(edit db, "cabin", :promised(march(2), hours))
  })

  expect found == rule
}

test "only the quilter says how much work a quilt needs" {
  shorter = Stage.promised(march(5), 1)
  expect objection("quilter", db => set_stage(edit db, "rings", shorter)) is none
  expect objection("ann", db => set_stage(edit db, "rings", shorter))
    == "only the quilter says how much work a quilt needs"
}

test "a quilt goes through its stages in order, and only the quilter finishes it" {
  rule = "a quilt goes through its stages in order, and only the quilter finishes it"
  expect objection("quilter", db => set_stage(edit db, "rings", :finished)) is none
  expect objection("ann", db => set_stage(edit db, "rings", :withdrawn)) is none
  expect objection("ann", db => set_stage(edit db, "rings", :finished)) == rule
  expect objection("quilter", db => set_stage(edit db, "rings", :estimated(12))) == rule
  expect objection("quilter", db => set_stage(edit db, "rings", :collected)) == rule
  expect objection("bo", db => put_job(edit db, "new", at_stage("bo", :estimated(1)))) == rule
}

test "a quilt's history is only added to" {
  rule = "a quilt's history is only added to"
  expect objection("ann", db => db.history.put(("rings", 1), entry_for("ann"))) is none
  expect objection("ann", db => db.history.put(("rings", 1), entry_for("bo"))) == rule
  expect objection("quilter", db => db.history.remove(("rings", 0))) == rule
}

test "a customer can't add to another's history" {
  expect objection(each("ann", "quilter", ""), db => db.history.put(("rings", 1), entry_for("ann")))
    is none
  expect objection("bo", db => db.history.put(("rings", 1), entry_for("ann")))
    == "a customer can't add to another's history"
}

test "no user can change who has been warned" {
  expect objection("", db => db.warnings.put("rings", march(5))) is none
  expect objection(each("ann", "bo", "quilter"), db => db.warnings.put("rings", march(5)))
    == "no user can change who has been warned"
  expect objection("", db => db.missed_days.put("rings", march(2))) is none
  expect objection(each("ann", "quilter"), db => db.missed_days.put("rings", march(2)))
    == "no user can change who has been warned"
}

test "a user can end a spell of risk, but can't bring one back" {
  expect objection("ann", db => db.ended_spells.put("rings", ())) is none
  var ended = sample_state()
  ended.ended_spells.put("rings", ())
  expect objection_from(ended, "", db => db.ended_spells.remove("rings")) is none
  expect objection_from(ended, each("ann", "quilter"), db => db.ended_spells.remove("rings"))
    == "no user can change who has been warned"
}

test "a customer adds only so much before the quilter answers" {
  expect objection("ann", db => db.unanswered.put("ann", 250)) is none
  expect objection("ann", db => db.unanswered.put("ann", 251))
    == "That's a lot of changes in a row. Please wait until the quilter has answered."
}

test "a quilt's history has each of its steps" {
  expect objection("quilter", db => db.jobs.put("rings", at_stage("ann", :withdrawn)))
    == "a quilt's history has each of its steps"
}

// ## Tops that are still to come

fn set_drop_off(edit db: State, id: Str, drop_off: Date?) {
  job = db.jobs.get(id) else panic("it's in the sample")
  put_job(edit db, id, Job { ..job, drop_off })
}

// The top for Rings comes on that day of March.
fn awaiting_rings(day: Int) -> State {
  var sample = sample_state()
  set_drop_off(edit sample, "rings", march(day))
  sample
}

test "only its customer moves a drop-off day, and only the quilter checks a top in, for good" {
  rule = "only its customer moves a drop-off day, and only the quilter checks a top in, for good"
  before = awaiting_rings(2)
  expect objection_from(before, "quilter", db => set_drop_off(edit db, "rings", none)) is none
  expect objection_from(before, "ann", db => set_drop_off(edit db, "rings", none)) == rule
  expect objection_from(before, "ann", db => set_drop_off(edit db, "rings", march(1))) is none
  expect objection_from(before, "quilter", db => set_drop_off(edit db, "rings", march(1))) == rule
  expect objection(each("ann", "quilter"), db => set_drop_off(edit db, "rings", march(1))) == rule

  asking = Job {
    ..at_stage("ann", :promised(march(5), 12)),
    drop_off: march(2),
    asked_drop_off: march(3),
  }

  expect objection_from(before, "ann", db => put_job(edit db, "rings", asking)) is none
  expect objection_from(before, "quilter", db => put_job(edit db, "rings", asking)) == rule
}

test "a quilt isn't worked on or finished until its top is checked in" {
  rule = "a quilt isn't worked on or finished until its top is checked in"
  (before, session) = (awaiting_rings(2), Session { day: march(1), hours: 2 })
  expect objection_from(before, "quilter", db => db.sessions.put(("rings", "1"), session)) == rule
  expect objection_from(before, "quilter", db => set_stage(edit db, "rings", :finished)) == rule
}

test "a quilt's history has its check-in" {
  checked_in = at_stage("ann", :promised(march(5), 12))
  expect objection_from(awaiting_rings(2), "quilter", db => db.jobs.put("rings", checked_in))
    == "a quilt's history has each of its steps"
}

test "a new drop-off day has to fit, as a new date does" {
  before = awaiting_rings(1)
  expect objection_from(before, "ann", db => set_drop_off(edit db, "rings", march(2))) is none
  expect objection_from(before, "ann", db => set_drop_off(edit db, "rings", march(each(0, 3))))
    == "a new date can be kept, and makes no other quilt late"
}

test "a new drop-off day takes no hours that the first of two flagged quilts needs" {
  var before = sample_state()
  set_stage(edit before, "rings", :promised(march(11), 8))
  set_drop_off(edit before, "rings", march(2))
  set_stage(edit before, "geese", :promised(march(12), 32))
  set_stage(edit before, "stars", :promised(march(12), 8))
  set_drop_off(edit before, "stars", march(9))
  expect objection_from(before, "ann", db => set_drop_off(edit db, "rings", march(8))) is none
  expect objection_from(before, "ann", db => set_drop_off(edit db, "rings", march(9)))
    == "a new date puts no other quilt behind in the plan, even among those that share a date"
}

test "a late top's check-in takes no hours that another promise needs" {
  var before = awaiting_rings(0)
  (hours, rule): (JobHours, Text?) =
    each((4, none), (8, today_rule), (9, "a new date can be kept, and makes no other quilt late"))

  set_stage(edit before, "stars", :promised(march(5), hours))
  expect objection_from(before, "quilter", db => set_drop_off(edit db, "rings", none)) == rule
}

test "a promise comes off hold only by a check-in or a new drop-off day" {
  // It's midnight in UTC, so it's still February 28 in Honolulu.
  (day, time_zone) = (each(-1, 0, 1), each("Pacific/Honolulu", "Asia/Tokyo"))
  found = objection_from(awaiting_rings(day), "quilter", db => db.studio.time_zone = time_zone)
  rule = "a promise comes off hold only by a check-in or a new drop-off day"
  expect found == if day == 0 and time_zone == "Pacific/Honolulu" { some(rule) } else { none }
}

test "a promise lapses only as its late top is checked in" {
  (day, is_checked_in) = each((0, true), (0, false), (1, true))
  found = objection_from(awaiting_rings(day), "quilter", db => {
    if is_checked_in { set_drop_off(edit db, "rings", none) }
    set_stage(edit db, "rings", :estimated(12))
  })

  rule = "a quilt goes through its stages in order, and only the quilter finishes it"
  expect found == if day == 0 and is_checked_in { none } else { some(rule) }
}
