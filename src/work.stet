// What the quilter does with a quilt.
import calls { Seen }
import time { Date }
import server/backend { Staff, Tx, User }
import ../share/events { Message }
import ../share/hours
import ../share/hours { JobHours, SessionHours }
import ./access { Quilt }
import ./history
import ./job { Job, Session, Stage }
import ./state { State }
import ./summary { Summary }

// Sets the hours that a quilt still needs. A promised date stays, even if that puts it at risk.
export mutation estimate(
  staff: Staff,
  edit db: State,
  edit tx: Tx,
  seen: Seen<Summary>,
  hours: JobHours,
) {
  quilt = summary.unchanged(db, User.of_staff(staff), tx.now, seen)
  stage: Stage = match quilt.job.stage {
    :requested | :estimated(_) => :estimated(hours)
    :promised(due, _) => :promised(due, hours)
    else => fail no_more_work()
  }

  db.jobs.put(quilt.id, Job { ..quilt.job, stage })
  history.record(edit db, edit tx, quilt.id, :estimated(hours))
}

// Takes the hours that she worked off what's left.
export mutation log(
  staff: Staff,
  edit db: State,
  edit tx: Tx,
  seen: Seen<Summary>,
  day: Date,
  hours: SessionHours,
) {
  quilt = summary.unchanged(db, User.of_staff(staff), tx.now, seen)
  :promised(due, hours_left) = quilt.job.stage else fail not_under_way()
  check_has_top(quilt)
  still_left = JobHours.of(hours_left - hours) else fail calls.invalid(
    "That uses up the estimate. Finish the quilt, or raise the hours to go."
  )

  add_session(edit db, edit tx, quilt, Session { day, hours })
  db.jobs.put(quilt.id, Job { ..quilt.job, stage: :promised(due, still_left) })
}

// `hours` is for a last session that she hasn't logged yet.
export mutation finish(
  staff: Staff,
  edit db: State,
  edit tx: Tx,
  seen: Seen<Summary>,
  day: Date,
  hours: SessionHours?,
) {
  quilt = summary.unchanged(db, User.of_staff(staff), tx.now, seen)
  if quilt.job.stage is not :promised(_, _) { fail not_under_way() }
  check_has_top(quilt)
  if hours is some(worked) {
    add_session(edit db, edit tx, quilt, Session { day, hours: worked })
  }

  db.jobs.put(quilt.id, Job { ..quilt.job, stage: :finished })
  history.record(edit db, edit tx, quilt.id, :finished)
}

// Takes back a session that was logged by mistake.
export mutation unlog(
  staff: Staff,
  edit db: State,
  edit tx: Tx,
  seen: Seen<Summary>,
  session_id: Text,
) {
  quilt = summary.unchanged(db, User.of_staff(staff), tx.now, seen)
  :promised(due, hours_left) = quilt.job.stage else fail not_under_way()
  session = db.sessions.get((quilt.id, session_id))
    else fail calls.not_found("Those hours have been removed already.")
  restored = JobHours.of(hours_left + session.hours)
    else fail calls.invalid("That would leave over 999 hours to go.")

  db.sessions.remove((quilt.id, session_id))
  db.jobs.put(quilt.id, Job { ..quilt.job, stage: :promised(due, restored) })
  history.record(edit db, edit tx, quilt.id, :unlogged(session.day, session.hours))
}

export mutation hand_over(staff: Staff, edit db: State, edit tx: Tx, seen: Seen<Summary>) {
  quilt = summary.unchanged(db, User.of_staff(staff), tx.now, seen)
  if quilt.job.stage is not :finished { fail calls.invalid("This quilt isn't ready to pick up.") }
  db.jobs.put(quilt.id, Job { ..quilt.job, stage: :collected })
  history.record(edit db, edit tx, quilt.id, :collected)
}

// For a top that she can't quilt after all. Any promise ends with it.
export mutation send_back(
  staff: Staff,
  edit db: State,
  edit tx: Tx,
  seen: Seen<Summary>,
  reason: Message,
) {
  quilt = summary.unchanged(db, User.of_staff(staff), tx.now, seen)
  if not quilt.job.is_open() { fail no_more_work() }
  db.jobs.put(quilt.id, Job { ..quilt.job, stage: :withdrawn })
  history.record(edit db, edit tx, quilt.id, :sent_back(reason))
}

fn add_session(edit db: State, edit tx: Tx, quilt: Quilt, session: Session) {
  if session.day > db.today(tx.now) {
    fail calls.invalid("That day hasn't come yet.", field: "day")
  }

  if session.day < db.today(quilt.job.requested_at) {
    fail calls.invalid("That day is before the quilt was added.", field: "day")
  }

  // On a failure, the store takes the session out again.
  db.sessions.insert((quilt.id, tx.new_id()), session)
  total = db.hours_done_on(quilt.id, session.day)
  if total > 24 {
    earlier = hours.text(total - session.hours)
    fail calls.invalid(
      "A quilt can't get more than 24 hours in a day, and this one has {earlier} for that day already."
    )
  }

  history.record(edit db, edit tx, quilt.id, :worked(session.day, session.hours))
}

fn check_has_top(quilt: Quilt) {
  if quilt.job.drop_off is not none { fail calls.invalid("Check the top in first.") }
}

fn not_under_way() -> calls.CallError {
  calls.invalid("Only a quilt that's promised and unfinished can be worked on.")
}

fn no_more_work() -> calls.CallError { calls.invalid("There's no more work to do on this quilt.") }
