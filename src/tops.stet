// Tops that are booked ahead, from their drop-off day to their check-in.
import calls { Seen }
import time { Date }
import server/backend { Now, Staff, Tx, User }
import ./access
import ./booking
import ./history
import ./job { Job }
import ./quilts
import ./saved_schedule
import ./schedule { Request }
import ./state { State }

// Asks for another drop-off day, and for a date after it.
export mutation ask_for(
  user: User,
  edit db: State,
  edit tx: Tx,
  id: Text,
  drop_off: Date,
  wanted: Date,
) {
  // A promised quilt keeps both of its days until its customer accepts new ones.
  claim if succeeds {
    (old db.jobs).row(id) is some(was)
      and db.jobs.row(id) is some(job)
      and job.stage == was.stage
      and job.drop_off == if was.due() is none { some(drop_off) } else { was.drop_off }
  }

  job = access.own_quilt(db, user, id).job
  if job.awaited_on() is none { fail not_awaited() }
  quilts.check_wanted(wanted, db.today(tx.now))
  quilts.check_drop_off(drop_off, wanted, db.today(tx.now))

  // Asking for the day that they hold takes back an earlier request.
  if job.due() is none or job.drop_off == drop_off {
    db.jobs.put(id, Job { ..job, wanted, drop_off, asked_drop_off: none })
  } else {
    db.jobs.put(id, Job { ..job, wanted, asked_drop_off: drop_off })
  }

  history.record(edit db, edit tx, id, :asked_to_bring(drop_off, wanted))
}

// `loses` is the date that the quilt would lose if its top were checked in now.
pub data CheckIn { quilt_id: Text, loses: Date? = none }

// What she's told before she confirms.
export query preview_check_in(staff: Staff, db: State, now: Now, id: Text) -> CheckIn {
  job = access.quilt(db, User.of_staff(staff), id).job
  CheckIn { quilt_id: id, loses: lost_date(db, now, id, job) }
}

// Others may have taken a late top's hours, so its date has to fit as a new one would.
fn lost_date(db: State, now: Moment, id: Str, job: Job) -> Date? {
  claim result == if is_too_late(db, now, id, job) { job.due() } else { none }

  :promised(due, hours_left) = job.stage else return none
  if not job.is_top_late(db.today(now).day_number()) { return none }
  others = saved_schedule.of(db, now, without: id)
  request = Request { quilt_id: id, hours_left }
  proof booking.schedule_knows_what_fits(db.jobs, others, request, due.day_number())
  if others.fits(request, due.day_number()) { none } else { due }
}

// The top is late, and even with it at hand, the quilt couldn't be promised its date afresh.
spec fn is_too_late(db: State, now: Moment, id: Str, job: Job) -> Bool {
  :promised(due, hours_left) = job.stage else return false
  request = Request { quilt_id: id, hours_left }
  job.is_top_late(db.today(now).day_number())
    and not booking.request_fits(
      db.jobs,
      saved_schedule.calendar(db, now),
      request,
      due.day_number(),
    )
}

export mutation check_in(staff: Staff, edit db: State, edit tx: Tx, seen: Seen<CheckIn>) {
  // The date stands or goes just as she was told.
  spec was_due = (old db.jobs).row(seen.value.quilt_id)?.due()
  claim if succeeds {
    db.jobs.row(seen.value.quilt_id) is some(job)
      and job.drop_off is none
      and job.due() == if seen.value.loses is none { was_due } else { none }
  }

  // It goes only if the top is late, and the date no longer fits.
  claim if succeeds {
    (old db.jobs).row(seen.value.quilt_id) is some(was)
      and seen.value.loses
        == if is_too_late(old db, tx.now, seen.value.quilt_id, was) { was.due() } else { none }
  }

  id = seen.value.quilt_id
  job = access.quilt(db, User.of_staff(staff), id).job
  if job.awaited_on() is none { fail not_awaited() }
  loses = lost_date(db, tx.now, id, job)
  seen.check_unchanged(CheckIn { quilt_id: id, loses })

  spec calendar = saved_schedule.calendar(db, tx.now)
  at_hand = Job { ..job, drop_off: none, asked_drop_off: none }
  if loses is some(due) and job.hours_left() is some(hours_left) {
    db.jobs.put(id, Job { ..at_hand, stage: :estimated(hours_left) })
    history.record(edit db, edit tx, id, :checked_in_too_late(due))
  } else {
    db.jobs.put(id, at_hand)
    proof if job.is_top_late(calendar.today) and job.stage is :promised(due, hours_left) {
      booking.a_promise_that_fits_is_harmless(
        old db.jobs,
        db.jobs,
        calendar,
        Request { quilt_id: id, hours_left },
        due.day_number(),
      )
    }

    history.record(edit db, edit tx, id, :checked_in)
  }
}

fn not_awaited() -> calls.CallError { calls.invalid("The quilter isn't waiting for this top.") }
