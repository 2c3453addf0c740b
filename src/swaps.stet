// A customer swaps the dates of two of their quilts.
import calls { Seen }
import time { Date }
import server/backend { Now, Tx, User }
import ./access
import ./booking
import ./history
import ./job { Job }
import ./planning
import ./schedule { Day }
import ./state { State }

// Each quilt is given with the date that it has before the swap.
pub data Swap { quilt_id: Text, due: Date, other_id: Text, other_due: Date }

// `title` is the other quilt's.
pub data Choice { title: Text, swap: Swap }

// Why the quilt can't be swapped with any other, or none if it can.
fn obstacle(job: Job, today: Day) -> Text? {
  due = job.due() else return "Both quilts need a promised date."
  if due.day_number() <= today { return "Only dates after today can be swapped." }
  if job.is_late(today) { return "A quilt can't be swapped while its top is late." }
  if job.new_drop_off(today) is not none {
    return "A quilt can't be swapped while you're asking for another drop-off day."
  }

  none
}

// The customer's quilts that this one can be swapped with, soonest first. They may have hundreds,
// so the hours are only tested for the one that they confirm.
export query choices(user: User, db: State, now: Now, id: Text) -> List<Choice> {
  today = db.today(now).day_number()
  due = swappable_date(access.own_quilt(db, user, id).job, today) else return []
  found = access.own_quilts(db, user).filter_map(other => {
    other_due = try swappable_date(other.job, today)
    if other_due == due { return none }
    swap = Swap { quilt_id: id, due, other_id: other.id, other_due }
    Choice { title: other.details.title, swap }
  })

  found.sorted_by(choice => choice.swap.other_due)
}

fn swappable_date(job: Job, today: Day) -> Date? {
  if obstacle(job, today) is none { job.due() } else { none }
}

export mutation confirm(user: User, edit db: State, edit tx: Tx, seen: Seen<Swap>) {
  Swap { quilt_id: id, due, other_id, other_due } = seen.value
  job = access.own_quilt(db, user, id).job
  other = access.own_quilt(db, user, other_id).job
  today = db.today(tx.now).day_number()
  if obstacle(job, today) is some(why) { fail calls.invalid(why) }
  if obstacle(other, today) is some(why) { fail calls.invalid(why) }

  (some(held), some(other_held)) = (job.due(), other.due()) else panic("that's an obstacle")
  seen.check_unchanged(Swap { ..seen.value, due: held, other_due: other_held })
  if due == other_due { fail calls.invalid("Those quilts have the same date.") }
  check_after_drop_off(job, other_due)
  check_after_drop_off(other, due)

  calendar = planning.calendar(db, tx.now)
  (sooner_id, later_id) = if due < other_due { (id, other_id) } else { (other_id, id) }
  booking.swap(edit db.jobs, calendar, sooner_id, later_id)
  history.record(edit db, edit tx, id, :swapped(due, other_due))
  history.record(edit db, edit tx, other_id, :swapped(other_due, due))
}

// Such a date wouldn't fit anyway, but this is a reason that they can act on.
fn check_after_drop_off(job: Job, due: Date) {
  if job.drop_off is some(day) and due <= day {
    fail calls.invalid("A quilt can't be promised for a date on or before its drop-off day.")
  }
}
