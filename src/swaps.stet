// A customer swaps the dates of two of their quilts.
import calls { Seen }
import time { Date }
import server/backend { Now, Tx, User }
import server/private_rows { Private }
import ../share/events { Event }
import ./access
import ./booking
import ./history
import ./job { Job }
import ./planning
import ./schedule { Day }
import ./state { Entry, State }

// Each quilt is given with the date that it has before the swap.
pub data Swap { quilt_id: Text, due: Date, other_id: Text, other_due: Date }

// `title` is the other quilt's.
pub data Choice { title: Text, swap: Swap }

// Both quilts are the customer's and hold those dates, and nothing but the hours could rule it out.
pub spec fn Swap.is_open_to(self, db: State, user: User, now: Moment) -> Bool {
  @due != @other_due
    and is_free_to_give(db, user, now, @quilt_id, @due)
    and is_free_to_give(db, user, now, @other_id, @other_due)
}

spec fn is_free_to_give(db: State, user: User, now: Moment, id: Str, due: Date) -> Bool {
  job = db.jobs.row(id) else return false
  today = db.today(now).day_number()
  job.customer_id == user.id
    and job.due() == due
    and due.day_number() > today
    and if job.drop_off is some(day) {
      day.day_number() >= today
        and not (job.asked_drop_off is some(asked) and asked.day_number() >= today)
    }
}

spec fn Swap.follows_drop_offs(self, db: State) -> Bool {
  (if db.jobs.row(@quilt_id)?.drop_off is some(day) { day < @other_due })
    and (if db.jobs.row(@other_id)?.drop_off is some(day) { day < @due })
}

pub spec fn Swap.fits(self, db: State, now: Moment) -> Bool {
  (sooner_id, later_id) = if @due < @other_due {
    (@quilt_id, @other_id)
  } else {
    (@other_id, @quilt_id)
  }

  booking.swap_fits(db.jobs, planning.calendar(db, now), sooner_id, later_id)
}

spec fn Swap.event_for(self, id: Str) -> Event? {
  if id == @quilt_id { return :swapped(@due, @other_due) }
  if id == @other_id { :swapped(@other_due, @due) } else { none }
}

// Why the quilt can't be swapped with any other, or none if it can.
fn obstacle(job: Job, today: Day) -> Text? {
  due = job.due() else return "Both quilts need a promised date."
  if due.day_number() <= today { return "Only dates after today can be swapped." }
  if job.is_late(today) { return "A quilt can't be swapped while its top is late." }
  if job.new_drop_off(today) is not none {
    return "A quilt can't be swapped while you're asking for another drop-off day."
  }

  none
}

// The customer's quilts that this one can be swapped with, soonest first. They may have hundreds,
// so the hours are only tested for the one that they confirm.
export query choices(user: User, db: State, now: Now, id: Text) -> List<Choice> {
  claim if succeeds {
    result.all(it => it.swap.quilt_id == id and it.swap.is_open_to(db, user, now))
  }

  claim every swap: Swap {
    if swap.quilt_id == id and swap.is_open_to(db, user, now) {
      succeeds and result.any(it => it.swap == swap)
    }
  }

  today = db.today(now).day_number()
  due = swappable_date(access.own_quilt(db, user, id).job, today) else return []
  own = access.own_quilts(db, user)
  found = own.filter_map(other => {
    other_due = try swappable_date(other.job, today)
    if other_due == due { return none }
    swap = Swap { quilt_id: id, due, other_id: other.id, other_due }
    Choice { title: other.details.title, swap }
  })

  prove every swap: Swap {
    if swap.quilt_id == id and swap.is_open_to(db, user, now) { found.any(it => it.swap == swap) }
  } by {
    prove any other in own {
      other.id == swap.other_id and swappable_date(other.job, today) == swap.other_due
    }
  }

  found.sorted_by(choice => choice.swap.other_due)
}

fn swappable_date(job: Job, today: Day) -> Date? {
  if obstacle(job, today) is none { job.due() } else { none }
}

export mutation confirm(user: User, edit db: State, edit tx: Tx, seen: Seen<Swap>) {
  spec swap = seen.value
  spec was = old db
  spec is_allowed = swap.is_open_to(was, user, (old tx).now) and swap.follows_drop_offs(was)
  claim succeeds == (is_allowed and swap.fits(was, tx.now))
  claim if succeeds {
    booking.are_exchanged(was.jobs, db.jobs, swap.quilt_id, swap.other_id)
  }

  // The proof in privacy.stet relies on this.
  claim if fails {
    fails calls.CallError(refusal)
      and if check_allowed(was, user, (old tx).now, seen) fails why {
        identical(refusal, why)
      } else {
        identical(refusal, booking.too_few_hours())
      }
  }

  // Each of the two histories gets one entry, and no other changes.
  claim if succeeds {
    every id: Text {
      event = swap.event_for(id)
      count = was.history.count_in(:under(id))
      db.history.count_in(:under(id)) == count + (if event is none { 0 } else { 1 })
        and every n: Int {
          if event is some(added) and n == count {
            identical(
              db.history.row((id, n)),
              some(Private(user.id, Entry { at: tx.now, event: added })),
            )
          } else {
            identical(db.history.row((id, n)), was.history.row((id, n)))
          }
        }
    }
  }

  check_allowed(db, user, tx.now, seen)
  Swap { quilt_id: id, due, other_id, other_due } = seen.value
  calendar = planning.calendar(db, tx.now)
  (sooner_id, later_id) = if due < other_due { (id, other_id) } else { (other_id, id) }
  booking.swap(edit db.jobs, calendar, sooner_id, later_id)
  history.record(edit db, edit tx, id, :swapped(due, other_due))
  history.record(edit db, edit tx, other_id, :swapped(other_due, due))
}

// Tests all but the hours. Both quilts are found first, so a refusal tells nothing of another's.
pub fn check_allowed(db: State, user: User, now: Moment, seen: Seen<Swap>) {
  claim succeeds == (seen.value.is_open_to(db, user, now) and seen.value.follows_drop_offs(db))

  Swap { quilt_id: id, due, other_id, other_due } = seen.value
  job = access.own_quilt(db, user, id).job
  other = access.own_quilt(db, user, other_id).job
  today = db.today(now).day_number()
  if obstacle(job, today) is some(why) { fail calls.invalid(why) }
  if obstacle(other, today) is some(why) { fail calls.invalid(why) }

  (some(held), some(other_held)) = (job.due(), other.due()) else panic("that's an obstacle")
  seen.check_unchanged(Swap { ..seen.value, due: held, other_due: other_held })
  if due == other_due { fail calls.invalid("Those quilts have the same date.") }
  check_after_drop_off(job, other_due)
  check_after_drop_off(other, due)
}

// Such a date wouldn't fit anyway, but this is a reason that they can act on.
fn check_after_drop_off(job: Job, due: Date) {
  if job.drop_off is some(day) and due <= day {
    fail calls.invalid("A quilt can't be promised for a date on or before its drop-off day.")
  }
}
