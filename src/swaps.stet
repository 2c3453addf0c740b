// A customer swaps the dates of two of their quilts.
import calls { Seen }
import time { Date }
import server/backend { Now, Tx, User }
import server/private_rows { Private }
import ../share/events { Event }
import ./access
import ./backlog { Basis, lacking }
import ./booking
import ./history
import ./job { Job }
import ./saved_schedule { shortfall, standing }
import ./schedule { Calendar, Day, Promise, Schedule }
import ./state { Entry, Jobs, State }

part lemmas/swaps

// Each quilt is given with the date that it has before the swap.
pub data Swap { quilt_id: Text, due: Date, other_id: Text, other_due: Date }

// `title` is the other quilt's.
pub data Choice { title: Text, swap: Swap }

// Both quilts are the customer's and hold those dates, and nothing but the hours could rule it out.
pub spec fn Swap.is_open_to(self, db: State, user: User, now: Moment) -> Bool {
  @due != @other_due
    and is_free_to_give(db, user, now, @quilt_id, @due)
    and is_free_to_give(db, user, now, @other_id, @other_due)
}

spec fn is_free_to_give(db: State, user: User, now: Moment, id: Str, due: Date) -> Bool {
  job = db.jobs.row(id) else return false
  today = db.today(now).day_number()
  job.customer_id == user.id
    and job.due() == due
    and due.day_number() > today
    and if job.drop_off is some(day) {
      day.day_number() >= today
        and not (job.asked_drop_off is some(asked) and asked.day_number() >= today)
    }
}

spec fn Swap.follows_drop_offs(self, db: State) -> Bool {
  (if db.jobs.row(@quilt_id)?.drop_off is some(day) { day < @other_due })
    and (if db.jobs.row(@other_id)?.drop_off is some(day) { day < @due })
}

pub spec fn Swap.fits(self, db: State, now: Moment) -> Bool {
  (sooner_id, later_id) = if @due < @other_due {
    (@quilt_id, @other_id)
  } else {
    (@other_id, @quilt_id)
  }

  swap_fits(db.jobs, saved_schedule.calendar(db, now), sooner_id, later_id)
}

spec fn Swap.event_for(self, id: Str) -> Event? {
  if id == @quilt_id { return :swapped(@due, @other_due) }
  if id == @other_id { :swapped(@other_due, @due) } else { none }
}

// Why the quilt can't be swapped with any other, or none if it can.
fn obstacle(job: Job, today: Day) -> Text? {
  due = job.due() else return "Both quilts need a promised date."
  if due.day_number() <= today { return "Only dates after today can be swapped." }
  if job.is_top_late(today) { return "A quilt can't be swapped while its top is late." }
  if job.new_drop_off(today) is not none {
    return "A quilt can't be swapped while you're asking for another drop-off day."
  }

  none
}

// The customer's quilts that this one can be swapped with, soonest first. They may have hundreds,
// so the hours are only tested for the one that they confirm.
export query choices(user: User, db: State, now: Now, id: Text) -> List<Choice> {
  claim if succeeds {
    result.all(it => it.swap.quilt_id == id and it.swap.is_open_to(db, user, now))
  }

  claim every swap: Swap {
    if swap.quilt_id == id and swap.is_open_to(db, user, now) {
      succeeds and result.any(it => it.swap == swap)
    }
  }

  today = db.today(now).day_number()
  due = swappable_date(access.own_quilt(db, user, id).job, today) else return []
  own = access.own_quilts(db, user)
  found = own.filter_map(other => {
    other_due = try swappable_date(other.job, today)
    if other_due == due { return none }
    swap = Swap { quilt_id: id, due, other_id: other.id, other_due }
    Choice { title: other.details.title, swap }
  })

  prove every swap: Swap {
    if swap.quilt_id == id and swap.is_open_to(db, user, now) { found.any(it => it.swap == swap) }
  } by {
    prove any other in own {
      other.id == swap.other_id and swappable_date(other.job, today) == swap.other_due
    }
  }

  found.sorted_by(choice => choice.swap.other_due)
}

fn swappable_date(job: Job, today: Day) -> Date? {
  if obstacle(job, today) is none { job.due() } else { none }
}

export mutation confirm(user: User, edit db: State, edit tx: Tx, seen: Seen<Swap>) {
  spec swap = seen.value
  spec was = old db
  spec is_allowed = swap.is_open_to(was, user, (old tx).now) and swap.follows_drop_offs(was)
  claim succeeds == (is_allowed and swap.fits(was, tx.now))
  claim if succeeds {
    are_exchanged(was.jobs, db.jobs, swap.quilt_id, swap.other_id)
  }

  // The proof in privacy.stet relies on this.
  claim if fails {
    fails calls.CallError(refusal)
      and if check_allowed(was, user, (old tx).now, seen) fails why {
        identical(refusal, why)
      } else {
        identical(refusal, too_few_hours())
      }
  }

  // Each of the two histories gets one entry, and no other changes.
  claim if succeeds {
    every id: Text {
      event = swap.event_for(id)
      count = was.history.count_in(:under(id))
      db.history.count_in(:under(id)) == count + (if event is none { 0 } else { 1 })
        and every n: Int {
          if event is some(added) and n == count {
            identical(
              db.history.row((id, n)),
              some(Private(user.id, Entry { at: tx.now, event: added })),
            )
          } else {
            identical(db.history.row((id, n)), was.history.row((id, n)))
          }
        }
    }
  }

  check_allowed(db, user, tx.now, seen)
  Swap { quilt_id: id, due, other_id, other_due } = seen.value
  calendar = saved_schedule.calendar(db, tx.now)
  (sooner_id, later_id) = if due < other_due { (id, other_id) } else { (other_id, id) }
  trade_dates(edit db.jobs, calendar, sooner_id, later_id)
  prove id != other_id
    and db.jobs.row(id)?.customer_id == user.id
    and db.jobs.row(other_id)?.customer_id == user.id
  history.record(edit db, edit tx, id, :swapped(due, other_due))
  history.record(edit db, edit tx, other_id, :swapped(other_due, due))
  prove every key: (Text, Int) {
    is_added = (key.0 == id or key.0 == other_id) and key.1 == was.history.count_in(:under(key.0))
    is_added or identical(db.history.row(key), was.history.row(key))
  }
}

// Tests all but the hours. Both quilts are found first, so a refusal tells nothing of another's.
pub fn check_allowed(db: State, user: User, now: Moment, seen: Seen<Swap>) {
  claim succeeds == (seen.value.is_open_to(db, user, now) and seen.value.follows_drop_offs(db))

  Swap { quilt_id: id, due, other_id, other_due } = seen.value
  job = access.own_quilt(db, user, id).job
  other = access.own_quilt(db, user, other_id).job
  today = db.today(now).day_number()
  if obstacle(job, today) is some(why) { fail calls.invalid(why) }
  if obstacle(other, today) is some(why) { fail calls.invalid(why) }

  (some(held), some(other_held)) = (job.due(), other.due()) else panic("that's an obstacle")
  seen.check_unchanged(Swap { ..seen.value, due: held, other_due: other_held })
  if due == other_due { fail calls.invalid("Those quilts have the same date.") }
  check_after_drop_off(job, other_due)
  check_after_drop_off(other, due)
}

// Such a date wouldn't fit anyway, but this is a reason that they can act on.
fn check_after_drop_off(job: Job, due: Date) {
  if job.drop_off is some(day) and due <= day {
    fail calls.invalid("A quilt can't be promised for a date on or before its drop-off day.")
  }
}

// ## Whether the hours allow it

// The quilts may differ in their hours and drop-off days, so both dates have to fit as new ones do.
// They're tested together, since neither may fit while the other quilt still holds it.
pub fn trade_dates(edit jobs: Jobs, calendar: Calendar, sooner_id: Text, later_id: Text) {
  proved require jobs.row(sooner_id)?.promise(sooner_id, calendar.today) is some(sooner)
    and jobs.row(later_id)?.promise(later_id, calendar.today) is some(later)
    and sooner.due < later.due
  claim succeeds == swap_fits(old jobs, calendar, sooner_id, later_id)
  claim if fails refusal { identical(refusal, too_few_hours()) }
  claim if succeeds { are_exchanged(old jobs, jobs, sooner_id, later_id) }
  claim if succeeds {
    is_harmless_swap(old jobs, jobs, calendar, sooner_id, later_id)
  }

  // Nobody's quilt is any later for it.
  claim if succeeds {
    every id: Text, basis: Basis {
      shortfall(jobs, calendar, basis, id) <= shortfall(old jobs, calendar, basis, id)
    }
  }

  before = copy jobs
  exchange_dates(edit jobs, sooner_id, later_id)
  proof one_exchange_decides(before, jobs, calendar, sooner_id, later_id)

  // On a failure, the store undoes the exchange.
  if not leaves_enough_hours(before, jobs, calendar, sooner_id, later_id) { fail too_few_hours() }
}

// Saying whose quilt would be short would tell the customer about it.
fn too_few_hours() -> calls.CallError {
  calls.invalid("Sorry, there aren't enough free hours for that swap, so nothing has changed.")
}

fn leaves_enough_hours(
  before: Jobs,
  after: Jobs,
  calendar: Calendar,
  sooner_id: Str,
  later_id: Str,
) -> Bool {
  proved require after.row(sooner_id)?.promise(sooner_id, calendar.today) is not none
    and after.row(later_id)?.promise(later_id, calendar.today) is some(ahead)
    and before.row(later_id)?.due() is some(left)
    and ahead.due < left.day_number()
  claim result == is_harmless_swap(before, after, calendar, sooner_id, later_id)

  (was, all) = (saved_schedule.of_jobs(before, calendar), saved_schedule.of_jobs(after, calendar))
  others = saved_schedule.of_jobs(after, calendar, without: later_id)
  held = before.get(later_id)?.due()?.day_number()

  proof each_promise_decides(before, after, was, all, others, sooner_id, later_id)
  all.promises.all(promise => {
    // A promise that has its hours without today's needs no other test.
    short = all.shortfall(promise, basis: :from_tomorrow)
    if short == 0 { return true }
    if promise.quilt_id == sooner_id or promise.quilt_id == later_id { return false }
    is_harmed = short > was.shortfall(promise, basis: :from_tomorrow)
      or all.shortfall(promise) > was.shortfall(promise)
      or all.shortfall(promise, basis: :plan) > was.shortfall(promise, basis: :plan)
    is_jumped_tie = promise.due == held and short > others.shortfall(promise, basis: :from_tomorrow)
    not is_harmed and not is_jumped_tie
  })
}

fn exchange_dates(edit jobs: Jobs, id: Text, other_id: Text) {
  (some(job), some(other)) = (jobs.get(id), jobs.get(other_id)) else panic("both are saved")
  jobs.put(id, with_date_of(job, other))
  jobs.put(other_id, with_date_of(other, job))
}

fn with_date_of(job: Job, other: Job) -> Job {
  (:promised(_, hours_left), :promised(due, _)) =
    (job.stage, other.stage) else panic("both are promised")
  Job { ..job, wanted: due, stage: :promised(due, hours_left) }
}

// ## What that means

// What it means for two saved quilts to fit each other's dates.
spec fn swap_fits(jobs: Jobs, calendar: Calendar, sooner_id: Text, later_id: Text) -> Bool {
  opaque

  any after: Jobs {
    are_exchanged(jobs, after, sooner_id, later_id)
      and is_harmless_swap(jobs, after, calendar, sooner_id, later_id)
  }
}

// Both quilts have all their hours and no other promise has fewer than it had, however they're
// counted. The one that has gone ahead jumps no tie.
spec fn is_harmless_swap(
  before: Jobs,
  after: Jobs,
  calendar: Calendar,
  sooner_id: Str,
  later_id: Str,
) -> Bool {
  held = before.row(later_id)?.due()?.day_number()
  due = after.row(later_id)?.due()?.day_number() else return false
  booking.jumps_no_tie(after, calendar, later_id, held, due) and every basis: Basis {
    booking.is_harmless(before, after, calendar, basis, sooner_id)
      and booking.is_harmless(before, after, calendar, basis, later_id)
  }
}

// Each has the other's date, which is also the one asked for, and nothing else has changed.
spec fn are_exchanged(before: Jobs, after: Jobs, id: Str, other_id: Str) -> Bool {
  has_date_of(before, after, id, other_id)
    and has_date_of(before, after, other_id, id)
    and every third: Text {
      third == id or third == other_id or identical(after.row(third), before.row(third))
    }
}

spec fn has_date_of(before: Jobs, after: Jobs, id: Str, other_id: Str) -> Bool {
  before.row(id) is some(was)
    and was.stage is :promised(_, hours_left)
    and before.row(other_id)?.due() is some(due)
    and identical(
      after.row(id),
      some(Job { ..was, wanted: due, stage: :promised(due, hours_left) }),
    )
}
