// Offering a date to a customer, and their accepting it.
import calls { Seen }
import time { Date }
import server/backend { Tx, User }
import ../share/events { Event }
import ./access
import ./booking
import ./history
import ./job { Job }
import ./quilts
import ./saved_schedule
import ./schedule { Day, Request, Schedule }
import ./state { State }

// `replaces` is the date that the quilt has been promised so far. Accepting also gives it
// `new_drop_off`, if its customer has asked for one.
pub data Offer { quilt_id: Text, date: Date, replaces: Date?, new_drop_off: Date? = none }

fn Offer.new(id: Str, job: Job, today: Day, date: Date) -> Offer {
  Offer { quilt_id: id, date, replaces: job.due(), new_drop_off: job.new_drop_off(today) }
}

// `asked` has the earliest date that fits, from the one that was asked for on. `soonest` has the
// earliest of all, if that's sooner.
pub data Offers { asked: Offer? = none, soonest: Offer? = none }

pub spec fn fits(db: State, now: Moment, id: Str, day: Day) -> Bool {
  booking.date_fits(db.jobs, saved_schedule.calendar(db, now), id, day)
}

// `offer` is for the first date that fits from `from` on, and is none only if there's no such date.
spec fn is_earliest(offer: Offer?, db: State, now: Moment, id: Str, from: Day) -> Bool {
  made = offer else return every day: Day { day < from or not fits(db, now, id, day) }
  offered = made.date.day_number()
  made.quilt_id == id
    and made.replaces == db.jobs.row(id)?.due()
    and made.new_drop_off == db.jobs.row(id)?.new_drop_off(db.today(now).day_number())
    and from <= offered
    and fits(db, now, id, offered)
    and every day: Day {
      if from <= day < offered { not fits(db, now, id, day) }
    }
}

// What the quilt's customer should be offered, going by the saved data alone.
pub spec fn Offers.are_right_for(self, db: State, now: Moment, id: Str) -> Bool {
  job = db.jobs.row(id) else return false
  (wanted, today) = (job.wanted.day_number(), db.today(now).day_number())
  due = job.due() else {
    first = if @soonest is none { @asked } else { @soonest }
    return is_earliest(@asked, db, now, id, wanted)
      and is_earliest(first, db, now, id, today)
      and (@soonest is none or @soonest != @asked)
  }

  // With a new drop-off day, even the date that it holds has to be accepted again.
  if job.new_drop_off(today) is not none {
    return @soonest is none and is_earliest(@asked, db, now, id, wanted)
  }

  // A promised quilt is only offered a later date if they've asked for one, or theirs is at risk.
  may_be_later = job.wanted > due or saved_schedule.is_endangered(db, now, id)
  @soonest is none and match @asked {
    some(offer) => is_earliest(offer, db, now, id, wanted)
      and (offer.date < due or (offer.date > due and may_be_later))
    none => every day: Day {
      if wanted <= day and (day < due.day_number() or may_be_later) { not fits(db, now, id, day) }
    }
  }
}

pub fn for_job(db: State, now: Moment, id: Str, job: Job) -> Offers {
  proved require db.jobs.row(id) == job
  claim result.are_right_for(db, now, id)

  if job.hours_left() is none { return Offers {} }
  others = saved_schedule.of(db, now, without: id)
  today = others.calendar.today
  request = job.request(id, today) else return Offers {}
  asked = earliest(others, job, request, job.wanted)
  prove every day: Day {
    schedule.fits_among(others.promises, others.calendar, request, day) == fits(db, now, id, day)
  } by {
    booking.schedule_knows_what_fits(db.jobs, others, request, day)
  }

  prove is_earliest(asked, db, now, id, job.wanted.day_number())
  if job.new_drop_off(today) is not none { return Offers { asked } }
  if job.due() is some(due) {
    is_at_risk = request.held is some(held) and saved_schedule.of(db, now).is_at_risk(held)
    proof booking.a_held_date_that_fits_is_safe(db.jobs, others.calendar, id, due)
    is_useful = asked is some(offer) and is_worth_moving(job.wanted, due, offer.date, is_at_risk)
    return Offers { asked: if is_useful { asked } else { none } }
  }

  soonest = earliest(others, job, request, db.today(now))
  prove is_earliest(soonest, db, now, id, today)
  Offers { asked, soonest: if soonest != asked { soonest } else { none } }
}

fn earliest(others: Schedule, job: Job, request: Request, from: Date) -> Offer? {
  claim result?.date.day_number() == others.earliest_fit(request, from.day_number())
  claim if result is some(offer) {
    offer == Offer(request.quilt_id, job, others.calendar.today, offer.date)
  }

  day = try others.earliest_fit(request, from.day_number())
  Offer(request.quilt_id, job, others.calendar.today, Date.from_day_number(day))
}

// Nobody is offered a later date than they have, unless they've asked for one or theirs is at risk.
fn is_worth_moving(wanted: Date, due: Date, offered: Date, is_at_risk: Bool) -> Bool {
  offered < due or (offered > due and (wanted > due or is_at_risk))
}

// This changes what's offered, and never what has been promised.
export mutation ask_for(user: User, edit db: State, edit tx: Tx, id: Text, wanted: Date) {
  claim if succeeds {
    (old db.jobs).row(id) is some(was) and db.jobs.row(id) == Job { ..was, wanted }
  }

  job = access.own_quilt(db, user, id).job
  if not job.is_open() { fail calls.invalid("This quilt isn't waiting for a date.") }
  quilts.check_wanted(wanted, db.today(tx.now))
  if job.offered_drop_off(db.today(tx.now).day_number()) is some(day) and wanted <= day {
    fail calls.invalid("Choose a date after your drop-off day.", field: "wanted")
  }

  db.jobs.put(id, Job { ..job, wanted })
  history.record(edit db, edit tx, id, :asked_for(wanted))
}

// An offer holds no time, so its date is tested again here. Changes are saved one at a time, so the
// second of two customers who accept at once is tested against the first one's promise.
export mutation accept(user: User, edit db: State, edit tx: Tx, seen: Seen<Offer>) {
  claim if succeeds { db.jobs.row(seen.value.quilt_id)?.due() == seen.value.date }

  // The drop-off day changes only to one that was in the offer.
  spec kept = (old db.jobs).row(seen.value.quilt_id)?.drop_off
  claim if succeeds {
    db.jobs.row(seen.value.quilt_id)?.drop_off
      == if seen.value.new_drop_off is none { kept } else { seen.value.new_drop_off }
  }

  Offer { quilt_id: id, date, .. } = seen.value
  job = access.own_quilt(db, user, id).job
  offer = Offer(id, job, db.today(tx.now).day_number(), date)
  seen.check_unchanged(offer)
  if job.due() == date and offer.new_drop_off is none { return }

  calendar = saved_schedule.calendar(db, tx.now)
  booking.book(edit db.jobs, calendar, id, date)
  history.record(edit db, edit tx, id, acceptance(offer))
}

fn acceptance(offer: Offer) -> Event {
  if offer.new_drop_off is some(day) { return :moved_drop_off(day, offer.date) }
  if offer.replaces is some(due) { :moved(due, offer.date) } else { :promised(offer.date) }
}

// Nothing calls this. It proves that a customer who accepts an offer that they've just been sent
// gets that date.
pub fn an_offer_can_be_accepted(
  user: User,
  edit db: State,
  edit tx: Tx,
  id: Text,
  is_soonest: Bool,
) -> Bool fails nothing {
  claim result

  if db.jobs.get(id)?.customer_id != user.id { return true }
  page = quilts.one(user, db, tx.now, id) catch _ { return false }
  offer = (if is_soonest { page.offers.soonest } else { page.offers.asked }) else return true
  accept(user, edit db, edit tx, Seen.of(offer)) catch _ { return false }
  db.jobs.get(id)?.due() == offer.date
}
