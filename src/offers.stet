// Offering a date to a customer, and their accepting it.
import calls { Seen }
import time { Date }
import server/backend { Tx, User }
import ../share/events { Event }
import ./access
import ./booking
import ./history
import ./job { Job }
import ./planning
import ./quilts
import ./schedule { Request, Schedule }
import ./state { State }

// `replaces` is the date that the quilt has been promised so far.
pub data Offer { quilt_id: Text, date: Date, replaces: Date? }

// `asked` has the earliest date that fits, from the one that was asked for on. `soonest` has the
// earliest of all, if that's sooner.
pub data Offers { asked: Offer? = none, soonest: Offer? = none }

pub fn for_job(db: State, now: Moment, id: Str, job: Job) -> Offers {
  request = job.request(id) else return Offers {}
  others = planning.schedule(db, now, without: id)
  asked = earliest(others, request, job.wanted)
  soonest = earliest(others, request, db.today(now))
  if job.due() is some(due) {
    is_at_risk = planning.schedule(db, now).shortfall(due.day_number()) > 0
    is_useful = asked is some(offer) and is_worth_moving(job.wanted, due, offer.date, is_at_risk)
    return Offers { asked: if is_useful { asked } else { none } }
  }

  Offers { asked, soonest: if soonest != asked { soonest } else { none } }
}

fn earliest(others: Schedule, request: Request, from: Date) -> Offer? {
  day = try others.earliest_fit(request, from.day_number())
  Offer {
    quilt_id: request.quilt_id,
    date: Date.from_day_number(day),
    replaces: request.held.map(held => Date.from_day_number(held)),
  }
}

// Nobody is offered a later date than they have, unless they've asked for one or theirs is at risk.
fn is_worth_moving(wanted: Date, due: Date, offered: Date, is_at_risk: Bool) -> Bool {
  offered < due or (offered > due and (wanted > due or is_at_risk))
}

// This changes what's offered, and never what has been promised.
export mutation ask_for(user: User, edit db: State, edit tx: Tx, id: Text, wanted: Date) {
  job = access.own_quilt(db, user, id).job
  if not job.is_open() { fail calls.invalid("This quilt isn't waiting for a date.") }
  quilts.check_wanted(wanted, db.today(tx.now))
  db.jobs.put(id, Job { ..job, wanted })
  history.record(edit db, edit tx, id, :asked_for(wanted))
}

// An offer holds no time, so its date is tested again here. Changes are saved one at a time, so the
// second of two customers who accept at once is tested against the first one's promise.
export mutation accept(user: User, edit db: State, edit tx: Tx, seen: Seen<Offer>) {
  Offer { quilt_id: id, date, .. } = seen.value
  job = access.own_quilt(db, user, id).job
  seen.check_unchanged(Offer { quilt_id: id, date, replaces: job.due() })
  if job.due() == date { return }

  calendar = planning.calendar(db, tx.now)
  booking.book(edit db.jobs, calendar, id, date)
  history.record(edit db, edit tx, id, acceptance(job.due(), date))
}

fn acceptance(replaced: Date?, date: Date) -> Event {
  if replaced is some(due) { :moved(due, date) } else { :promised(date) }
}
