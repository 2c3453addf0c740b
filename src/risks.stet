// The promises that the quilter no longer has the hours to keep.
import calls { Edit }
import time { Date }
import server/backend { Now, Staff, User }
import ../share/hours { Hours, Week }
import ./access
import ./account
import ./roles { has_quilters_rank }
import ./saved_schedule { hours_entered }
import ./schedule { Promise }
import ./state { State }
import ./weeks

// `shortfall` is the work that's due by then and would still be undone.
pub data Endangered { key id: Text, title: Text, customer: Text, due: Date, shortfall: Hours }

// The list has every endangered promise and no other, with its date and the hours that it lacks.
spec fn lists_the_endangered(list: [Endangered], db: State, now: Moment) -> Bool {
  is_complete = every id: Text {
    if saved_schedule.is_endangered(db, now, id) {
      any it in list { it.id == id }
    }
  }

  is_complete and every it in list {
    db.jobs.row(it.id)?.due() == it.due
      and it.shortfall
        == saved_schedule.shortfall(db.jobs, saved_schedule.calendar(db, now), :flags, it.id)
      and it.shortfall > 0
  }
}

export query endangered(staff: Staff, db: State, now: Now) -> List<Endangered> {
  claim if has_quilters_rank(staff.role) { succeeds }
  claim if succeeds { lists_the_endangered(result, db, now) }

  find_endangered(db, staff, now)
}

// What would be at risk if a week had these hours. With no `monday`, that's the usual week.
export query endangered_by(
  staff: Staff,
  db: State,
  now: Now,
  monday: Date?,
  days: Week,
) -> List<Endangered> {
  // `preview_is_true`, below, says what it returns.
  claim if has_quilters_rank(staff.role) { succeeds }

  var trial = copy db
  match monday {
    // allow(lost-edit): this is a dry run.
    some(chosen) => trial.weeks.put(chosen, days)
    none => trial.studio.usual_week = days
  }

  find_endangered(trial, staff, now)
}

fn find_endangered(db: State, staff: Staff, now: Moment) -> List<Endangered> {
  claim if has_quilters_rank(staff.role) { succeeds }
  claim if succeeds { lists_the_endangered(result, db, now) }

  schedule = saved_schedule.of(db, now)
  at_risk = schedule.at_risk()
  prove every promise in at_risk {
    schedule.promises.has(promise) and schedule.shortfall(promise) > 0
  }

  prove every promise in at_risk {
    db.jobs.row(promise.quilt_id)?.promise(promise.quilt_id, schedule.calendar.today) == promise
  }

  prove every id: Text {
    if saved_schedule.is_endangered(db, now, id) {
      db.jobs.row(id)?.promise(id, schedule.calendar.today) is some(promise)
        and at_risk.has(promise)
    }
  }

  at_risk.map(promise => endangered_quilt(db, staff, promise, schedule.shortfall(promise)))
}

fn endangered_quilt(db: State, staff: Staff, promise: Promise, shortfall: Hours) -> Endangered {
  claim if has_quilters_rank(staff.role) and db.jobs.row(promise.quilt_id) is not none { succeeds }
  claim if succeeds {
    result.id == promise.quilt_id
      and result.due.day_number() == promise.due
      and result.shortfall == shortfall
  }

  quilt = access.quilt(db, User.of_staff(staff), promise.quilt_id)
  Endangered {
    id: quilt.id,
    title: quilt.details.title,
    customer: account.name_of(db, quilt.job.customer_id),
    due: Date.from_day_number(promise.due),
    shortfall,
  }
}

// Nothing calls this. It proves that what she's shown before she saves some hours is just what's
// endangered once she has.
pub fn preview_is_true(
  staff: Staff,
  edit db: State,
  now: Now,
  monday: Date?,
  is_reset: Bool,
  change: Edit<Week>,
) -> ProofOnly<Bool> {
  claim if succeeds { result }

  before = copy db
  days = match monday {
    some(chosen) if is_reset => weeks.reset(staff, edit db, now, chosen, change)
    some(chosen) => weeks.set(staff, edit db, now, chosen, change)
    none => weeks.set_usual(staff, edit db, change)
  }

  // The preview enters the usual hours for the week, which gives the same calendar as a reset.
  if is_reset and monday is some(chosen) {
    var entered = copy before

    // allow(lost-edit): this is a dry run.
    entered.weeks.put(chosen, days)
    (previewed, saved) = (saved_schedule.calendar(entered, now), saved_schedule.calendar(db, now))
    prove every date: Date { hours_entered(entered, date) == hours_entered(db, date) }
    prove previewed.today == saved.today and previewed.left_today == saved.left_today
    prove every i in 0..730 { previewed.later_days[i] == saved.later_days[i] } by {
      date = Date.from_day_number(saved.today + 1 + i)
      prove previewed.later_days[i] == hours_entered(entered, date)
      prove saved.later_days[i] == hours_entered(db, date)
    }

    prove previewed == saved
  }

  preview = endangered_by(staff, before, now, monday, days)
  proof_only(lists_the_endangered(preview, db, now))
}
