// The promises that the quilter no longer has the hours to keep.
import time { Date }
import server/backend { Now, Staff, User }
import ../share/hours { Hours, Week }
import ./access
import ./account
import ./planning
import ./state { State }

// `shortfall` is how many more hours it would take to finish all that's due by then.
pub data Endangered { key id: Text, title: Text, customer: Text, due: Date, shortfall: Hours }

export query endangered(staff: Staff, db: State, now: Now) -> List<Endangered> {
  find_endangered(db, staff, now)
}

// What would be at risk if a week had these hours. With no `monday`, that's the usual week.
export query endangered_by(
  staff: Staff,
  db: State,
  now: Now,
  monday: Date?,
  days: Week,
) -> List<Endangered> {
  var trial = copy db
  match monday {
    // allow(lost-edit): this is a dry run.
    some(chosen) => trial.weeks.put(chosen, days)
    none => trial.studio.usual_week = days
  }

  find_endangered(trial, staff, now)
}

fn find_endangered(db: State, staff: Staff, now: Moment) -> List<Endangered> {
  schedule = planning.schedule(db, now)
  schedule.at_risk().map(promise => {
    quilt = access.quilt(db, User.of_staff(staff), promise.quilt_id)
    Endangered {
      id: quilt.id,
      title: quilt.details.title,
      customer: account.name_of(db, quilt.job.customer_id),
      due: Date.from_day_number(promise.due),
      shortfall: schedule.shortfall(promise.due),
    }
  })
}
