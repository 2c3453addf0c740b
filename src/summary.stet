// A quilt as the page shows it, to its customer or to the quilter.
import calls { Seen }
import time { Date }
import server/backend { User }
import ../share/hours { JobHours }
import ../share/quilt { Details }
import ../share/status { Status }
import ./access { Quilt }
import ./account
import ./job { Job }
import ./state { State }

pub data Summary {
  key id: Text,
  customer: Text,
  details: Details,
  status: Status,
  wanted: Date,
  due: Date?,
  hours_left: JobHours?,
}

pub fn of_all(db: State, quilts: [Quilt]) -> List<Summary> { quilts.map(quilt => of(db, quilt)) }

pub fn of(db: State, quilt: Quilt) -> Summary {
  Summary {
    id: quilt.id,
    customer: account.name_of(db, quilt.job.customer_id),
    details: quilt.details,
    status: status_of(quilt.job),
    wanted: quilt.job.wanted,
    due: quilt.job.due(),
    hours_left: quilt.job.hours_left(),
  }
}

fn status_of(job: Job) -> Status {
  match job.stage {
    :requested => :awaiting_estimate
    :estimated(_) => :choosing_date
    :promised(_, _) => :in_line
  }
}

// Returns the quilt that someone is deciding about, unless it has changed since they saw it.
pub fn unchanged(db: State, user: User, seen: Seen<Summary>) -> Quilt {
  quilt = access.quilt(db, user, seen.value.id)
  seen.check_unchanged(of(db, quilt))
  quilt
}
