// What the quilter does with a quilt.
import calls { Seen }
import server/backend { Staff, User }
import ../share/hours { JobHours }
import ./job { Job, Stage }
import ./state { State }
import ./summary { Summary }

// Sets the hours that a quilt still needs. A promised date stays, even if that puts it at risk.
export mutation estimate(staff: Staff, edit db: State, seen: Seen<Summary>, hours: JobHours) {
  quilt = summary.unchanged(db, User.of_staff(staff), seen)
  stage: Stage = match quilt.job.stage {
    :requested | :estimated(_) => :estimated(hours)
    :promised(due, _) => :promised(due, hours)
  }

  db.jobs.put(quilt.id, Job { ..quilt.job, stage })
}
