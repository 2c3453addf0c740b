// What the quilter does with a quilt.
import calls { Seen }
import server/backend { Staff, User }
import ../share/hours { JobHours }
import ./job { Job }
import ./state { State }
import ./summary { Summary }

// Sets the hours that a quilt still needs.
export mutation estimate(staff: Staff, edit db: State, seen: Seen<Summary>, hours: JobHours) {
  quilt = summary.unchanged(db, User.of_staff(staff), seen)
  db.jobs.put(quilt.id, Job { ..quilt.job, stage: :estimated(hours) })
}
