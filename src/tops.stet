// Tops that are booked ahead, from their drop-off day to their check-in.
import calls { Seen }
import server/backend { Staff, Tx, User }
import ./access
import ./history
import ./job { Job }
import ./state { State }

pub data CheckIn { quilt_id: Text }

export mutation check_in(staff: Staff, edit db: State, edit tx: Tx, seen: Seen<CheckIn>) {
  id = seen.value.quilt_id
  job = access.quilt(db, User.of_staff(staff), id).job
  if job.awaited_on() is none { fail not_awaited() }
  seen.check_unchanged(CheckIn { quilt_id: id })
  db.jobs.put(id, Job { ..job, drop_off: none })
  history.record(edit db, edit tx, id, :checked_in)
}

fn not_awaited() -> calls.CallError { calls.invalid("The quilter isn't waiting for this top.") }
