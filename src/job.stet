// A job is a quilt as the schedule sees it. What the quilt is, and what's said about it, are kept
// apart in private tables.
import time { Date }
import ../share/hours { JobHours }

pub type Stage = requested | estimated(hours_left: JobHours)

pub data Job { customer_id: Text, requested_at: Moment, wanted: Date, stage: Stage = :requested }

pub fn Job.hours_left(self) -> JobHours? {
  match @stage {
    :estimated(hours_left) => hours_left
    else => none
  }
}
