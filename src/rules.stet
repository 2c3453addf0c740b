// What each of the rules in `State.rules` tests. Each compares the saved data before a change with
// the data after it.
import ./state { State }

pub fn sets_only_own_name(before: State, after: State, user_id: Str) -> Bool {
  after.names.all_changes(before.names, (id, _, _) => id == user_id)
}

// This also stops a quilt from being deleted, or added in someone else's name.
pub fn quilts_keep_their_customers(before: State, after: State, user_id: Str) -> Bool {
  after.jobs.all_changes(before.jobs, (_, old_job, new_job) => {
    new_job is some(job) and job.customer_id == (old_job?.customer_id else user_id)
  })
}

pub fn changes_only_own_jobs(before: State, after: State, user_id: Str) -> Bool {
  after.jobs.all_old_rows(before.jobs, job => job.customer_id == user_id)
}

pub fn describes_only_own_quilts(before: State, after: State, user_id: Str) -> Bool {
  after.details.all_changes(before.details, (id, _, row) => {
    row?.owner == user_id and after.jobs.get(id)?.customer_id == user_id
  })
}

pub fn leaves_studio_alone(before: State, after: State) -> Bool {
  after.studio == before.studio and after.weeks.all_changes(before.weeks, (_, _, _) => false)
}
