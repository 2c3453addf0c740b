// The rules that every change to the saved data has to follow. All are checked as a change is
// saved. Those with a `proved require` are also proved for every mutation, even one added later.
import server/saved_state { Tx }
import ./roles
import ./state { State }

pub fn keep_ownership(before: State, after: State, edit tx: Tx) {
  is_quilter = roles.is_quilter(tx.role)

  only_own_name = after.names.all_changes(before.names, (id, _, _) => id == tx.user_id)
  tx.guard_rule("only the quilter can set someone else's name", only_own_name or is_quilter)

  stays_theirs = after.jobs.all_changes(before.jobs, (_, old_job, new_job) => {
    new_job?.customer_id == (old_job?.customer_id else tx.user_id)
  })

  kept_theirs = tx.keeps_rule("a quilt stays with the customer who added it", stays_theirs)
  proved require kept_theirs

  only_own_jobs = after.jobs.all_old_rows(before.jobs, job => job.customer_id == tx.user_id)
  kept_own_jobs =
    tx.keeps_rule("a customer can't change another's job", only_own_jobs or is_quilter)
  proved require kept_own_jobs

  only_own_details = after.details.all_changes(before.details, (id, _, row) => {
    row?.owner == tx.user_id and after.jobs.get(id)?.customer_id == tx.user_id
  })

  tx.guard_rule("only its customer describes a quilt", only_own_details)
}
