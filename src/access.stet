// Who may see and do what. Queries and mutations get their quilts from these functions, and don't
// test the user themselves.
import calls
import server/backend { User }
import server/private_rows { Private }
import ../share/quilt { Details }
import ./job { Job }
import ./roles
import ./state { State }

// A quilt's rows, for someone who may see them.
pub data Quilt { id: Text, job: Job, details: Details }

// Returns none unless the user is the row's customer or a quilter.
pub fn open<T>(user: User, stored: Private<T>) -> read T? {
  from stored

  claim (result is not none) == (stored.owner == user.id or user.role >= 5)

  reader = if roles.is_quilter(user.role) { stored.owner } else { user.id }
  stored.read(private_rows.read_as(reader))
}

// Another customer's quilt gets the same answer as one that doesn't exist.
pub fn quilt(db: State, user: User, id: Str) -> Quilt {
  stored = db.details.get(id) else fail no_such_quilt()
  details = open(user, stored) else fail no_such_quilt()
  Quilt { id, job: db.jobs.get(id) else panic("both rows are added together"), details }
}

// The user's own quilts, newest first.
pub fn own_quilts(db: State, user: User) -> List<Quilt> {
  ids = db.jobs.all_with_key(it => it.customer, user.id).keys()
  ids.map(id => quilt(db, user, id)).sorted_by(it => it.job.requested_at).reversed()
}

pub fn check_is_customer(user: User) {
  if roles.is_quilter(user.role) {
    fail calls.forbidden("Customers add their own quilts. You can invite them from People.")
  }
}

fn no_such_quilt() -> calls.CallError { calls.not_found("We can't find that quilt.") }
