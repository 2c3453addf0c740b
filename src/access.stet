// Who may see and do what. Queries and mutations get their quilts from these functions, and don't
// test the user themselves.
import calls
import server/backend { Staff, User }
import server/private_rows { Private }
import ../share/quilt { Details }
import ./job { Job, Session }
import ./roles { has_quilters_rank }
import ./state { Entry, State }

// A quilt's rows, for someone who may see them.
pub data Quilt { id: Text, job: Job, details: Details }

// It has the job and the description that are saved under its id.
pub spec fn Quilt.is_read_from(self, db: State, user: User) -> Bool {
  db.jobs.row(@id) == @job
    and db.details.row(@id) is some(stored)
    and open(user, stored)?.details == @details
}

// Ties go by id, so that a list has only one order.
pub fn is_newer(a: Quilt, b: Quilt) -> Bool {
  (a.job.requested_at, a.id[..]) > (b.job.requested_at, b.id[..])
}

// Returns none unless the user is the row's customer or a quilter.
pub fn open<T>(user: User, stored: Private<T>) -> read T? {
  from stored

  claim (result is not none) == (stored.owner == user.id or has_quilters_rank(user.role))

  reader = if roles.is_quilter(user.role) { stored.owner } else { user.id }
  stored.read(private_rows.read_as(reader))
}

// Another customer's quilt gets the same answer as one that doesn't exist.
pub fn quilt(db: State, user: User, id: Str) -> Quilt {
  claim succeeds
    == (db.jobs.row(id) is some(job)
      and (job.customer_id == user.id or has_quilters_rank(user.role)))
  claim if succeeds { result.id == id and result.is_read_from(db, user) }

  job = db.jobs.get(id) else fail no_such_quilt()
  if job.customer_id != user.id and not roles.is_quilter(user.role) { fail no_such_quilt() }
  stored = db.details.get(id) else panic("both rows are added together")
  Quilt { id, job, details: open(user, stored)?.details else panic("both have one customer") }
}

pub fn is_own(user: User, quilt: Quilt) -> Bool { quilt.job.customer_id == user.id }

// For what even the quilter can't do in a customer's place.
pub fn own_quilt(db: State, user: User, id: Str) -> Quilt {
  found = quilt(db, user, id)
  if not is_own(user, found) {
    fail calls.forbidden("Only the quilt's customer can do that.")
  }

  found
}

pub fn own_quilts(db: State, user: User) -> List<Quilt> {
  claim succeeds and result.strictly_sorted(is_newer)
  claim succeeds and result.all(it => it.is_read_from(db, user) and it.job.customer_id == user.id)
  claim succeeds and every id: Text {
    if db.jobs.row(id)?.customer_id == user.id { result.any(it => it.id == id) }
  }

  newest_first(db, user, db.jobs.all_with_key(it => it.customer, user.id).keys())
}

pub fn quilts(db: State, staff: Staff, ids: [Text]) -> List<Quilt> {
  claim if has_quilters_rank(staff.role) and ids.all(id => db.jobs.row(id) is not none) { succeeds }
  claim if succeeds { result.size == ids.size }
  claim if succeeds {
    every i, it in result { it.id == ids[i] and db.jobs.row(it.id) == it.job }
  }

  ids.map(id => quilt(db, User.of_staff(staff), id))
}

// For searching or sorting every quilt, without copying each one's notes.
pub fn title(db: State, staff: Staff, id: Str) -> Text {
  db.details.read(id, stored => {
    copy (open(User.of_staff(staff), stored) else panic("she may see every quilt")).details.title
  }) else panic("both rows are added together")
}

fn newest_first(db: State, user: User, ids: [Text]) -> List<Quilt> {
  claim if ids.all(id => db.jobs.row(id)?.customer_id == user.id) { succeeds }
  claim if succeeds {
    result.all(it => ids.has(it.id) and it.is_read_from(db, user))
  }

  claim if succeeds { ids.all(id => result.any(it => it.id == id)) }
  claim if succeeds and ids.all_distinct(id => id) { result.strictly_sorted(is_newer) }

  var quilts = ids.map(id => quilt(db, user, id))
  prove if ids.all_distinct(id => id) { quilts.all_distinct(it => it.id) }
  quilts.sort_with(is_newer)
  quilts
}

pub fn history(db: State, user: User, id: Str) -> List<Entry> {
  _ = quilt(db, user, id)
  db.history_rows(id).filter_map(((_, stored)) => open(user, stored).map(entry => copy entry))
}

// A customer gets none, since their ids would count the work on other people's quilts.
pub fn sessions(db: State, user: User, quilt: Quilt) -> List<(Text, Session)> {
  if not roles.is_quilter(user.role) { return [] }
  db.sessions.all().under(quilt.id).reversed().map(row => (row.key().1, row.value()))
}

pub fn check_is_customer(user: User) {
  if roles.is_quilter(user.role) {
    fail calls.forbidden("Customers add their own quilts. You can invite them from People.")
  }
}

fn no_such_quilt() -> calls.CallError { calls.not_found("We can't find that quilt.") }
