// What the quilter sees of all the quilts together, and what she should stitch next.
import time { Date }
import extra/data_table { Query, ServerPage }
import server/backend { Now, Staff }
import ../share/hours { Hours }
import ../share/status { Status }
import ./access
import ./account
import ./job { Job }
import ./paging { Pager, Value }
import ./plan { Stretch }
import ./roles { has_quilters_rank }
import ./saved_schedule
import ./schedule { Calendar }
import ./state { database, State }
import ./summary { Summary }

// `starts` and `ends` are none if the calendar runs out first, or the promise is on hold.
pub data Queued { quilt: Summary, due: Date, starts: Date?, ends: Date? }

pub data Task { key quilt_id: Text, hours: Hours }
pub data PlannedDay { key date: Date, hours: Hours, tasks: List<Task> }

pub data Overview {
  today: Date,
  has_hours: Bool,
  coming_days: List<PlannedDay>,
  queue: List<Queued>,
}

// The workroom's other lists. Strangers can add to these, so they're sent a page at a time.
pub type Pile = to_estimate | choosing_date | ready | unread

const waiting_per_page = 10

export query overview(staff: Staff, db: State, now: Now) -> Overview {
  claim if succeeds {
    every it in result.queue { it.quilt.is_true_to(db, now) }
  }

  // Whatever else customers have added, she's sent every promise.
  claim if has_quilters_rank(staff.role) { succeeds }
  claim if succeeds {
    every id: Text {
      if db.jobs.row(id)?.due() is not none { result.queue.any(it => it.quilt.id == id) }
    }
  }

  schedule = saved_schedule.of(db, now)
  ids = promised_in_turn(db)
  quilts = summary.of_all(db, now, access.quilts(db, staff, ids))
  planned = plan.stretches(schedule)
  queue = quilts.map(quilt => queued(quilt, planned))
  prove every i, id in ids { queue[i].quilt.id == id }
  Overview {
    today: db.today(now),
    has_hours: schedule.calendar.later_days.any(hours => hours > 0),
    coming_days: List.filled_by(7, days_on => planned_day(schedule.calendar, planned, days_on)),
    queue,
  }
}

// The ids of the promised quilts, in the plan's order. One that's on hold keeps its place.
fn promised_in_turn(db: State) -> List<Text> {
  claim every id: Text { result.has(id) == (db.jobs.row(id)?.due() is not none) }

  rows = saved_schedule.promised_rows(db.jobs)
  promises = rows.filter_map(((id, job)) => job.promise_even_on_hold(id))
  prove every (id, _) in rows { promises.any(it => it.quilt_id == id) }
  prove every id: Text {
    if db.jobs.row(id)?.due() is not none { promises.any(it => it.quilt_id == id) }
  }

  promises.sorted_by(promise => promise.turn()).map(promise => copy promise.quilt_id)
}

// Those with a message have the newest first, and the rest have the oldest. A disabled customer's
// quilt is left out unless it holds a promise.
export query waiting(staff: Staff, now: Now, pile: Pile, page: Int) -> ServerPage<Summary> {
  // A query that takes `db` can't read the accounts.
  (db, accounts) = (database.state(), database.members())
  order = if pile is :unread { "-added" } else { "added" }
  var pager = Pager(Query { page, page_size: waiting_per_page }, order)
  for row in db.jobs.all() {
    job = row.value()
    if not pile.has(job) { continue }
    if job.due() is none and accounts.get(job.customer_id)?.disabled == true { continue }
    pager.add(row.key(), _ => :number(job.requested_at.ms()))
  }

  summary.of_page(db, staff, now, pager.page())
}

fn Pile.has(self, job: Job) -> Bool {
  match self {
    :to_estimate => job.stage is :requested
    :choosing_date => job.stage is :estimated(_)
    :ready => job.stage is :finished
    :unread => job.has_unread_message
  }
}

fn planned_day(calendar: Calendar, planned: [Stretch], days_on: Int) -> PlannedDay {
  day = calendar.today + days_on
  PlannedDay {
    date: Date.from_day_number(day),
    hours: calendar.hours_on(day),
    tasks: planned
      .filter(it => it.day == day)
      .map(it => Task { quilt_id: it.quilt_id, hours: it.hours }),
  }
}

fn queued(quilt: Summary, planned: [Stretch]) -> Queued {
  claim result.quilt == quilt

  own = planned.filter(it => it.quilt_id == quilt.id)
  days = own.map(it => Date.from_day_number(it.day))
  Queued {
    quilt,
    due: quilt.due else panic("it's promised"),
    starts: days.first(),
    ends: if quilt.hours_left == own.sum(it => it.hours) { days.last() } else { none },
  }
}

// ## All quilts

// Searches, filters and sorts every quilt, and sends one page of them.
export query all_quilts(staff: Staff, db: State, now: Now, query: Query) -> ServerPage<Summary> {
  claim if succeeds {
    every it in result.rows { it.is_true_to(db, now) }
  }

  (words, statuses) = (query.search_words(), query.filter_values("status"))
  var pager = Pager(query, "-added")
  for row in db.jobs.all() {
    (id, job) = (row.key(), row.value())
    if not statuses.is_empty() and not statuses.has(status(db, id, job).name) { continue }
    if not words.is_empty() and not paging.has_words(row_text(db, staff, id, job), words) {
      continue
    }

    pager.add(id, field => match field {
      "title" => paging.alphabetical(access.title(db, staff, id))
      "customer" => paging.alphabetical(account.name_of(db, job.customer_id))
      "status" => :number(Int(status(db, id, job)))
      "wanted" => :number(job.wanted.day_number())
      "due" => job.due().map(due => Value.number(due.day_number())) else :blank
      "added" => :number(job.requested_at.ms())
      else => :blank
    })
  }

  summary.of_page(db, staff, now, pager.page())
}

fn status(db: State, id: Str, job: Job) -> Status { summary.status_of(job, db.hours_done(id)) }

// What a search looks in.
fn row_text(db: State, staff: Staff, id: Str, job: Job) -> Text {
  (title, customer) = (access.title(db, staff, id), account.name_of(db, job.customer_id))
  dates = "{day_text(job.wanted)} {job.due().map(due => day_text(due)) else ""}"
  "{title} {customer} {status(db, id, job).label} {dates}"
}

// As in "Mar 5, 2027 2027-03-05".
fn day_text(date: Date) -> Text {
  "{time.month_names[date.month - 1][..3]} {date.day}, {date.year} {date}"
}
