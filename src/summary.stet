// A quilt as the page shows it, to its customer or to the quilter.
import calls { Seen }
import time { Date }
import extra/data_table { ServerPage }
import server/backend { Staff, User }
import ../share/hours { Hours, JobHours }
import ../share/quilt { Details }
import ../share/status { Status }
import ./access { Quilt }
import ./account
import ./job { Job }
import ./saved_schedule
import ./schedule { Schedule }
import ./state { State }

pub data Summary {
  key id: Text,
  customer: Text,
  details: Details,
  status: Status,
  wanted: Date,
  due: Date?,
  drop_off: Date?,
  new_drop_off: Date?,
  is_at_risk: Bool,
  is_top_late: Bool,
  hours_done: Hours,
  hours_left: JobHours?,
  has_unread_message: Bool,
}

pub fn of(db: State, now: Moment, quilt: Quilt) -> Summary {
  within(db, saved_schedule.of(db, now), quilt)
}

pub fn of_all(db: State, now: Moment, quilts: [Quilt]) -> List<Summary> {
  claim result.size == quilts.size
  claim every i, quilt in quilts { result[i].is_made_from(db, quilt) }
  claim every i, quilt in quilts {
    if db.jobs.row(quilt.id) == quilt.job { result[i].is_true_to(db, now) }
  }

  schedule = saved_schedule.of(db, now)
  quilts.map(quilt => within(db, schedule, quilt))
}

pub fn of_page(db: State, staff: Staff, now: Moment, ids: ServerPage<Text>) -> ServerPage<Summary> {
  rows = of_all(db, now, access.quilts(db, staff, ids.rows))
  ServerPage { rows, total: ids.total, query: ids.query }
}

// It has the date that's saved for its quilt, and is flagged just if that date is endangered. Its
// top is called late just if it is, and a request for another drop-off day shows until it lapses.
pub spec fn Summary.is_true_to(self, db: State, now: Moment) -> Bool {
  today = saved_schedule.calendar(db, now).today
  @due == db.jobs.row(@id)?.due()
    and @is_at_risk == saved_schedule.is_endangered(db, now, @id)
    and @is_top_late == (db.jobs.row(@id)?.awaited_on() is some(day) and day.day_number() < today)
    and @new_drop_off == db.jobs.row(@id)?.new_drop_off(today)
}

// Each of its other fields comes from the quilt's own rows, or is its customer's name.
pub spec fn Summary.is_made_from(self, db: State, quilt: Quilt) -> Bool {
  job = quilt.job
  @id == quilt.id
    and db.names.row(job.customer_id) == @customer
    and @details == quilt.details
    and @status == status_of(job, @hours_done)
    and @wanted == job.wanted
    and @drop_off == job.awaited_on()
    and @hours_done == db.sessions_of(quilt.id).sum(row => row.1.hours)
    and @hours_left == job.hours_left()
    and @has_unread_message == job.has_unread_message
}

// The flag is worked out each time that it's shown, so it can't be out of date.
fn within(db: State, schedule: Schedule, quilt: Quilt) -> Summary {
  (hours_done, today) = (db.hours_done(quilt.id), schedule.calendar.today)
  Summary {
    id: quilt.id,
    customer: account.name_of(db, quilt.job.customer_id),
    details: quilt.details,
    status: status_of(quilt.job, hours_done),
    wanted: quilt.job.wanted,
    due: quilt.job.due(),
    drop_off: quilt.job.awaited_on(),
    new_drop_off: quilt.job.new_drop_off(today),
    is_at_risk: quilt.job.promise(quilt.id, today) is some(promise)
      and schedule.is_at_risk(promise),
    is_top_late: quilt.job.is_top_late(today),
    hours_done,
    hours_left: quilt.job.hours_left(),
    has_unread_message: quilt.job.has_unread_message,
  }
}

pub fn status_of(job: Job, hours_done: Hours) -> Status {
  match job.stage {
    :requested => :awaiting_estimate
    :estimated(_) => :choosing_date
    :promised(_, _) => if hours_done > 0 { :on_the_frame } else { :in_line }
    :finished => :ready
    :collected => :collected
    :withdrawn => :withdrawn
  }
}

// Returns the quilt that someone is deciding about, unless it has changed since they saw it.
pub fn unchanged(db: State, user: User, now: Moment, seen: Seen<Summary>) -> Quilt {
  quilt = access.quilt(db, user, seen.value.id)
  seen.check_unchanged(of(db, now, quilt))
  quilt
}
