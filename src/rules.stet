// The rules that `State.rules` holds every change to. Each `check_` function names a group of them,
// and is followed by their tests, which compare the saved data before a change with that after it.
import server/saved_state { Tx }
import ./backlog { Basis }
import ./booking
import ./job { Job, Stage }
import ./roles
import ./saved_schedule
import ./schedule { Calendar, Day }
import ./state { Jobs, State }

pub fn sets_only_own_name(before: State, after: State, user_id: Str) -> Bool {
  after.names.all_changes(before.names, (id, _, _) => id == user_id)
}

// ## Whose quilts are whose

pub fn check_ownership(before: State, after: State, edit tx: Tx) {
  (user_id, is_quilter) = (tx.user_id, roles.is_quilter(tx.role))

  kept_descriptions = tx.keeps_rule(
    "only its customer describes a quilt",
    describes_only_own_quilts(before, after, user_id),
  )
  proved require kept_descriptions

  kept_what_was_estimated = tx.keeps_rule(
    "a description is fixed once the quilt has its estimate",
    describes_only_before_estimate(before, after),
  )
  proved require kept_what_was_estimated

  kept_customers = tx.keeps_rule(
    "a quilt stays with the customer who added it",
    quilts_keep_their_customers(before, after, user_id),
  )
  proved require kept_customers

  kept_own_jobs = tx.keeps_rule(
    "a customer can't change another's job",
    is_quilter or changes_only_own_jobs(before, after, user_id),
  )
  proved require kept_own_jobs
}

fn describes_only_own_quilts(before: State, after: State, user_id: Str) -> Bool {
  after.details.all_changes(before.details, (id, _, row) => {
    row?.owner == user_id and after.jobs.get(id)?.customer_id == user_id
  })
}

fn describes_only_before_estimate(before: State, after: State) -> Bool {
  after.details.all_changes(before.details, (id, _, _) => {
    (before.jobs.get(id)?.stage else :requested) is :requested
  })
}

// This also stops a quilt from being deleted, or added in someone else's name.
fn quilts_keep_their_customers(before: State, after: State, user_id: Str) -> Bool {
  after.jobs.all_changes(before.jobs, (_, old_job, new_job) => {
    new_job is some(job) and job.customer_id == (old_job?.customer_id else user_id)
  })
}

fn changes_only_own_jobs(before: State, after: State, user_id: Str) -> Bool {
  after.jobs.all_old_rows(before.jobs, job => job.customer_id == user_id)
}

// ## Who takes a quilt from one step to the next

pub fn check_steps(before: State, after: State, edit tx: Tx) {
  (user_id, is_quilter) = (tx.user_id, roles.is_quilter(tx.role))

  kept_stages = tx.keeps_rule(
    "a quilt goes through its stages in order, and only the quilter finishes it",
    stages_go_in_order(before, after, is_quilter, tx.now),
  )
  proved require kept_stages

  kept_started_quilts = tx.keeps_rule(
    "a customer can't withdraw a quilt that has been worked on",
    is_quilter or withdraws_only_unstarted_quilts(before, after),
  )
  proved require kept_started_quilts

  kept_dates = tx.keeps_rule(
    "only its customer sets or moves a quilt's date",
    sets_only_own_dates(before, after, user_id),
  )
  proved require kept_dates

  kept_tops = tx.keeps_rule(
    "only its customer moves a drop-off day, and only the quilter checks a top in, for good",
    tops_come_in_order(before, after, user_id, is_quilter),
  )
  proved require kept_tops
}

fn stages_go_in_order(before: State, after: State, is_quilter: Bool, now: Moment) -> Bool {
  after.jobs.all_changes(before.jobs, (_, old_job, new_job) => {
    stage = new_job?.stage else return true
    previous = old_job?.stage else return stage is :requested
    if previous == stage or may_follow(previous, stage, is_quilter) { return true }

    // A promise can lapse into an estimate only as its late top is checked in.
    is_quilter
      and stage is :estimated(_)
      and old_job?.is_top_late(before.today(now).day_number()) == true
      and new_job?.drop_off is none
  })
}

table may_follow(previous: Stage, next: Stage, is_quilter: Bool) -> Bool {
  :requested or :estimated(_)      | :estimated(_)            | true => true
  :estimated(_) or :promised(_, _) | :promised(_, _)          | _    => true
  :promised(_, _)                  | :finished                | true => true
  :finished                        | :collected               | true => true
  :requested or :estimated(_) or :promised(_, _) | :withdrawn | _    => true
  _                                | _                        | _    => false
}

fn withdraws_only_unstarted_quilts(before: State, after: State) -> Bool {
  after.jobs.all_changes(before.jobs, (id, old_job, new_job) => {
    is_withdrawal = new_job?.stage == some(:withdrawn) and old_job?.stage != some(:withdrawn)
    not is_withdrawal or before.sessions.count_under(id) == 0
  })
}

fn sets_only_own_dates(before: State, after: State, user_id: Str) -> Bool {
  after.jobs.all_changes(before.jobs, (_, old_job, new_job) => {
    due = new_job?.due() else return true
    old_job?.due() == due or old_job?.customer_id == user_id
  })
}

fn tops_come_in_order(before: State, after: State, user_id: Str, is_quilter: Bool) -> Bool {
  after.jobs.all_changes(before.jobs, (_, old_job, new_job) => {
    (some(was), some(job)) = (old_job, new_job) else return true
    is_asking = job.asked_drop_off is not none and job.asked_drop_off != was.asked_drop_off
    if is_asking and was.customer_id != user_id { return false }
    match (was.drop_off, job.drop_off) {
      (none, day) => day is none
      (some(_), none) => is_quilter
      (some(from), some(to)) => from == to or was.customer_id == user_id
    }
  })
}

// ## New promises, which may harm no other

pub fn check_promises(before: State, after: State, edit tx: Tx) {
  kept_promises = tx.keeps_rule(
    "a new date can be kept, and makes no other quilt late",
    new_dates_harm_nobody(before, after, tx.now, :flags),
  )
  proved require kept_promises

  kept_todays_hours = tx.keeps_rule(
    "a new date counts on none of today's hours",
    new_dates_harm_nobody(before, after, tx.now, :from_tomorrow),
  )
  proved require kept_todays_hours

  kept_ties = tx.keeps_rule("a new date jumps no tie", new_dates_jump_no_tie(before, after, tx.now))
  proved require kept_ties

  // Of two flagged quilts that share a date, the plan may still get the first done in time. A
  // change can take that away and leave both flags as they were.
  kept_turns = tx.keeps_rule(
    "a new date puts no other quilt behind in the plan, even among those that share a date",
    new_dates_harm_nobody(before, after, tx.now, :plan),
  )
  proved require kept_turns

  kept_holds = tx.keeps_rule(
    "a promise comes off hold only by a check-in or a new drop-off day",
    holds_outlast_the_zone(before, after, tx.now),
  )
  proved require kept_holds
}

// It has a new date or a new drop-off day, or has come off hold.
pub fn is_new_promise(old_job: Job?, new_job: Job?, today: Day) -> Bool {
  job = new_job else return false
  if job.due() is none { return false }
  was = old_job else return true
  was.due() != job.due()
    or (was.drop_off != job.drop_off and (job.drop_off is not none or was.is_top_late(today)))
}

fn new_dates_harm_nobody(before: State, after: State, now: Moment, basis: Basis) -> Bool {
  after.jobs.all_changes(before.jobs, (id, old_job, new_job) => {
    not is_new_promise(old_job, new_job, before.today(now).day_number())
      or harms_nobody(before.jobs, after.jobs, saved_schedule.calendar(before, now), basis, id)
  })
}

// This compares the whole schedule before and after, and doesn't ask `fits`, so that it would catch
// a mistake there.
fn harms_nobody(
  before: Jobs,
  after: Jobs,
  calendar: Calendar,
  basis: Basis,
  dated_id: Str,
) -> Bool {
  claim result == booking.is_harmless(before, after, calendar, basis, dated_id)

  old_schedule = saved_schedule.of_jobs(before, calendar)
  new_schedule = saved_schedule.of_jobs(after, calendar)
  after.get(dated_id)?.promise(dated_id, calendar.today) is not none
    and new_schedule.promises.all(promise => {
      short = new_schedule.shortfall(promise, basis: basis)
      short == 0
        or promise.quilt_id != dated_id and short <= old_schedule.shortfall(promise, basis: basis)
    })
}

fn new_dates_jump_no_tie(before: State, after: State, now: Moment) -> Bool {
  after.jobs.all_changes(before.jobs, (id, old_job, new_job) => {
    due = new_job?.due()?.day_number() else return true
    today = before.today(now).day_number()
    held = old_job?.promise(id, today)?.due else return true
    not is_new_promise(old_job, new_job, today)
      or jumps_no_tie(after.jobs, saved_schedule.calendar(before, now), id, held, due)
  })
}

fn jumps_no_tie(after: Jobs, calendar: Calendar, dated_id: Str, held: Day?, due: Day) -> Bool {
  claim result == booking.jumps_no_tie(after, calendar, dated_id, held, due)

  all = saved_schedule.of_jobs(after, calendar)
  others = saved_schedule.of_jobs(after, calendar, without: dated_id)

  others.promises.all(promise => {
    if not booking.may_be_jumped(promise, held, due) { return true }
    short = all.shortfall(promise, basis: :from_tomorrow)
    short == 0 or short <= others.shortfall(promise, basis: :from_tomorrow)
  })
}

// The rules about new promises only look at the jobs that changed, but the date decides which
// promises are on hold too.
fn holds_outlast_the_zone(before: State, after: State, now: Moment) -> Bool {
  (old_today, new_today) = (before.today(now).day_number(), after.today(now).day_number())
  old_today == new_today or saved_schedule.promised_rows(after.jobs).all(((id, job)) => {
    job.promise(id, new_today) is none or job.promise(id, old_today) is not none
  })
}

// ## The quilter's hours and work

pub fn check_work(before: State, after: State, edit tx: Tx) {
  is_quilter = roles.is_quilter(tx.role)

  kept_estimates = tx.keeps_rule(
    "only the quilter says how much work a quilt needs",
    is_quilter or leaves_estimates_alone(before, after),
  )
  proved require kept_estimates

  kept_studio = tx.keeps_rule(
    "only the quilter runs the studio",
    is_quilter or leaves_studio_alone(before, after),
  )
  proved require kept_studio

  kept_work_log = tx.keeps_rule(
    "work is only logged or removed while a quilt is promised",
    logs_only_on_promised_quilts(before, after),
  )
  proved require kept_work_log

  kept_work_days = tx.keeps_rule(
    "work is only logged for a day from when its quilt was added until today",
    logs_only_on_possible_days(before, after, tx.now),
  )
  proved require kept_work_days

  kept_day_lengths = tx.keeps_rule(
    "no work is logged that gives a quilt more than 24 hours in a day",
    logs_only_what_a_day_holds(before, after),
  )
  proved require kept_day_lengths

  kept_awaited_tops = tx.keeps_rule(
    "a quilt isn't worked on or finished until its top is checked in",
    works_only_on_tops_at_hand(before, after),
  )
  proved require kept_awaited_tops
}

fn leaves_estimates_alone(before: State, after: State) -> Bool {
  after.jobs.all_changes(before.jobs, (_, old_job, new_job) => {
    hours = new_job?.hours_left() else return true
    old_job?.hours_left() == hours
  })
}

fn leaves_studio_alone(before: State, after: State) -> Bool {
  after.studio == before.studio
    and after.weeks.all_changes(before.weeks, (_, _, _) => false)
    and after.sessions.all_changes(before.sessions, (_, _, _) => false)
}

fn logs_only_on_promised_quilts(before: State, after: State) -> Bool {
  after.sessions.all_changes(before.sessions, (key, _, _) => {
    before.jobs.get(key.0)?.due() is not none
  })
}

// Older sessions may be on any day, and can still be removed.
fn logs_only_on_possible_days(before: State, after: State, now: Moment) -> Bool {
  after.sessions.all_changes(before.sessions, (key, _, new_session) => {
    session = new_session else return true
    before.jobs.get(key.0) is some(job)
      and before.today(job.requested_at) <= session.day <= before.today(now)
  })
}

// Older sessions may add up to more, and can still be removed.
fn logs_only_what_a_day_holds(before: State, after: State) -> Bool {
  after.sessions.all_changes(before.sessions, (key, _, new_session) => {
    session = new_session else return true
    after.hours_done_on(key.0, session.day) <= 24
  })
}

fn works_only_on_tops_at_hand(before: State, after: State) -> Bool {
  after.sessions.all_changes(before.sessions, (key, _, session) => {
    session is none or before.jobs.get(key.0)?.drop_off is none
  })
    and after.jobs.all_changes(before.jobs, (_, old_job, new_job) => {
      is_finish = new_job?.stage == some(:finished) and old_job?.stage != some(:finished)
      not is_finish or old_job?.drop_off is none
    })
}

// ## Histories and warnings

pub fn check_records(before: State, after: State, edit tx: Tx) {
  (user_id, is_quilter) = (tx.user_id, roles.is_quilter(tx.role))

  kept_history =
    tx.keeps_rule("a quilt's history is only added to", history_is_only_added_to(before, after))
  proved require kept_history

  // The hourly warnings are a change that has no user.
  kept_own_histories = tx.keeps_rule(
    "a customer can't add to another's history",
    is_quilter or user_id == "" or adds_only_to_own_histories(before, after, user_id),
  )
  proved require kept_own_histories

  kept_warnings = tx.keeps_rule(
    "no user can change who has been warned",
    user_id == "" or leaves_warnings_alone(before, after),
  )
  proved require kept_warnings

  kept_steps =
    tx.keeps_rule("a quilt's history has each of its steps", history_has_each_step(before, after))
  proved require kept_steps
}

fn history_is_only_added_to(before: State, after: State) -> Bool {
  after.history.all_changes(before.history, (key, old_entry, new_entry) => {
    old_entry is none and new_entry?.owner == after.jobs.get(key.0)?.customer_id
  })
}

fn adds_only_to_own_histories(before: State, after: State, user_id: Str) -> Bool {
  after.history.all_changes(before.history, (_, _, entry) => entry?.owner == user_id)
}

// A warning that's saved without its mail would stop the real one from being sent, and so would
// forgetting that a spell of risk has ended.
fn leaves_warnings_alone(before: State, after: State) -> Bool {
  after.warnings.all_changes(before.warnings, (_, _, _) => false)
    and after.ended_spells.all_changes(before.ended_spells, (_, _, row) => row is not none)
    and after.missed_days.all_changes(before.missed_days, (_, _, _) => false)
}

fn history_has_each_step(before: State, after: State) -> Bool {
  after.jobs.all_changes(before.jobs, (id, old_job, new_job) => {
    (old_job?.stage == new_job?.stage and old_job?.drop_off == new_job?.drop_off)
      or after.history.count_under(id) > before.history.count_under(id)
  })
}
