// What the server saves. Rows are held in memory, and each change is synced to a log on disk before
// the reply is sent.
import time { Date }
import tzdata
import zone { LocalTime }
import server/members
import server/private_rows { Private }
import server/saved_state
import server/store
import ../share/events { Event }
import ../share/hours { Hours, Week, week_off }
import ../share/quilt { Details }
import ./allowance
import ./job { Job, Session }
import ./roles { Role }
import ./rules
import ./spells

pub type UserName = Text
  where not it.is_blank() and it.char_count() <= 100, "Enter a name of up to 100 characters."

pub type Directions = Text where it.char_count() <= 1_000, "Keep this to 1,000 characters."

pub data Studio {
  directions: Directions = "",
  time_zone: Text = "UTC",
  usual_week: Week = week_off,
}

// A customer sets all of Details, so anything that they may not set goes beside it.
pub data Description { details: Details }

pub data Entry { at: Moment, event: Event }

pub data JobIndexes { customer: store.Index<Text>, is_promised: store.Index<Bool> }

pub JobIndexes is store.Indexes<Text, Job> {
  fn add_keys(edit self, _id: Text, job: Job) {
    @customer.add(job.customer_id)
    @is_promised.add(job.due() is not none)
  }
}

pub type Jobs = store.Table<Text, Job, store.InMemory, JobIndexes>

pub data SessionIndexes { day: store.Index<Date> }

pub SessionIndexes is store.Indexes<(Text, Text), Session> {
  fn add_keys(edit self, _key: (Text, Text), session: Session) { @day.add(session.day) }
}

pub type State {
  pub studio: Studio = Studio {},

  // The weeks that the quilter has entered, by their Mondays. The rest have her usual hours.
  pub weeks: store.Table<Date, Week> = store.Table(),
  pub names: store.Table<Text, UserName> = store.Table(),  // by user id

  // Each quilt has a row in both of these, under its id. The private one is its customer's.
  pub jobs: Jobs = store.Table(),
  pub details: store.Table<Text, Private<Description>> = store.Table(),

  // The key is the quilt's id, and then the entry's position.
  pub history: store.Table<(Text, Int), Private<Entry>> = store.Table(),

  // The key is the quilt's id, and then the session's.
  pub sessions: store.Table<(Text, Text), Session, store.InMemory, SessionIndexes> = store.Table(),

  // The date that a customer has been told is at risk, by the quilt's id. See spells.stet.
  pub warnings: store.Table<Text, Date> = store.Table(),

  // The quilts whose warning is about a spell of risk that's over, so that the next gets its own.
  pub ended_spells: store.Table<Text, ()> = store.Table(),

  // The last drop-off day that a customer has been told they missed, by the quilt's id.
  pub missed_days: store.Table<Text, Date> = store.Table(),

  // By user id, the entries that a customer has added to their histories since the quilter did.
  pub unanswered: store.Table<Text, Int> = store.Table(),
}

pub State is store.Tables

pub const database = saved_state.Database<State>.new()

// Users sign in with an email address that they've shown is theirs. Their session is in a cookie.
pub const store_options: saved_state.Options = saved_state.Options {
  members: members.Options {
    token_transport: :cookie,
    names: :confirmed_emails,
    top_role: Role.quilter.rank(),  // so that a partner who leaves can be removed by the other
  },
}

pub State is saved_state.Stored {
  keeps_members = true
  keeps_jobs = true
  staff_role = Role.quilter.rank()

  fn add_to_change(before: State, edit after: State, edit tx: saved_state.Tx) {
    allowance.count_entries(before, edit after, tx.user_id, roles.is_quilter(tx.role))
    spells.end_by_new_promise(before, edit after, tx.now)
  }

  // This runs after every change, whichever mutation, job or sign-up made it. If a rule is broken,
  // nothing is saved. All but the last are also proved for every mutation.
  fn rules(before: State, after: State, edit tx: saved_state.Tx) {
    // A new table won't compile until it's listed here, as a reminder to give it a rule.
    State {
      studio: _,
      weeks: _,
      names: _,
      jobs: _,
      details: _,
      history: _,
      sessions: _,
      warnings: _,
      ended_spells: _,
      missed_days: _,
      unanswered: _,
    } = after

    // The groups' proofs only pass on to each mutation if this function has one of its own.
    kept_names = tx.keeps_rule(
      "only the quilter can set someone else's name",
      roles.is_quilter(tx.role) or rules.sets_only_own_name(before, after, tx.user_id),
    )
    proved require kept_names

    rules.check_ownership(before, after, edit tx)
    rules.check_steps(before, after, edit tx)
    rules.check_promises(before, after, edit tx)
    rules.check_work(before, after, edit tx)
    rules.check_records(before, after, edit tx)
    tx.guard_rule(
      "a customer adds only so much before the quilter answers",
      allowance.is_kept(before, after),
      message: "That's a lot of changes in a row. Please wait until the quilter has answered.",
    )
  }
}

// The date and time at the studio.
pub fn State.local_time(self, now: Moment) -> LocalTime {
  studio_zone = tzdata.load(@studio.time_zone) else panic("a zone is looked up before it's saved")
  studio_zone.to_local(now)
}

pub fn State.today(self, now: Moment) -> Date { @local_time(now).date }

pub fn State.week_of(self, monday: Date) -> Week { @weeks.get(monday) else @studio.usual_week }

pub fn State.hours_logged_on(self, day: Date) -> Hours {
  spec that_day = @sessions.entries().filter(row => row.1.day == day)
  claim result == that_day.sum(row => row.1.hours)

  rows = @sessions.all_with_key(it => it.day, day).to_list()

  // The index gives each of that day's rows once, and no other.
  prove every row in rows { row.1.day == day }
  prove every row in rows { that_day.has(row) }
  prove every row in that_day { rows.has(row) }
  prove rows.all_distinct(row => row.0)
  prove that_day.all_distinct(row => row.0)
  prove is_permutation(rows, that_day)
  rows.sum(row => row.1.hours)
}

pub fn State.hours_done(self, quilt_id: Str) -> Hours {
  claim result == @sessions_of(quilt_id).sum(row => row.1.hours)

  @session_rows(quilt_id).sum(row => row.1.hours)
}

pub fn State.hours_done_on(self, quilt_id: Str, day: Date) -> Hours {
  claim result == @sessions.entries().sum(row => {
    if row.0.0 == quilt_id and row.1.day == day { row.1.hours } else { 0 }
  })

  @session_rows(quilt_id).sum(row => if row.1.day == day { row.1.hours } else { 0 })
}

fn State.session_rows(self, quilt_id: Str) -> List<((Text, Text), Session)> {
  claim is_permutation(result, @sessions_of(quilt_id))

  rows = @sessions.all().under(quilt_id).to_list()
  spec own = @sessions_of(quilt_id)
  prove every row in rows { own.has(row) }
  prove every row in own { rows.has(row) }
  prove rows.all_distinct(row => row.0)
  prove own.all_distinct(row => row.0)
  rows
}

pub spec fn State.sessions_of(self, quilt_id: Str) -> [((Text, Text), Session)] {
  @sessions.entries().filter(row => row.0.0 == quilt_id)
}

pub spec fn State.history_of(self, quilt_id: Str) -> [((Text, Int), Private<Entry>)] {
  @history.entries().filter(row => row.0.0 == quilt_id)
}

pub fn State.history_rows(self, quilt_id: Str) -> List<((Text, Int), Private<Entry>)> {
  claim identical(result[..], @history_of(quilt_id))

  rows = @history.all().under(quilt_id).to_list()
  spec own = @history_of(quilt_id)
  prove every row in rows {
    any it in own { identical(it, row) }
  }

  prove every row in own {
    any it in rows { identical(it, row) }
  }

  prove every i in 1..own.size { own[i - 1].0 < own[i].0 }
  proof same_members_sorted(rows, own, (x, y) => x.0 < y.0)
  rows
}
