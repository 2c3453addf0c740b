// A customer adds their quilts, and looks at them.
import calls { Edit, Seen }
import codec
import time { Date }
import server/backend { After, Now, Tx, User }
import server/private_rows { Private }
import ../share/dates
import ../share/events { Event }
import ../share/hours { Hours }
import ../share/quilt { Details }
import ./access { Quilt }
import ./history
import ./job { Job }
import ./offers { Offers }
import ./state { Description, State }
import ./summary { Summary }

pub data LoggedSession { key id: Text, day: Date, hours: Hours }

pub data QuiltPage {
  quilt: Summary,
  offers: Offers,
  sessions: List<LoggedSession>,
  is_mine: Bool,
  may_edit: Bool,
  may_withdraw: Bool,
}

export query mine(user: User, db: State, now: Now) -> List<Summary> {
  claim succeeds and result.all(it => it.is_true_to(db, now))
  claim succeeds and every id: Text {
    result.any(it => it.id == id) == (db.jobs.row(id)?.customer_id == user.id)
  }

  summary.of_all(db, now, access.own_quilts(db, user))
}

export query one(user: User, db: State, now: Now, id: Text) -> QuiltPage {
  claim if succeeds { result.quilt.id == id and result.quilt.is_true_to(db, now) }
  claim if succeeds { result.offers.are_right_for(db, now, id) }

  quilt = access.quilt(db, user, id)
  is_mine = access.is_own(user, quilt)
  QuiltPage {
    quilt: summary.of(db, now, quilt),
    offers: offers.for_job(db, now, id, quilt.job),
    sessions: access.sessions(db, user, quilt).map(((session_id, session)) => {
      LoggedSession { id: session_id, day: session.day, hours: session.hours }
    }),
    is_mine,
    may_edit: is_mine and quilt.job.stage is :requested,
    may_withdraw: is_mine and is_unstarted(db, quilt),
  }
}

fn is_unstarted(db: State, quilt: Quilt) -> Bool {
  quilt.job.is_open() and db.hours_done(quilt.id) == 0
}

// The id is random, since one from `tx.new_id()` would let a customer count the others' quilts.
export mutation add(
  user: User,
  details: Details,
  wanted: Date,
  drop_off: Date? = none,
) -> After<NewQuilt, Text> {
  access.check_is_customer(user)
  After(NewQuilt { id: codec.hex(Random.bytes(16)), details, wanted, drop_off })
}

data NewQuilt { id: Text, details: Details, wanted: Date, drop_off: Date? }

NewQuilt is backend.Change {
  fn save(self, _user: User, edit db: State, edit tx: Tx) -> Text {
    check_wanted(@wanted, db.today(tx.now))
    if @drop_off is some(day) { check_drop_off(day, @wanted, db.today(tx.now)) }
    db.jobs.insert(@id, Job {
      customer_id: tx.user_id,
      requested_at: tx.now,
      wanted: @wanted,
      drop_off: @drop_off,
    })

    db.details.insert(@id, Private(tx.user_id, Description { details: @details }))
    event: Event = if @drop_off is some(day) { :added_ahead(@wanted, day) } else { :added(@wanted) }
    history.record(edit db, edit tx, @id, event)
    @id
  }
}

export mutation describe(user: User, edit db: State, id: Text, change: Edit<Details>) -> Details {
  quilt = access.own_quilt(db, user, id)
  if quilt.job.stage is not :requested {
    fail calls.invalid("The estimate rests on this description, so ask the quilter about a change.")
  }

  details = change.over(quilt.details)
  db.details.put(id, Private(user.id, Description { details }))
  details
}

// Gives up the quilt's place, which frees its hours for others.
export mutation withdraw(user: User, edit db: State, edit tx: Tx, seen: Seen<Summary>) {
  quilt = access.own_quilt(db, user, seen.value.id)
  seen.check_unchanged(summary.of(db, tx.now, quilt))
  if not is_unstarted(db, quilt) {
    fail calls.invalid("It's too late to withdraw this quilt here, so please ask the quilter.")
  }

  db.jobs.put(quilt.id, Job { ..quilt.job, stage: :withdrawn })
  history.record(edit db, edit tx, quilt.id, :withdrawn)
}

pub fn check_wanted(wanted: Date, today: Date) {
  if wanted < dates.first_to_ask_for(today) {
    fail calls.invalid("Choose a date after today.", field: "wanted")
  }

  if wanted > dates.last_to_ask_for(today) {
    fail calls.invalid("Choose a date within the next two years.", field: "wanted")
  }
}

pub fn check_drop_off(drop_off: Date, wanted: Date, today: Date) {
  if drop_off < today {
    fail calls.invalid("Choose a day from today on.", field: "drop_off")
  }

  if drop_off >= wanted {
    fail calls.invalid("Choose a day before the date that you need it.", field: "drop_off")
  }
}
