// Each quilt's history, which includes the messages between its customer and the quilter.
import calls { Seen }
import server/backend { Staff, Tx, User }
import server/private_rows { Private }
import ../share/events { Event, Message }
import ./access
import ./job { Job }
import ./notices
import ./state { Entry, State }

pub data Happening { key number: Int, at: Moment, event: Event }

// Call this once the job is saved as it now is. It mails the customer too, if that's called for.
pub fn record(edit db: State, edit tx: Tx, quilt_id: Str, event: Event) {
  // The proofs of the rules in `State.rules`, and those in privacy.stet, rely on these.
  claim identical(db.jobs, old db.jobs) and identical(tx.now, old tx.now)
  claim every id: Text {
    added = if id == quilt_id { 1 } else { 0 }
    db.history.count_in(:under(id)) == (old db.history).count_in(:under(id)) + added
  }

  spec next = (quilt_id, (old db.history).count_in(:under(quilt_id)))
  claim db.history.differs_only_at(old db.history, next) and (old db.history).row(next) is none
  claim db.jobs.row(quilt_id) is some(job)
    and identical(db.history.row(next), some(Private(job.customer_id, Entry { at: tx.now, event })))
  claim every key: (Text, Int) {
    identical(db.history.row(key), (old db.history).row(key))
      or (old db.history).row(key) is none
        and db.history.row(key)?.owner == db.jobs.row(key.0)?.customer_id
  }

  job = db.jobs.get(quilt_id) else panic("the quilt is saved first")
  number = db.history.count_under(quilt_id)
  db.history.insert((quilt_id, number), Private(job.customer_id, Entry { at: tx.now, event }))
  notices.queue(edit tx, quilt_id, job, event)
}

// Gives the newest first.
export query of(user: User, db: State, id: Text) -> List<Happening> {
  entries = access.history(db, user, id)
  List
    .filled_by(entries.size, i => Happening {
      number: i,
      at: entries[i].at,
      event: entries[i].event,
    })
    .reversed()
}

export mutation write(user: User, edit db: State, edit tx: Tx, id: Text, text: Message) {
  quilt = access.own_quilt(db, user, id)
  db.jobs.put(id, Job { ..quilt.job, has_unread_message: true })
  record(edit db, edit tx, id, :customer_wrote(text))
}

// `shown` is the length of the history that she has read. If there's more by now, her reply is
// still saved, but their message goes on waiting.
export mutation reply(
  staff: Staff,
  edit db: State,
  edit tx: Tx,
  id: Text,
  shown: Int,
  text: Message,
) {
  quilt = access.quilt(db, User.of_staff(staff), id)
  if shown == db.history.count_under(id) {
    db.jobs.put(id, Job { ..quilt.job, has_unread_message: false })
  }

  record(edit db, edit tx, id, :quilter_wrote(text))
}

// For a message that needs no reply. `seen` is the length of the history that she has read.
export mutation mark_read(staff: Staff, edit db: State, id: Text, seen: Seen<Int>) {
  quilt = access.quilt(db, User.of_staff(staff), id)
  seen.check_unchanged(db.history.count_under(id))
  db.jobs.put(id, Job { ..quilt.job, has_unread_message: false })
}
