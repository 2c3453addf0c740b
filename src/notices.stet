// The mail that tells a customer to look at their quilt. It has only a link, so nothing that's
// private leaves the server.
import error
import json { Json }
import smtp
import server/jobs
import server/mail
import server/saved_state { Tx }
import ../share/events { Event }
import ./job { Job }
import ./mail_settings
import ./saved_schedule
import ./spells
import ./state { database, State }

table Kind      | subject: Str {
  estimated     | "Your quilt has its estimate, so you can choose a date"
  at_risk       | "Your quilt's date is at risk"
  back_on_track | "Your quilt is back on track"
  top_late      | "Your top is late, so your quilt's date is on hold"
  date_lost     | "Your top came too late for its date, so please choose another"
  finished      | "Your quilt is ready to pick up"
  sent_back     | "The quilter is returning your top"
  message       | "The quilter has written to you"
}

data Notice { customer_id: Text, quilt_id: Text, kind: Kind }

Notice is Json { is_saved = true }

data Notices {}

Notices is jobs.Queue {
  name = "notices"
  Value = Notice
}

// A customer isn't mailed about what they've done themselves, or about each day's stitching.
fn kind_of(event: Event, has_date: Bool) -> Kind? {
  match event {
    :estimated(_) if not has_date => :estimated
    :at_risk(_) => :at_risk
    :back_on_track => :back_on_track
    :top_late(_) => :top_late
    :checked_in_too_late(_) => :date_lost
    :finished => :finished
    :sent_back(_) => :sent_back
    :quilter_wrote(_) => :message
    else => none
  }
}

// The mail is saved in the same change as the event, so a crash can't lose it.
pub fn queue(edit tx: Tx, quilt_id: Str, job: Job, event: Event) {
  kind = kind_of(event, has_date: job.due() is not none) else return
  Notices {}.add(edit tx, job.customer_id, Notice { customer_id: job.customer_id, quilt_id, kind })
}

// Runs until the server stops.
pub fn send_all() { Notices {}.run(database, :one_peer, send, save_outcome) }

// Mail that's held up goes out late and in any order, so it may have been overtaken.
fn Notice.is_still_true(self, db: State, now: Moment) -> Bool {
  job = db.jobs.get(@quilt_id) else panic("a quilt is never deleted")
  match @kind {
    :estimated => job.is_open()
    :top_late => job.due() is not none and job.is_top_late(db.today(now).day_number())
    :date_lost => job.stage is :estimated(_)
    :at_risk => spells.is_under_way(db, @quilt_id) and outlook(db, now, @quilt_id, job) is :flagged
    :back_on_track => outlook(db, now, @quilt_id, job) is :safe
    :finished => job.stage is :finished
    :sent_back | :message => true
  }
}

// A promise that's on hold is neither flagged nor safe, and nor is a quilt that has none.
type Outlook = flagged | safe | neither

fn outlook(db: State, now: Moment, id: Str, job: Job) -> Outlook {
  promise = job.promise(id, db.today(now).day_number()) else return :neither
  if saved_schedule.of(db, now).is_at_risk(promise) { :flagged } else { :safe }
}

type Outcome = sent | dropped | dropped_mid_spell

fn Notice.outcome(self, db: State, now: Moment) -> Outcome {
  if @is_still_true(db, now) { return :sent }
  is_mid_spell = @kind is :at_risk and spells.is_under_way(db, @quilt_id)
  if is_mid_spell { :dropped_mid_spell } else { :dropped }
}

// If this fails, it's tried again for three days.
fn send(job: jobs.Job<Notice>) -> Outcome {
  outcome = job.value.outcome(database.state().value, Clock.now())
  if outcome is :sent { deliver(job) }
  outcome
}

fn save_outcome(edit db: State, edit _tx: Tx, notice: Notice, outcome: Outcome) {
  if outcome is :dropped_mid_spell { spells.end_by_dropped_mail(edit db, notice.quilt_id) }
}

fn deliver(job: jobs.Job<Notice>) {
  customer = database.members().get(job.value.customer_id) else return
  address = smtp.Address.parse_international(customer.name)
    else fail jobs.give_up(error.other("a customer's address can't be mailed"))

  mailer = mail_settings.mailer()
  link: Href = "{mail_settings.site_url()}/quilts/{job.value.quilt_id}"
  message = smtp.Mail {
    sender: smtp.Mailbox { name: "Quilted by the Wedding", address: mailer.sender },
    to: [smtp.Mailbox { name: "", address }],
    subject: job.value.kind.subject,
    text: "{job.value.kind.subject}.\n\n{link}\n",
  }

  with mail.Transport = mailer.relay {
    jobs.require_sent(mail.try_send(job.idempotency_key, message))
  }
}
