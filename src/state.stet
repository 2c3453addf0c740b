// What the server saves. Rows are held in memory, and each change is synced to a log on disk before
// the reply is sent.
import time { Date }
import server/members
import server/private_rows { Private }
import server/saved_state
import server/store
import ../share/quilt { Details }
import ./job { Job }
import ./roles { Role }
import ./rules

pub type UserName = Text
  where not it.is_blank() and it.char_count() <= 100, "Enter a name of up to 100 characters."

pub data JobIndexes { customer: store.Index<Text> }

pub JobIndexes is store.Indexes<Text, Job> {
  fn add_keys(edit self, _id: Text, job: Job) { @customer.add(job.customer_id) }
}

pub type State {
  pub names: store.Table<Text, UserName> = store.Table(),  // by user id

  // Each quilt has a row in both of these, under its id. The private one is its customer's.
  pub jobs: store.Table<Text, Job, store.InMemory, JobIndexes> = store.Table(),
  pub details: store.Table<Text, Private<Details>> = store.Table(),
}

pub State is store.Tables

pub const database = saved_state.Database<State>.new()

// Users sign in with an email address that they've shown is theirs. Their session is in a cookie.
pub const store_options: saved_state.Options = saved_state.Options {
  members: members.Options {
    token_transport: :cookie,
    names: :confirmed_emails,
    top_role: Role.quilter.rank(),  // so that a partner who leaves can be removed by the other
  },
}

pub State is saved_state.Stored {
  keeps_members = true
  keeps_jobs = true
  staff_role = Role.quilter.rank()

  // This runs after every change, whichever mutation, job or sign-up made it. If a rule is broken,
  // nothing is saved.
  fn rules(before: State, after: State, edit tx: saved_state.Tx) {
    // A new table won't compile until it's listed here, as a reminder to give it a rule.
    State { names: _, jobs: _, details: _ } = after

    rules.keep_ownership(before, after, edit tx)
  }
}

pub fn State.today(self, now: Moment) -> Date { time.date(now) }
