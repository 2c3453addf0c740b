// A customer adds their quilts, and looks at them.
import calls
import codec
import time { Date }
import server/backend { After, Now, Tx, User }
import server/private_rows { Private }
import ../share/dates
import ../share/quilt { Details }
import ./access { Quilt }
import ./job { Job }
import ./state { State }

// A quilt as its customer sees it.
pub data Summary { key id: Text, details: Details, wanted: Date }

fn summary(quilt: Quilt) -> Summary {
  Summary { id: quilt.id, details: quilt.details, wanted: quilt.job.wanted }
}

export query mine(user: User, db: State) -> List<Summary> {
  access.own_quilts(db, user).map(summary)
}

// The id is random, since one from `tx.new_id()` would let a customer count the others' quilts.
// allow(mass-assignment): a customer sets all of their quilt's Details.
export mutation add(user: User, details: Details, wanted: Date) -> After<NewQuilt, Text> {
  access.check_is_customer(user)
  After(NewQuilt { id: codec.hex(Random.bytes(16)), details, wanted })
}

data NewQuilt { id: Text, details: Details, wanted: Date }

NewQuilt is backend.Change {
  fn save(self, _user: User, edit db: State, edit tx: Tx) -> Text {
    check_wanted(@wanted, db.today(tx.now))
    db.jobs.insert(@id, Job { customer_id: tx.user_id, requested_at: tx.now, wanted: @wanted })
    db.details.insert(@id, Private(tx.user_id, @details))
    @id
  }
}

pub fn check_wanted(wanted: Date, today: Date) {
  if wanted < dates.first_to_ask_for(today) {
    fail calls.invalid("Choose a date after today.", field: "wanted")
  }

  if wanted > dates.last_to_ask_for(today) {
    fail calls.invalid("Choose a date within the next two years.", field: "wanted")
  }
}
