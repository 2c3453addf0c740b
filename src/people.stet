// What the quilter does to other people's accounts. She can make a partner a quilter too, and
// quilters can demote or disable each other. Nobody can change their own, so one is always left.
//
// Nothing here sets a password or an address, since whoever can do that can sign in as anyone, and
// read what's private to them. People choose their own passwords, by a link that's mailed to them.
import fields
import extra/data_table { Query, ServerPage }
import server/backend { After, Staff, Tx }
import server/members
import server/password_reset
import ./account { UserName }
import ./account_mail
import ./paging { Pager }
import ./roles
import ./roles { Role }
import ./state { database, State }

// If the role went to whoever joined first, a stranger could take over a new server. If no quilter
// can sign in, a new ADMIN_EMAIL adds another, who can then disable the old ones.
pub fn add_first_quilter() {
  members.add_admin_from_env_with(
    "ADMIN_EMAIL",
    "ADMIN_PASSWORD",
    database,
    Role.quilter.rank(),
    (draft, quilter) => { draft.state.names.insert(quilter.id, "The quilter") },
  )
}

pub data Person {
  key id: Text,
  name: Text,
  email: Text,
  role: Role,
  is_invited: Bool,
  is_disabled: Bool,
  may_change: Bool,
}

pub Person is fields.Fields

// Searches and sorts everyone, and sends one page of them.
export query list(staff: Staff, query: Query) -> ServerPage<Person> {
  (db, accounts, words) = (database.state(), database.members(), query.search_words())
  var pager = Pager(query, "name")
  for member in accounts.list().items {
    it = person(db, staff, member)
    if not paging.has_words("{it.name} {it.email} {it.role.name}", words) { continue }
    pager.add(it.id, field => match field {
      "name" => paging.alphabetical(it.name)
      "email" => paging.alphabetical(it.email)
      "role" => :number(it.role.rank())
      else => :blank
    })
  }

  ids = pager.page()
  rows = ids.rows.map(id => person(db, staff, accounts.get(id) else panic("it was just listed")))
  ServerPage { rows, total: ids.total, query }
}

fn person(db: State, staff: Staff, member: members.Member) -> Person {
  Person {
    id: member.id,
    name: db.names.get(member.id) else "",  // It may have just been withdrawn.
    email: member.name,
    role: roles.with_rank(member.role),
    is_invited: member.invited,
    is_disabled: member.disabled,
    may_change: member.id != staff.id,
  }
}

// Adds someone, and mails them a link. Until they've used it, inviting them again sends a new one.
// Checking the mail settings needs a port, which a transaction can't use. So this returns `After`,
// and Invitation's `save` is the transaction.
export mutation invite(_: Staff, name: UserName, email: Text, role: Role) -> After<Invitation, ()> {
  account_mail.check_can_send()
  After(Invitation { name, email, role })
}

data Invitation { name: UserName, email: Text, role: Role }

Invitation is backend.Change {
  fn save(self, staff: Staff, edit db: State, edit tx: Tx) {
    member = password_reset.invite(edit tx, @email, members.as_staff(staff), database)
    members.set_role(edit tx, member.id, @role.rank(), members.as_staff(staff), database)
    db.names.put(member.id, @name)
  }
}

// Removes someone who hasn't accepted, which ends their link and frees their address.
export mutation withdraw(staff: Staff, edit db: State, edit tx: Tx, id: Text) {
  members.withdraw_invitation(edit tx, id, members.as_staff(staff), database)
  db.names.remove(id)
}

export mutation set_role(staff: Staff, edit db: State, edit tx: Tx, id: Text, role: Role) {
  is_demoted = is_quilter(tx, id) and role is not :quilter
  members.set_role(edit tx, id, role.rank(), members.as_staff(staff), database)
  if is_demoted { end_quilter_invitations(staff, edit db, edit tx) }
}

// For someone who has left. They're signed out and can't sign in, and their rows stay.
export mutation set_disabled(
  staff: Staff,
  edit db: State,
  edit tx: Tx,
  id: Text,
  is_disabled: Bool,
) {
  if is_disabled {
    members.disable(edit tx, id, members.as_staff(staff), database)
    if is_quilter(tx, id) { end_quilter_invitations(staff, edit db, edit tx) }
  } else {
    members.enable(edit tx, id, members.as_staff(staff), database)
  }
}

fn is_quilter(tx: Tx, id: Str) -> Bool {
  tx.members.get(id) is some(member) and roles.is_quilter(member.role)
}

// A quilter who is leaving may hold any of their links, since she could have sent it, sent it again
// or raised its role.
fn end_quilter_invitations(staff: Staff, edit db: State, edit tx: Tx) {
  invitees = tx.members.list().items.filter(it => it.invited and roles.is_quilter(it.role))
  for invitee in invitees { withdraw(staff, edit db, edit tx, invitee.id) }
}
