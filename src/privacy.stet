// Proves that no reply tells a customer about another's job. Nothing calls this code.
//
// Each proof makes one call on two sets of saved data that look alike to the caller, and shows that
// both give the same reply, or the same refusal. Add one for each new export that a customer can
// call.
import calls { Edit, Seen }
import time { Date }
import server/backend { Now, Tx, User }
import ../share/events { Message }
import ../share/quilt { Details }
import ./access
import ./account
import ./history
import ./offers { Offer, Offers, fits }
import ./quilts
import ./roles { has_quilters_rank }
import ./saved_schedule { is_endangered }
import ./schedule { Day }
import ./state { State, UserName }
import ./studio
import ./summary { Summary }
import ./swaps { Swap }
import ./tops

spec fn look_alike(a: State, b: State, user: User, now: Moment) -> Bool {
  not has_quilters_rank(user.role) and have_same_own_rows(a, b, user) and every id: Text {
    if a.jobs.row(id)?.customer_id == user.id { has_same_outlook(a, b, now, id) }
  }
}

// Everyone else's name, jobs, descriptions, histories and logged work may differ in any way, or be
// missing from one of them.
spec fn have_same_own_rows(a: State, b: State, user: User) -> Bool {
  identical(a.studio, b.studio)
    and a.names.row(user.id) == b.names.row(user.id)
    and every id: Text {
      if a.jobs.row(id)?.customer_id == user.id or b.jobs.row(id)?.customer_id == user.id {
        identical(a.jobs.row(id), b.jobs.row(id))
          and identical(a.details.row(id), b.details.row(id))
          and identical(a.sessions_of(id), b.sessions_of(id))
          and a.history.count_in(:under(id)) == b.history.count_in(:under(id))
          and every n: Int { identical(a.history.row((id, n)), b.history.row((id, n))) }
      }
    }
}

// Whether their own promise is at risk, and which dates fit, is all that a customer may learn.
spec fn has_same_outlook(a: State, b: State, now: Moment, id: Str) -> Bool {
  is_endangered(a, now, id) == is_endangered(b, now, id)
    and every day: Day { fits(a, now, id, day) == fits(b, now, id, day) }
}

type Outcome<T, E> = replied(T) | refused(E)

fn outcome<T, E>(call: fn() -> T fails E) -> Outcome<T, E> {
  :replied(call() catch refusal { return :refused(refusal) })
}

// ## Queries

pub fn account_me(a: State, b: State, user: User, now: Now) -> ProofOnly<Bool> fails nothing {
  proved require look_alike(a, b, user, now)
  claim result

  x = outcome(() => account.me(user, a, now))
  y = outcome(() => account.me(user, b, now))
  proof_only(identical(x, y))
}

pub fn studio_settings(a: State, b: State, user: User, now: Now) -> ProofOnly<Bool> fails nothing {
  proved require look_alike(a, b, user, now)
  claim result

  x = outcome(() => studio.settings(user, a))
  y = outcome(() => studio.settings(user, b))
  proof_only(identical(x, y))
}

pub fn quilts_one(a: State, b: State, user: User, now: Now, id: Text) -> ProofOnly<Bool>
    fails nothing {
  proved require look_alike(a, b, user, now)
  claim result

  x = outcome(() => quilts.one(user, a, now, id))
  y = outcome(() => quilts.one(user, b, now, id))
  if x is :replied(p) and y is :replied(q) {
    prove identical(p.quilt, q.quilt)
    proof same_offers(a, b, now, id, p.offers, q.offers)
    prove identical(p.offers, q.offers)
  }

  proof_only(identical(x, y))
}

// The dates that fit and the flag leave just one way for the offers to be right.
proof fn same_offers(a: State, b: State, now: Moment, id: Text, x: Offers, y: Offers) {
  claim if x.are_right_for(a, now, id)
      and y.are_right_for(b, now, id)
      and identical(a.jobs.row(id), b.jobs.row(id))
      and a.today(now) == b.today(now)
      and has_same_outlook(a, b, now, id) {
    identical(x, y)
  }
}

pub fn history_of(a: State, b: State, user: User, now: Now, id: Text) -> ProofOnly<Bool>
    fails nothing {
  proved require look_alike(a, b, user, now)
  claim result

  // With the same rows in both, a walk gives them in the same order.
  prove if a.jobs.row(id)?.customer_id == user.id {
    identical(a.history_of(id), b.history_of(id))
  } by {
    prove every row in a.history_of(id) {
      any it in b.history_of(id) { identical(it, row) }
    }

    prove every row in b.history_of(id) {
      any it in a.history_of(id) { identical(it, row) }
    }

    prove a.history_of(id).strictly_sorted((x, y) => x.0 < y.0)
    prove b.history_of(id).strictly_sorted((x, y) => x.0 < y.0)
    same_members_sorted(a.history_of(id), b.history_of(id), (x, y) => x.0 < y.0)
  }

  x = outcome(() => history.of(user, a, id))
  y = outcome(() => history.of(user, b, id))
  proof_only(identical(x, y))
}

pub fn quilts_mine(a: State, b: State, user: User, now: Now) -> ProofOnly<Bool> fails nothing {
  proved require look_alike(a, b, user, now)
  claim result

  x = outcome(() => quilts.mine(user, a, now))
  y = outcome(() => quilts.mine(user, b, now))
  if x is :replied(p) and y is :replied(q) {
    // The lists have the same quilts, and there's only one order for them.
    own_a = access.own_quilts(a, user) catch _ { return proof_only(false) }
    own_b = access.own_quilts(b, user) catch _ { return proof_only(false) }
    prove every it in own_a { own_b.has(it) }
    prove every it in own_b { own_a.has(it) }
    proof same_members_sorted(own_a, own_b, access.is_newer)
    prove p.size == q.size

    // Each summary is made from the same rows, and has the same flag.
    prove every i, quilt in own_a { p[i].is_made_from(a, quilt) and q[i].is_made_from(b, quilt) }
    prove every i, quilt in own_a {
      a.jobs.row(quilt.id)?.customer_id == user.id and p[i].hours_done == q[i].hours_done
    }

    prove every i, quilt in own_a { p[i].due == quilt.job.due() }
    prove every i, quilt in own_b { q[i].due == quilt.job.due() }
    prove every it in p { it.is_at_risk == is_endangered(a, now, it.id) }
    prove every it in q { it.is_at_risk == is_endangered(b, now, it.id) }
    prove every i in 0..p.size {
      p[i].id == q[i].id and a.jobs.row(p[i].id)?.customer_id == user.id
    }

    prove every i in 0..p.size { p[i].is_at_risk == q[i].is_at_risk }
    prove every i in 0..p.size { identical(p[i], q[i]) }
    prove identical(p, q)
  }

  proof_only(identical(x, y))
}

pub fn swaps_choices(a: State, b: State, user: User, now: Now, id: Text) -> ProofOnly<Bool>
    fails nothing {
  proved require look_alike(a, b, user, now)
  claim result

  own_a = access.own_quilts(a, user) catch _ { return proof_only(false) }
  own_b = access.own_quilts(b, user) catch _ { return proof_only(false) }
  prove every it in own_a { own_b.has(it) }
  prove every it in own_b { own_a.has(it) }
  proof same_members_sorted(own_a, own_b, access.is_newer)

  x = outcome(() => swaps.choices(user, a, now, id))
  y = outcome(() => swaps.choices(user, b, now, id))
  proof_only(identical(x, y))
}

// ## Mutations
// These also show that nothing of another's is copied into the caller's own rows.

pub fn account_rename(
  edit a: State,
  edit b: State,
  user: User,
  now: Now,
  change: Edit<UserName>,
) -> ProofOnly<Bool> fails nothing {
  proved require look_alike(a, b, user, now)
  claim result

  x = outcome(() => account.rename(user, edit a, change))
  y = outcome(() => account.rename(user, edit b, change))
  proof_only(identical(x, y) and (x is :refused(_) or have_same_own_rows(a, b, user)))
}

pub fn quilts_describe(
  edit a: State,
  edit b: State,
  user: User,
  now: Now,
  id: Text,
  change: Edit<Details>,
) -> ProofOnly<Bool> fails nothing {
  proved require look_alike(a, b, user, now)
  claim result

  x = outcome(() => quilts.describe(user, edit a, id, change))
  y = outcome(() => quilts.describe(user, edit b, id, change))
  proof_only(identical(x, y) and (x is :refused(_) or have_same_own_rows(a, b, user)))
}

pub fn quilts_withdraw(
  edit a: State,
  edit b: State,
  user: User,
  edit tx: Tx,
  seen: Seen<Summary>,
) -> ProofOnly<Bool> fails nothing {
  proved require look_alike(a, b, user, tx.now)
  claim result

  x = outcome(() => quilts.withdraw(user, edit a, edit tx, seen))
  y = outcome(() => quilts.withdraw(user, edit b, edit tx, seen))
  prove identical(x, y)
  if x is :replied(_) {
    prove identical(a.jobs.row(seen.value.id), b.jobs.row(seen.value.id))
    prove every n: Int {
      identical(a.history.row((seen.value.id, n)), b.history.row((seen.value.id, n)))
    }

    prove every other: Text {
      other == seen.value.id or identical(a.jobs.row(other), (old a).jobs.row(other))
    }

    prove identical(a.sessions, (old a).sessions) and identical(a.details, (old a).details)
  }

  proof_only(identical(x, y) and (x is :refused(_) or have_same_own_rows(a, b, user)))
}

pub fn offers_ask_for(
  edit a: State,
  edit b: State,
  user: User,
  edit tx: Tx,
  id: Text,
  wanted: Date,
) -> ProofOnly<Bool> fails nothing {
  proved require look_alike(a, b, user, tx.now)
  claim result

  x = outcome(() => offers.ask_for(user, edit a, edit tx, id, wanted))
  y = outcome(() => offers.ask_for(user, edit b, edit tx, id, wanted))
  proof_only(identical(x, y) and (x is :refused(_) or have_same_own_rows(a, b, user)))
}

pub fn tops_ask_for(
  edit a: State,
  edit b: State,
  user: User,
  edit tx: Tx,
  id: Text,
  drop_off: Date,
  wanted: Date,
) -> ProofOnly<Bool> fails nothing {
  proved require look_alike(a, b, user, tx.now)
  claim result

  x = outcome(() => tops.ask_for(user, edit a, edit tx, id, drop_off, wanted))
  y = outcome(() => tops.ask_for(user, edit b, edit tx, id, drop_off, wanted))
  prove identical(x, y)
  if x is :replied(_) {
    prove identical(a.jobs.row(id), b.jobs.row(id))
    prove every n: Int { identical(a.history.row((id, n)), b.history.row((id, n))) }
    prove every other: Text {
      other == id or identical(a.jobs.row(other), (old a).jobs.row(other))
    }
  }

  proof_only(identical(x, y) and (x is :refused(_) or have_same_own_rows(a, b, user)))
}

pub fn offers_accept(
  edit a: State,
  edit b: State,
  user: User,
  edit tx: Tx,
  seen: Seen<Offer>,
) -> ProofOnly<Bool> fails nothing {
  proved require look_alike(a, b, user, tx.now)
  claim result

  x = outcome(() => offers.accept(user, edit a, edit tx, seen))
  y = outcome(() => offers.accept(user, edit b, edit tx, seen))
  prove identical(x, y)
  if x is :replied(_) {
    prove identical(a.jobs.row(seen.value.quilt_id), b.jobs.row(seen.value.quilt_id))
    prove (old a).jobs.row(seen.value.quilt_id)?.customer_id == user.id
    prove every n: Int {
      identical(
        (old a).history.row((seen.value.quilt_id, n)),
        (old b).history.row((seen.value.quilt_id, n)),
      )
    }

    prove a.history.count_in(:under(seen.value.quilt_id))
      == b.history.count_in(:under(seen.value.quilt_id))
    prove every n: Int {
      identical(a.history.row((seen.value.quilt_id, n)), b.history.row((seen.value.quilt_id, n)))
    }

    prove every other: Text {
      other == seen.value.quilt_id or identical(a.jobs.row(other), (old a).jobs.row(other))
    }
  }

  proof_only(identical(x, y) and (x is :refused(_) or have_same_own_rows(a, b, user)))
}

// A customer may also learn whether two of their own quilts fit each other's dates.
pub fn swaps_confirm(
  edit a: State,
  edit b: State,
  user: User,
  edit tx: Tx,
  seen: Seen<Swap>,
) -> ProofOnly<Bool> fails nothing {
  proved require look_alike(a, b, user, tx.now)
  proved require if seen.value.is_open_to(a, user, tx.now) {
    seen.value.fits(a, tx.now) == seen.value.fits(b, tx.now)
  }

  claim result

  prove seen.value.is_open_to(a, user, tx.now) == seen.value.is_open_to(b, user, tx.now)
  checked_a = outcome(() => swaps.check_allowed(a, user, tx.now, seen))
  checked_b = outcome(() => swaps.check_allowed(b, user, tx.now, seen))
  prove identical(checked_a, checked_b)
  x = outcome(() => swaps.confirm(user, edit a, edit tx, seen))
  prove identical(tx.now, old tx.now)
  y = outcome(() => swaps.confirm(user, edit b, edit tx, seen))
  prove (x is :replied(_)) == (y is :replied(_))
  prove identical(x, y)
  if x is :replied(_) {
    prove every id: Text {
      if a.jobs.row(id)?.customer_id == user.id or b.jobs.row(id)?.customer_id == user.id {
        identical(a.jobs.row(id), b.jobs.row(id)) and (old a).jobs.row(id)?.customer_id == user.id
      }
    }

    prove every id: Text, n: Int {
      if (old a).jobs.row(id)?.customer_id == user.id {
        identical(a.history.row((id, n)), b.history.row((id, n)))
      }
    }
  }

  proof_only(identical(x, y) and (x is :refused(_) or have_same_own_rows(a, b, user)))
}

pub fn history_write(
  edit a: State,
  edit b: State,
  user: User,
  edit tx: Tx,
  id: Text,
  text: Message,
) -> ProofOnly<Bool> fails nothing {
  proved require look_alike(a, b, user, tx.now)
  claim result

  x = outcome(() => history.write(user, edit a, edit tx, id, text))
  y = outcome(() => history.write(user, edit b, edit tx, id, text))
  prove identical(x, y)
  if x is :replied(_) {
    prove identical(a.jobs.row(id), b.jobs.row(id))
    prove a.history.count_in(:under(id)) == b.history.count_in(:under(id))
    prove every n: Int { identical(a.history.row((id, n)), b.history.row((id, n))) }
    prove every other: Text {
      other == id or identical(a.jobs.row(other), (old a).jobs.row(other))
    }
  }

  proof_only(identical(x, y) and (x is :refused(_) or have_same_own_rows(a, b, user)))
}
