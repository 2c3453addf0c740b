import calls { Edit, Seen }
import json
import test_tabs
import extra/data_table { Query }
import server/access_test { Customer }
import server/scenarios { TestClient, anonymous, becomes_true, checkpoint, wait }
import server/two_worlds
import ../share/hours { Week, week_off }
import ./account
import ./history
import ./main { play }
import ./people
import ./quilts
import ./scenes {
  accepting, booked_ahead, described, estimated, finish_as, invited, joined, log_as, march,
  promised, set_week, shown, signed_in, swapping, working_quilter,
}
import ./summary { Summary }
import ./tops { CheckIn }
import ./weeks
import ./work

// This fails if a customer can see or change what's another's, or use what's only for the quilter.
// It finds each export by itself.
test "each route keeps customers apart" with scenarios {
  set_time_limit(5m)
  access_test.run(play, set_up_users, [
    :shared("/_calls/account/join"),
    :shared("/_calls/reset/*"),
    :shared("/_calls/studio/settings"),
  ])
}

// The tests below play a scene twice, changing only a secret, and fail if any route then sends an
// outsider something different.
test "only the quilter can tell what a customer's email address is" with scenarios {
  set_time_limit(5m)
  two_worlds.run(play, worlds => {
    (quilter, (bo, _)) = (signed_in("quilter"), invited("bo"))
    stars = bo.send(Server.quilts.add(described("Stars"), march(19), march(10)))
    _ = worlds.secretly_either(
      owner: quilter,
      outsiders: [bo, anonymous()],
      () => quilter.post_call(Server.people.invite("Ann", "ann@example.com", :customer)),
      () => quilter.post_call(Server.people.invite("Ann", "amy@example.com", :customer)),
    )

    pry(bo, shown(bo, stars))
    invitee = copy quilter.send(Server.people.list(Query { search: "Ann" })).rows[0]
    withdrawal = Server.people.withdraw(copy invitee.id)
    expect [bo, anonymous()].map(it => it.post_call(withdrawal).status()) == [403, 401]
  })
}

// Bo would try the passwords from the scene, and so sign in as Ann. Then he's no outsider, and his
// new session's token is random.
const signing_in: [Str] = ["POST /_calls/account/sign_in"]

// Makes the writes that two_worlds can't find arguments for by itself, with a right guess at what
// the quilt looks like. It finds those for a password reset if the scene has an invitation.
fn pry(customer: TestClient, quilt: Summary) {
  seen = Seen.of(quilt)
  for_quilter = [
    Server.history.mark_read(quilt.id, Seen.of(1)),
    Server.history.reply(quilt.id, 1, "Hello"),
    Server.work.log(seen, march(1), 1),
    Server.work.unlog(seen, "a-session"),
    Server.work.finish(seen, march(1), 1),
    Server.work.hand_over(seen),
    Server.tops.check_in(Seen.of(CheckIn { quilt_id: quilt.id })),
  ]

  cut: Edit<Week> = Edit.of([4, 4, 4, 4, 4, 0, 0], week_off)
  cuts = [Server.weeks.set(march(8), cut), Server.weeks.reset(march(8), cut)]
  for (outsider, refusal) in [(customer, 403), (anonymous(), 401)] {
    for call in for_quilter { expect outsider.post_call(call).status() == refusal }
    for call in cuts { expect outsider.post_call(call).status() == refusal }
    _ = outsider.post_call(accepting(quilt.id, march(12), replaces: quilt.due))
    _ = outsider.post_call(Server.tops.ask_for(quilt.id, march(11), march(12)))
    _ = outsider.post_call(swapping(quilt.id, quilt.due?.day else 12, quilt.id, 19))
  }
}

test "Bo can't tell that Ann has added a quilt" with scenarios {
  set_time_limit(5m)
  two_worlds.run(play, worlds => {
    (ann, bo) = (joined("ann"), invited("bo").0)
    earlier = shown(ann, ann.send(Server.quilts.add(described("Geese"), march(20))))
    added = worlds.secretly(
      owner: ann,
      outsiders: [bo, anonymous()],
      () => ann.post_call(Server.quilts.add(described("Rings"), march(20))),
    )

    pry(bo, Summary { ..earlier, id: json.decode<Text>(added.body), details: described("Rings") })
  }, except: signing_in)
}

// Bo's date fits in both worlds, since which dates fit is all that he's meant to learn.
test "Bo can't tell that Ann has accepted a date, or what she has written" with scenarios {
  set_time_limit(5m)
  is_about_date = each(true, false)
  two_worlds.run(play, worlds => {
    (quilter, ann, bo) = (working_quilter(), joined("ann"), invited("bo").0)
    (rings, stars) =
      (estimated(quilter, ann, "Rings", 2, 12), estimated(quilter, bo, "Stars", 2, 19))
    seen = shown(ann, rings)
    _ = worlds.secretly(owner: ann, outsiders: [bo, anonymous()], () => {
      if is_about_date {
        ann.post_call(accepting(rings, march(12)))
      } else {
        ann.post_call(Server.history.write(rings, "It's a surprise."))
      }
    })

    pry(bo, seen)
    expect bo.send(accepting(rings, march(12))) fails e and e.kind is :not_found
    bo.send(accepting(stars, march(19)))
    expect bo.send(swapping(stars, 19, rings, 12)) fails e and e.kind is :not_found
    log_as(quilter, stars, 1, 1)
  }, except: signing_in)
}

type Secret = name | description | estimate | logged_work | risk | finishing | return_of_top

// Ann's Rings needs 2 of the 2.5 hours until it's due tomorrow. Whether it needs none or 3, the
// same dates fit Bo's quilts: Stars, which has a promise, from Wednesday, and Baby from Friday.
fn keep_from_bo(secret: Secret) {
  two_worlds.run(play, worlds => {
    (quilter, ann, bo) = (working_quilter(), joined("ann"), invited("bo").0)
    set_week(quilter, march(1), [0, 2.5, 5.5, 4, 4, 0, 0])
    geese = shown(ann, ann.send(Server.quilts.add(described("Geese"), march(19))))
    rings = shown(ann, promised(quilter, ann, "Rings", 2, 2))
    _ = promised(quilter, bo, "Stars", 4, 19)
    _ = estimated(quilter, bo, "Baby", 13, 12)
    _ = worlds.secretly(owner: ann, outsiders: [bo, anonymous()], () => match secret {
      :name => ann.post_call(Server.account.rename(Edit.of("ann", "Annabel")))
      :description => ann.post_call(
        Server.quilts.describe(geese.id, Edit.of(geese.details, described("Surprise")))
      )
      :estimate => quilter.post_call(Server.work.estimate(Seen.of(geese), 30))
      :logged_work => quilter.post_call(Server.work.log(Seen.of(rings), march(1), 1))
      :risk => {
        reply = quilter.post_call(Server.work.estimate(Seen.of(rings), 3))
        expect shown(ann, rings.id).is_at_risk and not rings.is_at_risk
        reply
      }
      :finishing => quilter.post_call(Server.work.finish(Seen.of(rings), march(1), 2))
      :return_of_top =>
        quilter.post_call(Server.work.send_back(Seen.of(rings), "The seams are weak."))
    })

    if secret is :risk { wait(1h, jumps: 2) }  // so that it's in the history too
    pry(bo, if secret is (:description | :estimate) { geese } else { rings })
  }, except: signing_in)
}

test "Bo can't tell what Ann is called, or how she has described a quilt" with scenarios {
  set_time_limit(5m)
  keep_from_bo(each(:name, :description))
}

test "Bo can't tell that Ann's quilt has been estimated or worked on" with scenarios {
  set_time_limit(5m)
  keep_from_bo(each(:estimate, :logged_work))
}

test "Bo can't tell that Ann's quilt is at risk" with scenarios {
  set_time_limit(5m)
  keep_from_bo(:risk)
}

test "Bo can't tell that Ann's quilt has been finished or returned" with scenarios {
  set_time_limit(5m)
  keep_from_bo(each(:finishing, :return_of_top))
}

// two_worlds doesn't look at what's pushed to an open page, or at the mail.
test "Bo's open pages and his mail get nothing while Ann's quilt goes through the studio"
    with scenarios, test_tabs {
  play(() => {
    (quilter, ann, bo) = (working_quilter(), joined("ann"), joined("bo"))
    stars = promised(quilter, bo, "Stars", 2, 19)
    tabs = [bo.open_tab("/"), bo.open_tab("/quilts/{stars}")]
    wait(1m)
    (since, received) = (checkpoint(), tabs.map(tab => tab.received_text()))

    rings = promised(quilter, ann, "Rings", 6, 26)
    ann.send(Server.history.write(rings, "It's a surprise."))
    log_as(quilter, rings, 1, 2)
    finish_as(quilter, rings)
    wait(5s)
    expect tabs.map(tab => tab.received_text()) == received
    expect becomes_true(1m, () => since.outgoing_calls("MAIL ann@example.com").size == 2)
    expect since.outgoing_calls("MAIL bo@example.com").is_empty()

    // The pages were listening.
    log_as(quilter, stars, 1, 1)
    expect becomes_true(5s, () => tabs.all(tab => tab.is_visible("50% stitched")))
  })
}

// This is called for each of two customers, on one server.
fn set_up_users(name: Str) -> Customer {
  (user, signed_out, quilter) = (joined(name), joined("old-{name}"), working_quilter())
  expect signed_out.post("/_calls/sign_out", "").status() == 204
  (leaver, leaver_id) = invited("left-{name}", :quilter)

  // These come first, so that the test tries a quilt that has a swap to list.
  first = promised(quilter, user, "{name}'s quilt", 4, 26)
  second = promised(quilter, user, "{name}'s other quilt", 4, 31)
  for (from, to) in [(26, 31), (31, 26)] { user.send(swapping(first, from, second, to)) }

  _ = user.send(Server.quilts.add(described("{name}'s new top"), march(20)))
  _ = booked_ahead(quilter, user, "{name}'s coming top", 1, drop_off: 22, due: 26)
  done = promised(quilter, user, "{name}'s finished quilt", 4, 26)
  quilter.send(Server.work.finish(Seen.of(shown(quilter, done)), march(1), 1))
  Customer {
    people: [user],
    staff: [copy quilter],
    staff_only: [
      "/_calls/history/mark_read",
      "/_calls/history/reply",
      "/_calls/people/*",
      "/_calls/risks/*",
      "/_calls/tops/* except /_calls/tops/ask_for",
      "/_calls/weeks/*",
      "/_calls/work/*",
      "/_calls/workroom/*",
      "/_calls/studio/* except /_calls/studio/settings",
    ],
    refused: [(signed_out, "/_calls/account/me")],
    leavers: [(leaver, quilter.new_call(Server.people.set_disabled(leaver_id, true)))],
  }
}
