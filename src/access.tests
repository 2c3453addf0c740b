import calls { Seen }
import server/access_test { Customer }
import server/scenarios { anonymous }
import server/two_worlds
import ./account { joined, signed_in }
import ./history
import ./main { play }
import ./offers { accepting, promised }
import ./people { invited }
import ./quilts { described, march, shown }
import ./weeks { working_quilter }
import ./work { estimated, log_as }

// This fails if a customer can see or change what's another's, or use what's only for the quilter.
// It finds each export by itself.
test "each route keeps customers apart" with scenarios {
  set_time_limit(5m)
  access_test.run(play, set_up_users, [
    :shared("/_calls/account/join"),
    :shared("/_calls/reset/*"),
    :shared("/_calls/studio/settings"),
  ])
}

// The tests below play a scene twice, changing only a secret, and fail if any route then sends an
// outsider something different.
test "only the quilter can tell what a customer's email address is" with scenarios {
  set_time_limit(5m)
  two_worlds.run(play, worlds => {
    (quilter, (bo, _)) = (signed_in("quilter"), invited("bo"))
    _ = worlds.secretly_either(
      owner: quilter,
      outsiders: [bo, anonymous()],
      () => quilter.post_call(Server.people.invite("Ann", "ann@example.com", :customer)),
      () => quilter.post_call(Server.people.invite("Ann", "amy@example.com", :customer)),
    )
  })
}

// Bo would try the passwords from the scene, and so sign in as Ann. Then he's no outsider, and his
// new session's token is random.
const signing_in: [Str] = ["POST /_calls/account/sign_in"]

test "Bo can't tell that Ann has added a quilt" with scenarios {
  set_time_limit(5m)
  two_worlds.run(play, worlds => {
    (ann, bo) = (joined("ann"), joined("bo"))
    _ = worlds.secretly(
      owner: ann,
      outsiders: [bo, anonymous()],
      () => ann.post_call(Server.quilts.add(described("Rings"), march(20))),
    )
  }, except: signing_in)
}

// Bo's date fits in both worlds, since which dates fit is all that he's meant to learn.
test "Bo can't tell that Ann has accepted a date, or what she has written" with scenarios {
  set_time_limit(5m)
  is_about_date = each(true, false)
  two_worlds.run(play, worlds => {
    (quilter, ann, bo) = (working_quilter(), joined("ann"), joined("bo"))
    (rings, stars) =
      (estimated(quilter, ann, "Rings", 2, 12), estimated(quilter, bo, "Stars", 2, 19))
    _ = worlds.secretly(owner: ann, outsiders: [bo, anonymous()], () => {
      if is_about_date {
        ann.post_call(accepting(rings, march(12)))
      } else {
        ann.post_call(Server.history.write(rings, "It's a surprise."))
      }
    })

    expect bo.send(accepting(rings, march(12))) fails e and e.kind is :not_found
    bo.send(accepting(stars, march(19)))
    log_as(quilter, stars, 1, 1)
  }, except: signing_in)
}

// This is called for each of two customers, on one server.
fn set_up_users(name: Str) -> Customer {
  (user, signed_out, quilter) = (joined(name), joined("old-{name}"), working_quilter())
  expect signed_out.post("/_calls/sign_out", "").status() == 204
  (leaver, leaver_id) = invited("left-{name}", :quilter)
  _ = user.send(Server.quilts.add(described("{name}'s new top"), march(20)))
  _ = promised(quilter, user, "{name}'s quilt", 4, 26)
  done = promised(quilter, user, "{name}'s finished quilt", 4, 26)
  quilter.send(Server.work.finish(Seen.of(shown(quilter, done)), march(1), 1))
  Customer {
    people: [user],
    staff: [copy quilter],
    staff_only: [
      "/_calls/history/mark_read",
      "/_calls/people/*",
      "/_calls/risks/*",
      "/_calls/weeks/*",
      "/_calls/work/*",
      "/_calls/workroom/*",
      "/_calls/studio/* except /_calls/studio/settings",
    ],
    refused: [(signed_out, "/_calls/account/me")],
    leavers: [(leaver, quilter.new_call(Server.people.set_disabled(leaver_id, true)))],
  }
}
