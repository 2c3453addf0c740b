// The quilter has four hours on each weekday, and today is Monday, March 1. So from tomorrow she
// has 16 hours by Friday the 5th, and 20 more by Friday the 12th.
import test_tabs { css }
import server/scenarios { TestClient, becomes_true, day, wait }
import ./main { play }
import ./scenes {
  accepting, described, estimate_as, estimated, every_quilt, joined, march, offered, promised, race,
  shown, signed_in, working_quilter,
}

test "a rush is granted only while the promises behind it have hours to spare" with scenarios {
  play(() => {
    (quilter, ann, bo) = (working_quilter(), joined("ann"), joined("bo"))
    _ = promised(quilter, ann, "Rings", 12, 5)
    rush = estimated(quilter, bo, "Rush", 4, 2)
    expect offered(bo, rush) == march(2)

    // Wednesday is empty, but taking it would leave Ann half an hour short on Friday.
    estimate_as(quilter, rush, 4.5)
    expect offered(bo, rush) == march(8)
    for date in [march(3), march(5), march(7)] {
      expect bo.send(accepting(rush, date)) fails e and e.message.contains("no longer fits")
    }

    bo.send(accepting(rush, march(8)))
  })
}

test "of two customers who accept the last free hours at once, just one gets them" with scenarios {
  play(() => {
    (quilter, customers) = (working_quilter(), [joined("ann"), joined("bo")])
    ids = customers.map(customer => estimated(quilter, customer, "Rush", 9, 5))
    accepts = List.filled_by(2, i => customers[i].new_call(accepting(ids[i], march(5))))
    expect race(accepts).sorted() == [200, 400]
    expect every_quilt(quilter).count(quilt => quilt.due is not none) == 1
  })
}

test "five customers accept Friday at once, and only the two that fit get it" with scenarios {
  play(() => {
    quilter = working_quilter()
    customers = ["ann", "bo", "cy", "di", "ed"].map(name => joined(name))
    ids = customers.map(customer => estimated(quilter, customer, "Rush", 7, 5))
    accepts = List.filled_by(5, i => customers[i].new_call(accepting(ids[i], march(5))))
    expect race(accepts, during_mail: true).sorted() == [200, 200, 400, 400, 400]
    expect every_quilt(quilter).count(quilt => quilt.due is not none) == 2
  })
}

test "a date is accepted once, even if the server crashes or its disk fails" with scenarios {
  play(() => {
    (quilter, ann, bo) = (working_quilter(), joined("ann"), joined("bo"))
    (rings, stars) =
      (estimated(quilter, ann, "Rings", 12, 5), estimated(quilter, bo, "Stars", 8, 5))
    same_call = ann.with_header("idempotency-key", "accepting")
    _ = simulate(() => same_call.post_call(accepting(rings, march(5))))
    same_call.send(accepting(rings, march(5)))
    expect shown(ann, rings).due == march(5) and offered(bo, stars) == march(8)
  })
}

test "an offer goes stale as the days pass" with scenarios {
  play(() => {
    (quilter, ann) = (working_quilter(), joined("ann"))
    id = estimated(quilter, ann, "Rings", 8, 3)
    expect offered(ann, id) == march(3)
    wait(day * 3)
    expect ann.send(accepting(id, march(3))) fails e and e.message.contains("no longer fits")
    expect offered(ann, id) == march(8)
  })
}

test "only its customer accepts a date, and only for a quilt that has an estimate" with scenarios {
  play(() => {
    (quilter, ann, bo) = (working_quilter(), joined("ann"), joined("bo"))
    id = ann.send(Server.quilts.add(described("Rings"), march(5)))
    expect ann.send(accepting(id, march(5))) fails e
      and e.message == "This quilt isn't waiting for a date."

    estimate_as(quilter, id, 4)
    for call in [accepting(id, march(5)), Server.offers.ask_for(id, march(9))] {
      expect quilter.send(call) fails e and e.kind is :forbidden
      expect bo.send(call) fails e and e.kind is :not_found
    }

    for date in [march(1), march(732), Date { year: 9999, month: 12, day: 31 }] {
      expect ann.send(accepting(id, date)) fails e and e.kind is :invalid
      expect ann.send(Server.offers.ask_for(id, date)) fails e and e.kind is :invalid
    }

    ann.send(accepting(id, march(731)))
  })
}

test "an offer on an old screen can't replace a date that was accepted since" with scenarios {
  play(() => {
    ann = joined("ann")
    id = promised(working_quilter(), ann, "Rings", 4, 5)
    expect ann.send(accepting(id, march(12))) fails e and e.code == "changed_elsewhere"
    expect shown(ann, id).due == march(5)
  })
}

test "a promise that's safe is offered a nearer date that opens up, and never a later one"
    with scenarios {
  play(() => {
    (quilter, ann, bo) = (working_quilter(), joined("ann"), joined("bo"))
    (rings, stars) = (promised(quilter, ann, "Rings", 16, 5), estimated(quilter, bo, "Stars", 8, 5))
    bo.send(accepting(stars, march(9)))

    // Both now need Tuesday's hours, which are today's, so neither's date would be offered afresh.
    wait(day)
    expect offered(ann, rings) is none and offered(bo, stars) is none
    ann.send(Server.quilts.withdraw(Seen.of(shown(ann, rings))))
    expect offered(bo, stars) == march(5) and shown(bo, stars).due == march(9)
  })
}

// ## Through the page

test "a customer accepts the date that they asked for, or a sooner one" with scenarios, test_tabs {
  play(() => {
    ann = joined("ann")
    tab = ann.open_tab("/quilts/{estimated(working_quilter(), ann, "Rings", 9, 12)}")
    expect tab.is_visible("Your date fits")
    (button, date) = each(
      ("Accept Fri, Mar 12", "Friday, March 12, 2027"),
      ("Or have it sooner, by Thu, Mar 4", "Thursday, March 4, 2027"),
    )

    tab.set_network(each(:ok, :lost_reply(1)))
    tab.click(button)
    expect becomes_true(20s, () => tab.is_visible("Promised for"))
    expect tab.texts(css(".big-date")) == [date] and not tab.has_text(css("main"), "Move my date")
  })
}

test "of two customers who see Friday, the second is told, and is offered Tuesday"
    with scenarios, test_tabs {
  play(() => {
    (quilter, ann, bo) = (working_quilter(), joined("ann"), joined("bo"))
    first = ann.open_tab("/quilts/{estimated(quilter, ann, "Rings", 12, 5)}")
    second = bo.open_tab("/quilts/{estimated(quilter, bo, "Stars", 12, 5)}")

    // Bo clicks first, on a slow connection, and Ann's request overtakes his.
    second.set_network(:late_request(2s))
    second.click("Accept Fri, Mar 5")
    first.click("Accept Fri, Mar 5")
    expect becomes_true(10s, () => second.is_visible("Accept Tue, Mar 9"))
    expect second.has_text(css("body"), "Sorry, that date no longer fits")
    expect second.has_text(css(".offer"), "You asked for Fri, Mar 5, but there aren't enough")
    expect first.texts(css(".big-date")) == ["Friday, March 5, 2027"]
  })
}

test "an offer that changes under the pointer isn't accepted unread" with scenarios, test_tabs {
  play(() => {
    (quilter, ann, bo) = (working_quilter(), joined("ann"), joined("bo"))
    id = estimated(quilter, bo, "Stars", 12, 5)
    tab = bo.open_tab("/quilts/{id}")
    _ = promised(quilter, ann, "Rings", 12, 5)
    expect becomes_true(5s, () => tab.is_visible("Accept Tue, Mar 9"))
    tab.click("Accept Tue, Mar 9")
    expect tab.has_text(css("body"), "has changed since") and shown(bo, id).due is none
    tab.click("Accept Tue, Mar 9")
    expect shown(bo, id).due == march(9)
  })
}

test "a customer asks for a sooner date, and keeps theirs until they accept it"
    with scenarios, test_tabs {
  play(() => {
    (quilter, ann) = (working_quilter(), joined("ann"))
    id = promised(quilter, ann, "Rings", 12, 12)
    tab = ann.open_tab("/quilts/{id}")
    tab.click("Ask for a different date")
    tab.type("Date you'd like", "2027-03-03")
    tab.click("Ask for this date")
    expect shown(ann, id).due == march(12)
    tab.click("Move my date to Thu, Mar 4")
    expect tab.texts(css(".big-date")) == ["Thursday, March 4, 2027"]
  })
}

test "there's no offer until the quilter has entered some hours" with scenarios, test_tabs {
  play(() => {
    (quilter, ann) = (signed_in("quilter"), joined("ann"))
    address = "/quilts/{estimated(quilter, ann, "Rings", 9, 12)}"
    tab = ann.open_tab(address)
    expect tab.is_visible("No date fits yet")
    expect quilter.open_tab(address).has_text(css("main"), "Add working hours to make room.")
    _ = working_quilter()
    expect becomes_true(5s, () => tab.is_visible("Accept Fri, Mar 12"))
  })
}
